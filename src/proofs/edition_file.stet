// Says what an edition's file means, as FORMAT.md does. A file's tests are about names, options and
// numbers, and the decoder's are about positions and codes.
part of edition_file

spec fn Scope.question_at(self, source: Source) -> Question? {
  match source {
    :section(at) => if at < @sections.size { @sections[at].question } else { none }
    :member(at) => @members.get(at)
  }
}

spec fn is_within(number: Int, test: FileTest) -> Bool {
  (test.at_least else number) <= number <= (test.at_most else number)
}

spec fn file_accepts(test: FileTest, question: Question, code: Int) -> Bool {
  match question.kind {
    :choice(options) =>
      0 <= code < options.size and test.options is some(named) and named.has(options[code])
    :number(min) => is_within(min + code, test)
    :group => is_within(code, test)
    :date | :text => false
  }
}

spec fn accepts_the_same(accepted: Accepted, test: FileTest, question: Question) -> Bool {
  every code in 0..=question.largest_code {
    passes(code, accepted) == file_accepts(test, question, code)
  }
}

spec fn Scope.means_test(self, written: FileTest, test: Test) -> Bool {
  earlier = @question_at(test.source) else return false
  earlier.name == written.question and accepts_the_same(test.accepted, written, earlier)
}

spec fn Scope.means_tests(self, written: [FileTest], tests: [Test]) -> Bool {
  tests.size == written.size and every at, test in tests { @means_test(written[at], test) }
}

spec fn Scope.means_question(self, written: FileQuestion, question: Question) -> Bool {
  largest = question.largest_code
  (name, when, has_its_codes): (Text, [FileTest], Bool) = match written {
    :choice(file) => (
      file.name,
      file.when,
      question.kind is :choice(options) and options == file.options and largest == options.size - 1,
    )
    :number(file) =>
      (file.name, file.when, question.kind == :number(file.min) and file.min + largest == file.max)
    :date(file) => (file.name, file.when, question.kind is :date and largest == 46_655)
    :text(file) => (file.name, file.when, question.kind is :text and largest == file.max_length)
    :group(file) => (file.name, file.when, question.kind is :group and largest == file.max)
  }

  question.name == name and has_its_codes and @means_tests(when, question.when)
}

spec fn means_members(written: [FileQuestion], sections: [Section], members: [Question]) -> Bool {
  members.size == written.size and every at, member in members {
    Scope { sections, members: members[..at] }.means_question(written[at], member)
  }
}

spec fn means_section(written: FileQuestion, earlier: [Section], section: Section) -> Bool {
  inner = if written is :group(group) { group.questions } else { [] }
  Scope { sections: earlier }.means_question(written, section.question)
    and means_members(inner, earlier, section.members)
}
