// Reads an edition's JSON file, and refuses one that couldn't be walked in just one way.
part proofs/edition_file

import json { Json }
import ./edition {
  Accepted, Bound, Code, Edition, Kind, Question, Section, Source, Test, have_distinct_names,
  looks_back, passes,
}

type Name = Text where not it.is_empty(), "can't be empty"

// 99 parts of 138 characters can't hold a longer text.
type Count = Int where 1 <= it <= 99 * 138

data FileTest { question: Text, options: List<Text>?, at_least: Bound?, at_most: Bound? }

data FileChoice { name: Name, when: List<FileTest> = [], options: List<Name> }
data FileNumber { name: Name, when: List<FileTest> = [], min: Bound, max: Bound }
data FileDate { name: Name, when: List<FileTest> = [] }
data FileText { name: Name, when: List<FileTest> = [], max_length: Count }
data FileGroup { name: Name, when: List<FileTest> = [], max: Count, questions: List<FileQuestion> }

type FileQuestion =
  | choice(FileChoice)
  | number(FileNumber)
  | date(FileDate)
  | text(FileText)
  | group(FileGroup)

data File { edition: edition.Number, questions: List<FileQuestion> }

FileTest is Json {
  options as "is"
  null_is_none = false
}

FileQuestion is Json { tag = :member("type") }
File is Json

pub data Invalid { message: Text }

fn invalid(name: Str, problem: Str) -> Invalid { Invalid { message: "{name}: {problem}" } }

const last_day_code = 36 * 36 * 36 - 1

// The questions that a test may name, and the group that's being read, if any.
data Scope { sections: [Section], members: [Question] = [], group: Text? = none }

fn Scope.find(self, name: Str) -> (Source, Question)? {
  claim if result is some((source, question)) {
    @question_at(source) == question and question.name == name
  }

  if @members.find_where(member => member.name == name) is some(at) {
    return (:member(at), @members[at])
  }

  at = try @sections.find_where(section => section.question.name == name)
  (:section(at), @sections[at].question)
}

fn accepted_range(test: FileTest, min: Bound, largest_code: Code) -> Accepted? {
  claim if result is some(accepted) {
    every code in 0..=largest_code { passes(code, accepted) == is_within(min + code, test) }
  }

  if test.options is not none or (test.at_least is none and test.at_most is none) { return none }
  low = (test.at_least else min) - min
  high = (test.at_most else (min + largest_code)) - min
  if low > high or low > largest_code or high < 0 { return none }
  :between(low, high)
}

fn accepted_options(test: FileTest, options: [Text]) -> Accepted? {
  claim if result is some(accepted) {
    test.options is some(named) and every code in 0..=Int.max_value() {
      passes(code, accepted) == (code < options.size and named.has(options[code]))
    }
  }

  named = try test.options
  if named.is_empty() or test.at_least is not none or test.at_most is not none { return none }
  if not named.all(option => options.has(option)) { return none }
  var codes = List<Code>()
  for code, option in options {
    if named.has(option) { codes.push(code) }
  }

  :one_of(codes)
}

// Returns none if the test doesn't suit the question, or if no answer could pass it.
fn accepted_codes(test: FileTest, question: Question) -> Accepted? {
  claim if result is some(accepted) { accepts_the_same(accepted, test, question) }

  match question.kind {
    :choice(options) => accepted_options(test, options)
    :number(min) => accepted_range(test, min, question.largest_code)
    :group => accepted_range(test, 0, question.largest_code)
    :date | :text => none
  }
}

fn Scope.question(self, name: Str, tests: [FileTest], kind: Kind, largest_code: Code) -> Question {
  claim if succeeds {
    result.name == name and result.kind == kind and result.largest_code == largest_code
  }

  claim if succeeds { @means_tests(tests, result.when) and result.group == @group }

  var when = List<Test>()
  for test in tests {
    (source, earlier) = @find(test.question)
      else fail invalid(name, "{test.question} isn't an earlier question that it can depend on")
    accepted = accepted_codes(test, earlier)
      else fail invalid(name, "its test doesn't fit the answers to {test.question}")
    when.push(Test { source, accepted })
  }

  Question { name, kind, largest_code, when, group: @group }
}

fn Scope.read(self, written: FileQuestion) -> Question {
  claim if succeeds { @means_question(written, result) and result.group == @group }
  claim if succeeds { looks_back(result, @sections.size, @members.size) }

  match written {
    :choice(FileChoice { name, when, options }) => {
      if options.is_empty() { fail invalid(name, "it has no options") }
      if Set.of(options).size < options.size { fail invalid(name, "an option is repeated") }
      @question(name, when, :choice(options.map(option => Text(option))), options.size - 1)
    }
    :number(FileNumber { name, when, min, max }) => {
      if min > max { fail invalid(name, "min is above max") }
      @question(name, when, :number(min), max - min)
    }
    :date(date) => @question(date.name, date.when, :date, last_day_code)
    :text(text) => @question(text.name, text.when, :text, text.max_length)
    :group(group) => @question(group.name, group.when, :group, group.max)
  }
}

fn read_members(group: FileGroup, sections: [Section]) -> List<Question> {
  claim if succeeds { means_members(group.questions, sections, result) }
  claim if succeeds {
    every at, member in result {
      looks_back(member, sections.size, at) and member.group == group.name
    }
  }

  if group.questions.is_empty() { fail invalid(group.name, "it has no questions") }
  var members = List<Question>()
  for written in group.questions {
    if written is :group(inner) { fail invalid(inner.name, "a group can't be inside a group") }
    members.push(Scope { sections, members, group: group.name }.read(written))
  }

  members
}

fn check_names(questions: [Question]) {
  claim succeeds == have_distinct_names(questions)

  var names = Set<Text>()
  for at, question in questions {
    invariant every name in names {
      any earlier in questions[..at] { earlier.name == name }
    }

    if names.has(question.name) { fail invalid(question.name, "two questions have this name") }
    names.add(question.name)
  }
}

fn read_section(written: FileQuestion, earlier: [Section]) -> Section {
  claim if succeeds { means_section(written, earlier, result) }
  claim if succeeds { edition.section_looks_back(result, earlier.size) }
  claim if succeeds { edition.knows_its_groups(result) }

  question = Scope { sections: earlier }.read(written)
  members = if written is :group(group) { read_members(group, earlier) } else { [] }
  Section { question, members }
}

fn read_file(file: File, text: Str) -> Edition {
  // The edition has the file's questions, with their codes, and each test passes on just the
  // answers that the file says.
  claim if succeeds {
    result.number == file.edition
      and result.json == text
      and result.sections.size == file.questions.size
  }

  claim if succeeds {
    every at, section in result.sections {
      means_section(file.questions[at], result.sections[..at], section)
    }
  }

  if file.questions.is_empty() { fail Invalid { message: "it has no questions" } }

  var sections = List<Section>()
  for written in file.questions { sections.push(read_section(written, sections)) }

  check_names(edition.list_questions(sections))
  Edition(file.edition, sections, text)
}

pub fn parse(text: Str) -> Edition {
  file = json.decode_strict<File>(text) catch e { fail Invalid { message: "{e}" } }
  read_file(file, text)
}
