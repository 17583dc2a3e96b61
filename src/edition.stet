// One edition of the questionnaire, in the form that the decoder walks. FORMAT.md explains codes.
import time
import ./base36

pub type Number = Int where 1 <= it <= 99

// A number in an edition has at most 15 digits, which every reader of JSON keeps exactly.
pub type Bound = Int where -999_999_999_999_999 <= it <= 999_999_999_999_999
pub type Code = Int where 0 <= it <= 2 * 999_999_999_999_999

pub type Kind = choice(options: List<Text>) | number(min: Bound) | date | text | group

// The earlier question that a test looks at, by its position in the edition or in the same entry.
pub type Source = section(Size) | member(Size)
pub type Accepted = one_of(List<Code>) | between(low: Int, high: Int)
pub data Test { source: Source, accepted: Accepted }

// Claims use this and not `has`, so that a slip in the code can't change what they say.
pub spec fn passes(code: Int, accepted: Accepted) -> Bool {
  match accepted {
    :one_of(codes) => any each in codes { each == code }
    :between(low, high) => not (code < low or code > high)
  }
}

pub fn Accepted.has(self, code: Code) -> Bool {
  claim result == passes(code, self)

  match self {
    :one_of(codes) => codes.has(code)
    :between(low, high) => low <= code <= high
  }
}

// `group` is the name of the group that it's in, if any.
pub data Question {
  name: Text,
  kind: Kind,
  largest_code: Code,
  when: List<Test> = [],
  group: Text? = none,
}

// A question outside any group. If it is a group, its `members` are asked for each entry.
pub data Section { question: Question, members: List<Question> = [] }

pub spec fn knows_its_groups(section: Section) -> Bool {
  section.question.group is none
    and every member in section.members { member.group == section.question.name }
}

// True if each of the question's tests names one of so many earlier sections or members.
pub spec fn looks_back(question: Question, section_count: Int, member_count: Int) -> Bool {
  every test in question.when {
    match test.source {
      :section(at) => at < section_count
      :member(at) => at < member_count
    }
  }
}

pub spec fn section_looks_back(section: Section, section_count: Int) -> Bool {
  looks_back(section.question, section_count, 0)
    and every at, member in section.members { looks_back(member, section_count, at) }
}

pub spec fn is_walkable(sections: [Section]) -> Bool {
  every at, section in sections { section_looks_back(section, at) }
}

pub spec fn questions_in(sections: [Section]) -> [Question] {
  sections.flat_map(section => [section.question] + section.members)
}

pub spec fn have_distinct_names(questions: [Question]) -> Bool {
  every i, question in questions {
    every j in 0..i { questions[j].name != question.name }
  }
}

pub proof fn sections_have_distinct_names(sections: [Section]) {
  require have_distinct_names(questions_in(sections))

  claim sections.all_distinct(section => section.question.name)

  if sections.last() is some(last) {
    earlier = sections[..sections.size - 1]
    sections_have_distinct_names(earlier)
  }
}

// `json` is the file that it was read from, which the old unpacker reads for itself.
pub type Edition {
  pub readonly number: Number,
  pub readonly sections: List<Section>,
  pub readonly json: Text,
}
  claim is_walkable(@sections)
  claim have_distinct_names(questions_in(@sections))
  claim @sections.all(knows_its_groups)

pub fn Edition.new(number: Number, take sections: List<Section>, json: Str) -> Edition {
  proved require is_walkable(sections), have_distinct_names(questions_in(sections))
  proved require sections.all(knows_its_groups)

  claim result.number == number and result.sections == sections and result.json == json

  Edition { number, sections, json }
}

pub fn list_questions(sections: [Section]) -> List<Question> {
  claim result == questions_in(sections)

  sections.flat_map(section => [section.question] + section.members)
}

// What the monitor answered. `text` is empty except for a text question, whose code is its length.
pub data Value { code: Code, text: List<u8> = [] }

pub spec fn is_text_character(c: u8) -> Bool {
  c is 'A'..='Z' | 'a'..='z' | '0'..='9' | ' ' | '.' | ',' | '-' | '\'' | '/' | '(' | ')' | '?'
    | '!' | ':' | '+'
}

pub spec fn allows(question: Question, value: Value) -> Bool {
  value.code <= question.largest_code
    and value.text.size == (if question.kind is :text { value.code } else { 0 })
    and every c in value.text { is_text_character(c) }
}

// Each of a question's codes is written in as many digits as its largest one needs.
pub spec fn code_width(question: Question) -> Int { base36.digits_needed(question.largest_code) }

pub fn Question.width(self) -> Size {
  claim result == code_width(self)

  base36.width(@largest_code)
}

pub const first_day = time.Date.of(2020, 1, 1) else panic("that's a date")

pub spec fn in_words(question: Question, value: Value) -> [u8] {
  match question.kind {
    :choice(options) => if value.code < options.size { options[value.code] } else { "" }
    :number(min) => signed_decimal(min + value.code)
    :date => "{time.date_of_epoch_day(18_262 + value.code)}"  // 2020-01-01 is day 18,262.
    :text => value.text
    :group => decimal(value.code)
  }
}

// Returns a value of this question as people write it. For a group, that's its number of entries.
pub fn Question.describe(self, value: Value) -> Text {
  claim result == in_words(self, value)

  match @kind {
    :choice(options) => options[value.code]
    :number(min) => "{min + value.code}"
    :date => "{first_day.plus_days(value.code) else panic("a date's code has three digits")}"
    :text => value.text.utf8() else panic("a text answer is ASCII")
    :group => "{value.code}"
  }
}
