// Which well a survey is about, and on which day it was visited.
import ./answers { Answer }
import ./edition { Question, first_day }
import ./survey { Survey }

// What a survey says of its well or its date. It's `absent` if the edition has no such question.
pub type Reading = answered(Int) | refused | skipped | lost | absent

// `well` is the number that the monitor gave and not its code, which depends on the edition. `day`
// counts from 1970-01-01.
pub data Visit { well: Reading, day: Reading }

// True if the reading has the answer's own status, and its value if the code 0 stands for `zero`.
spec fn shows(reading: Reading, answer: Answer, zero: Int) -> Bool {
  match answer {
    :answered(value) => reading is :answered(number) and number == zero + value.code
    :refused => reading is :refused
    :skipped => reading is :skipped
    :lost => reading is :lost
  }
}

spec fn is_well_of(reading: Reading, survey: Survey) -> Bool {
  sections = survey.edition.sections
  if reading is :absent {
    return not any each in sections {
      each.question.name == "well" and each.question.kind is :number(_)
    }
  }

  any at, each in sections {
    each.question.name == "well"
      and each.question.kind is :number(min)
      and shows(reading, survey.responses[at].answer, min)
  }
}

spec fn is_day_of(reading: Reading, survey: Survey) -> Bool {
  sections = survey.edition.sections
  if reading is :absent {
    return not any each in sections {
      each.question.name == "visited" and each.question.kind is :date
    }
  }

  any at, each in sections {
    each.question.name == "visited"
      and each.question.kind is :date
      and shows(reading, survey.responses[at].answer, 18_262)  // 2020-01-01 is day 18,262.
  }
}

pub spec fn Visit.is_of(self, survey: Survey) -> Bool {
  is_well_of(@well, survey) and is_day_of(@day, survey)
}

// `origin` returns what the code 0 stands for, or none if that isn't the question to read.
fn reading_of(survey: Survey, origin: fn(Question) -> Int?) -> Reading {
  for at, section in survey.edition.sections {
    zero = origin(section.question) else continue
    return match survey.responses[at].answer {
      :answered(value) => :answered(zero + value.code)
      :refused => :refused
      :skipped => :skipped
      :lost => :lost
    }
  }

  :absent
}

fn well_origin(question: Question) -> Int? {
  if question.name == "well" and question.kind is :number(min) { min } else { none }
}

fn day_origin(question: Question) -> Int? {
  if question.name == "visited" and question.kind is :date { first_day.day_number() } else { none }
}

pub fn Visit.of(survey: Survey) -> Visit {
  // Neither is guessed: each is the survey's own answer to its question, outside any group.
  claim result.is_of(survey)

  Visit { well: reading_of(survey, well_origin), day: reading_of(survey, day_origin) }
}
