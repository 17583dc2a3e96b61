// Which well a survey is about, and on which day it was visited.
import ./edition { Question, first_day }
import ./survey { Survey }

// What a survey says of its well or its date. It's `absent` if the edition has no such question.
pub type Reading = answered(Int) | refused | skipped | lost | absent

// `well` is the number that the monitor gave and not its code, which depends on the edition. `day`
// counts from 1970-01-01.
pub data Visit { well: Reading, day: Reading }

// `origin` returns what the code 0 stands for, or none if that isn't the question to read.
fn reading_of(survey: Survey, origin: fn(Question) -> Int?) -> Reading {
  for at, section in survey.edition.sections {
    zero = origin(section.question) else continue
    return match survey.responses[at].answer {
      :answered(value) => :answered(zero + value.code)
      :refused => :refused
      :skipped => :skipped
      :lost => :lost
    }
  }

  :absent
}

fn well_origin(question: Question) -> Int? {
  if question.name == "well" and question.kind is :number(min) { min } else { none }
}

fn day_origin(question: Question) -> Int? {
  if question.name == "visited" and question.kind is :date { first_day.day_number() } else { none }
}

pub fn Visit.of(survey: Survey) -> Visit {
  Visit { well: reading_of(survey, well_origin), day: reading_of(survey, day_origin) }
}
