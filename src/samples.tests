// The editions that come with the project, and made-up surveys, for the other tests.
import random
import ./answers { Answer, Branch, Response, branch }
import ./edition { Edition, Question, Value }
import ./edition_file

pub const first_json: Str = embed "../editions/1.json"
pub const second_json: Str = embed "../editions/2.json"

pub fn first() -> Edition {
  edition_file.parse(first_json) catch e { panic("{e.message}") }
}

pub fn second() -> Edition {
  edition_file.parse(second_json) catch e { panic("{e.message}") }
}

fn make_up_answer(edit rng: random.Rng, question: Question, taken: Branch) -> Answer {
  if taken is :skipped { return :skipped }
  if rng.below(6) == 0 { return :refused }

  // Small codes are where the editions branch, and they keep a survey to a few messages.
  largest = if rng.below(3) == 0 { question.largest_code } else { min(question.largest_code, 5) }
  code = rng.below(largest + 1)
  letters = "aZ09 .,-'/()?!:+"
  length = if question.kind is :text { code } else { 0 }
  :answered(Value { code, text: List.filled_by(length, _ => letters[rng.below(letters.size)]) })
}

// Fills in a questionnaire as a monitor might.
pub fn fill_in(edition: Edition, seed: u32) -> List<Response> {
  var rng = random.new(seed), responses = List<Response>()
  for section in edition.sections {
    answer = make_up_answer(edit rng, section.question, branch(section.question, responses, []))
    var entries = List<List<Answer>>()
    if section.question.kind is :group and answer is :answered(count) {
      for _ in 0..count.code {
        var entry = List<Answer>()
        for member in section.members {
          entry.push(make_up_answer(edit rng, member, branch(member, responses, entry)))
        }

        entries.push(entry)
      }
    }

    responses.push(Response { answer, entries })
  }

  responses
}
