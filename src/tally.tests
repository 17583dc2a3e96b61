import ./edition { Value }

fn tally_of(answers: [Answer]) -> Tally {
  var tally = Tally(2)
  for answer in answers { tally.add(answer) }
  tally
}

const no = Answer.answered(Value { code: 0 })
const yes = Answer.answered(Value { code: 1 })

test "a rate counts only the answers" {
  tally = tally_of([yes, :refused, no, :skipped, :skipped, yes, :lost, :lost, :lost])
  expect tally == Tally { chosen: [1, 2], answered: 3, refused: 1, skipped: 2, lost: 3 }
  expect tally.rate(0) == 33.3 and tally.rate(1) == 66.7
}

test "a question that nobody answered has no rate" {
  expect tally_of([:refused, :skipped, :lost]).rate(0) is none
  expect tally_of([yes]).rate(0) == 0.0
}

test "a half rounds up" { expect tally_of([yes] + List.filled(15, no)).rate(1) == 6.3 }
