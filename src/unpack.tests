import ./answers
import ./samples

// Shows each answer as name=value, or as name:status if there's no value.
fn shown(edition: Edition, characters: Str, is_complete: Bool) -> Text {
  responses = unpack(edition, characters, is_complete)
  answers.cells(edition, responses)
    .map(cell => match cell.answer {
      :answered(value) => "{cell.question.name}={cell.question.describe(value)}"
      :refused => "{cell.question.name}:refused"
      :skipped => "{cell.question.name}:skipped"
      :lost => "{cell.question.name}:lost"
    })
    .join(" ")
}

fn complete(characters: Str) -> Text { shown(samples.first(), characters, true) }
fn partial(characters: Str) -> Text { shown(samples.first(), characters, false) }

test "a working well skips the questions about faults" {
  expect complete("0100010000")
    == "well=37 visited=2020-01-02 status=working fault:skipped "
      + "days_down:skipped mechanic_called:skipped households=0 remarks="
}

test "each entry of a group takes its own branches" {
  expect complete("0000102203*23100AT*07No rain")
    == "well=1 visited=2020-02-06 status=broken "
      + "fault=dry days_down=3 mechanic_called:refused households=2 people=4 pays=yes fee=11 "
      + "people=30 pays:refused fee:skipped remarks=No rain"
}

test "a refusal skips what depends on it, and a refused group has no entries" {
  expect complete("*****")
    == "well:refused visited:refused status:refused fault:skipped "
      + "days_down:skipped mechanic_called:skipped households:refused remarks:refused"
}

test "a question that depends on a lost answer is lost, and not skipped" {
  expect partial("010001")
    == "well=37 visited=2020-01-02 status:lost fault:lost "
      + "days_down:lost mechanic_called:lost households:lost remarks:lost"
}

test "a question that the answers so far rule out is skipped, even after the gap" {
  expect partial("0100011")
    == "well=37 visited=2020-01-02 status=partial fault:lost "
      + "days_down:skipped mechanic_called:skipped households:lost remarks:lost"

  // The fault is lost, but the mechanic isn't asked about unless the well is broken.
  expect shown(samples.second(), "***1", false).contains("mechanic_called:skipped")
}

test "the start of a cut answer isn't read as the next answer" {
  expect partial("01") == partial("")
  expect partial("010001023100").ends_with(
    "households=2 people=4 pays=yes fee:lost people:lost pays:lost fee:lost remarks:lost"
  )
  expect partial("0100010007No rai").ends_with("households=0 remarks:lost")
}

test "characters that don't fit the edition are refused" {
  expect complete("010001000") fails :ends_early
  expect complete("01000100000") fails :runs_on
  expect partial("0100010000") fails :runs_on
  expect complete("0100013000") fails :bad_answer("status")
  expect complete("01a0010000") fails :bad_answer("well")
  expect complete("0*00010000") fails :bad_answer("well")
  expect complete("0100010001*") fails :bad_answer("remarks")
}
