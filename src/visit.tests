import ./bundle { Bundle, Part, Slot, SurveyId }
import ./edition_file
import ./message { Label }

const well = `{"name": "well", "type": "number", "min": 1, "max": 999}`
const visited = `{"name": "visited", "type": "date"}`
const new_year_2020 = 18_262

// Decodes these characters with these questions. If `is_cut`, a second part is missing.
fn visit_in(questions: [Str], characters: Str, is_cut: Bool = false) -> Visit {
  editions = [edition_file.parse(`{"edition": 1, "questions": [` + questions.join(",") + "]}")]
  var slots: List<Slot> = [:received(Part { characters: copy characters.bytes, text: "" })]
  if is_cut { slots.push(:empty(:missing)) }
  label = Label { edition: 1, code: "000000", part_count: slots.size }
  Visit.of(survey.decode(Bundle { id: SurveyId { sender: "ann", label }, slots }, editions))
}

test "a well is its number, wherever its question is and whatever its range" {
  expected = Visit { well: :answered(10), day: :answered(new_year_2020 + 2) }
  expect visit_in([well, visited], "09002") == expected

  below_zero = `{"name": "well", "type": "number", "min": -5, "max": 20}`
  depth = `{"name": "depth", "type": "number", "min": 1, "max": 9}`
  repaired = `{"name": "repaired", "type": "date"}`
  expect visit_in([repaired, depth, visited, below_zero], "0013002F") == expected
}

test "a refused, a skipped and a lost answer stay apart" {
  expect visit_in([well, visited], "**") == Visit { well: :refused, day: :refused }
  expect visit_in([well, visited], "0900", is_cut: true)
    == Visit { well: :answered(10), day: :lost }

  if_low = `{"name": "visited", "type": "date", "when": [{"question": "well", "at_most": 5}]}`
  expect visit_in([well, if_low], "09") == Visit { well: :answered(10), day: :skipped }
}

test "a question of another type, or inside a group, gives no well or date" {
  neither = Visit { well: :absent, day: :absent }
  swapped = [well.replace("well", "visited"), visited.replace("visited", "well")]
  expect visit_in([swapped[0], swapped[1]], "09002") == neither

  group = `{"name": "stops", "type": "group", "max": 2, "questions": [` + "{well},{visited}]}"
  expect visit_in([group], "109002") == neither

  named_well = `{"name": "well", "type": "group", "max": 2, "questions": [` + "{visited}]}"
  expect visit_in([named_well], "1002") == neither
}
