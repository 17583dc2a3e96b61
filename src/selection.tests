import ./visit { Reading }

const latest = Selection { latest: true }

fn on(well: Int, day: Int) -> Visit { Visit { well: :answered(well), day: :answered(day) } }

fn between(from: Int, to: Int, is_latest: Bool) -> Selection {
  Selection { from: Date.from_day_number(from), to: Date.from_day_number(to), latest: is_latest }
}

test "with no options, every survey is counted" {
  nothing = Visit { well: :lost, day: :absent }
  expect Selection {}.uses_of([on(1, 5), on(1, 5), nothing]) == [:counted, :counted, :counted]
  expect latest.uses_of([]).is_empty()
}

test "a period has both its ends, and needs only the date" {
  no_well = Visit { well: :refused, day: :answered(6) }
  no_day = Visit { well: :answered(1), day: :skipped }
  expect between(5, 6, false).uses_of([on(1, 4), on(1, 5), on(1, 6), on(1, 7), no_well, no_day])
    == [:outside, :counted, :counted, :outside, :counted, :unplaced]
}

test "the latest date stands, and on that date the last to be heard of" {
  expect latest.uses_of([on(1, 9), on(1, 3), on(2, 3), on(1, 9), on(1, 3)])
    == [:replaced, :older, :counted, :counted, :older]
}

test "a survey that's outside or unplaced displaces nothing" {
  no_well = Visit { well: :lost, day: :answered(9) }
  no_day = Visit { well: :answered(1), day: :lost }
  expect between(1, 8, true).uses_of([on(1, 5), on(1, 9), no_well, no_day])
    == [:counted, :outside, :outside, :unplaced]
  expect latest.uses_of([on(1, 5), no_well]) == [:counted, :unplaced]
}
