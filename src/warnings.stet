// What the commands say on standard error.
import system
import ./arrival { Arrival }
import ./bundle { Bundle, PartId, SurveyId, parts_in_conflict }
import ./message
import ./selection { Judged }

pub fn warn(text: Str) { Log.line("wellsurvey: {system.unquoted_line(text)}") }

fn warn_of_arrival(arrival: Arrival, text: Str) {
  warn("{arrival.file}: line {arrival.line}: {text}")
}

// Returns none if the message carries a usable part.
fn unusable_warning(arrival: Arrival) -> Text? {
  claim (result is none) == (message.parse(arrival.text) is :intact(..))

  match arrival.message {
    :intact(..) => none
    :damaged(_) => "the message is damaged"
    :unrelated => "the message isn't part of a survey"
  }
}

pub fn warn_of_unusable(arrivals: [Arrival]) {
  for arrival in arrivals {
    if unusable_warning(arrival) is some(text) { warn_of_arrival(arrival, text) }
  }
}

// Returns none unless the message is an intact copy of a part in conflict.
fn conflict_warning(arrival: Arrival, in_conflict: Set<PartId>) -> Text? {
  claim (result is not none)
    == (message.parse(arrival.text) is :intact(header, _)
      and in_conflict.has((SurveyId { sender: arrival.sender, label: header.label }, header.part)))

  :intact(header, _) = arrival.message else return none
  id = SurveyId { sender: arrival.sender, label: header.label }
  if not in_conflict.has((id, header.part)) { return none }
  "part {header.part} of survey {header.label.code} is in conflict"
}

pub fn warn_of_conflicts(arrivals: [Arrival], bundles: [Bundle]) {
  in_conflict = parts_in_conflict(bundles)
  for arrival in arrivals {
    if conflict_warning(arrival, in_conflict) is some(text) { warn_of_arrival(arrival, text) }
  }
}

pub fn warn_left_out(id: SurveyId, reason: Str) {
  warn("survey {id.label.code} from {id.sender}, edition {id.label.edition}, is left out: {reason}")
}

pub fn warn_of_unplaced(judged: [Judged]) {
  count = judged.count(each => each.use is :unplaced)
  if count == 0 { return }
  subject = if count == 1 { "1 survey is" } else { "{count} surveys are" }
  warn("{subject} unplaced, for lack of a date or a well")
}
