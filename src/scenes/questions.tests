// Questions for the tests to make their editions of, as an edition's file gives them.
pub const well = `{"name": "well", "type": "number", "min": 1, "max": 999}`
pub const visited = `{"name": "visited", "type": "date"}`
pub const status = `{"name": "status", "type": "choice", "options": ["working", "broken"]}`
pub const remarks = `{"name": "remarks", "type": "text", "max_length": 300}`
pub const village = `{"name": "village", "type": "text", "max_length": 30}`
pub const people = `{"name": "people", "type": "number", "min": 1, "max": 30}`
pub const pays = `{"name": "pays", "type": "choice", "options": ["no", "yes"]}`
pub const complaint = `{"name": "complaint", "type": "text", "max_length": 200}`

pub const fee = `{"name": "fee", "type": "number", "min": 1, "max": 500,`
  + ` "when": [{"question": "pays", "is": ["yes"]}]}`

pub const fault = `{"name": "fault", "type": "choice", "options": ["pump", "pipe"],`
  + ` "when": [{"question": "status", "is": ["broken"]}]}`

// These have the same names as those above, but give the same answers other codes.
pub const well_from_zero = `{"name": "well", "type": "number", "min": 0, "max": 40000}`
pub const status_or_partial = status.replace(`"broken"`, `"partial", "broken"`)
pub const fault_or_solar = fault.replace(`["pump"`, `["solar", "pump"`)

pub fn group_of(name: Str, questions: [Text], max: Int = 9) -> Text {
  listed = questions.join(", ")
  "\{\"name\": \"{name}\", \"type\": \"group\", \"max\": {max}, \"questions\": [{listed}]}"
}
