// What the commands print, as CSV.
import csv
import ./bundle { Bundle, SurveyId }

// Texts come from the field, so they're written in a way that a spreadsheet won't run.
fn start(header: [Text]) -> csv.Writer {
  var out = csv.Writer.for_people(',', line_ending: :lf)
  out.write_row(header)
  out
}

fn write_survey_row(edit out: csv.Writer, id: SurveyId, cells: [Text]) {
  out.write_cell(id.sender)
  out.write_cell(id.label.code)
  out.write_cell("{id.label.edition}")
  for cell in cells { out.write_cell(cell) }
  out.end_row()
}

pub fn requests(bundles: [Bundle]) -> Text {
  var out = start(["sender", "survey", "edition", "part", "parts", "reason"])
  for bundle in bundles {
    for request in bundle.requests() {
      write_survey_row(edit out, bundle.id, [
        "{request.part}",
        "{bundle.slots.size}",
        request.gap.name,
      ])
    }
  }

  out.take_text()
}
