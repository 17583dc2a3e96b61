// A CSV file that's being written. It keeps its header and a list of the rows below it, so that a
// report can claim what they are. Turning them into text is only tested.
import csv
import ./bundle { SurveyId }

pub type Row = [[u8]]

pub type Sheet {
  out: csv.Writer,
  pub readonly header: ProofOnly<Row>,
  pub readonly rows: ProofOnly<[Row]>,
}

// Texts come from the field, so they're written in a way that a spreadsheet won't run.
pub fn Sheet.new(header: [Text]) -> Sheet {
  claim result.header == header and result.rows.is_empty()

  var out = csv.Writer.for_people(',', line_ending: :lf)
  out.write_row(header)
  Sheet { out, header: proof_only(header), rows: proof_only([]) }
}

pub fn Sheet.add(edit self, cells: [Text]) {
  claim @rows == old @rows + [cells]

  @out.write_row(cells)
  @rows = proof_only(@rows + [cells])
}

pub spec fn row_about(id: SurveyId, cells: Row) -> Row {
  [id.sender.bytes, id.label.code.bytes, decimal(id.label.edition)] + cells
}

// Adds a row that begins by saying which survey it's about.
pub fn Sheet.add_about(edit self, id: SurveyId, cells: [Text]) {
  claim @rows == old @rows + [row_about(id, cells)]

  @out.write_cell(id.sender)
  @out.write_cell(id.label.code)
  @out.write_cell("{id.label.edition}")
  for cell in cells { @out.write_cell(cell) }
  @out.end_row()
  @rows = proof_only(@rows + [row_about(id, cells)])
}

pub fn Sheet.take_text(edit self) -> Text {
  @rows = proof_only([])
  @out.take_text()
}
