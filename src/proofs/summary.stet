part of summary

proof fn one_more_cell(cells: [Cell], cell: Cell) {
  claim every name: Text {
    every options: List<Text> {
      answers_about(name, options, cells + [cell])
        == answers_about(name, options, cells)
          + if is_about(cell.question, name, options) { [cell.answer] } else { [] }
    }
  }
}
