import ./message { Label }

test "any row reads back as its cells" (sender: Text, first: Text, second: Text) {
  var sheet = Sheet(["a", "b"])
  sheet.add([first, second])
  sheet.add_about(
    SurveyId { sender, label: Label { edition: 12, code: "BS9AF9", part_count: 3 } },
    [first, second],
  )
  rows = csv.rows(sheet.take_text(), ',').map(row => row.map(cell => csv.unescape_formula(cell)))
  expect rows == [["a", "b"], [first, second], [sender, "BS9AF9", "12", first, second]]
}
