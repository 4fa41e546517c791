// Counts the cells in which every dot is lit, which blurring wears away.
fn solid_cells(score: Score) -> Size {
  var frame = Frame.new((40, 10))
  draw(edit frame, dots.Area { column: 0, row: 0, columns: 40, rows: 10 }, score)
  frame.text().count("⣿")
}

test "a better mirror shows a sharper Saturn" {
  expect solid_cells(100) > solid_cells(85) > solid_cells(60) > solid_cells(20)
}
