fn picture(brightness: fn(F64, F64) -> F64) -> Text {
  var frame = Frame.new((4, 1))
  draw(edit frame, Area { column: 0, row: 0, columns: 4, rows: 1 }, Style {}, brightness)
  frame.text().trim_end()
}

expect picture((_, _) => 0.0) == ""
expect picture((_, _) => 1.0) == "⣿⣿⣿⣿"
expect picture((_, _) => 0.5) == "⢕⢕⢕⢕"
expect picture((x, y) => if x > 0.0 and y < 0.0 { 1.0 } else { 0.0 }) == "  ⠛⠛"
