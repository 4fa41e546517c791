fn bars(heights: Rings) -> List<Text> {
  var frame = Frame.new((width, height))
  draw_bars(edit frame, heights, [Style {}; ring_count])
  frame.text().lines().map(line => Text(line.trim()))
}

test "each ring's bar stands on the level of the lowest" {
  expect bars([12, 7, 4, 1, 0, 2, 0]) == [
    "12 ┤█████",
    "│█████",
    "8 ┤█████▄▄▄▄▄",
    "│██████████",
    "4 ┤███████████████",
    "│███████████████▄▄▄▄▄     █████",
    "0 ┤███████████████████████████████████",
    "└ center ───────────────────── edge",
  ]
}

test "the chart zooms out to fit a tall hill" {
  expect bars([13, 0, 0, 0, 0, 0, 0])[0] == "24 ┤"
  expect bars([0, 0, 0, 0, 0, 0, 96])[0] == "96 ┤" + " ".repeat(30) + "█████"
}
