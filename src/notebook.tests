test "the notes list this evening's turns" {
  var frame = Frame.new((22, 5))
  first_evening = List.filled(4, Move.polish(:center_rub))
  draw(edit frame, 0, 0, game.after(1, first_evening + [:polish(:chordal), :rest]).played, [])
  expect frame.text().lines() == [
    "Tonight's notes",
    " 7 pm  Chordal stroke",
    " 8 pm  Let it cool",
    " 9 pm  your move",
    "10 pm",
  ]
}

test "the notes show this evening's penciled moves, and whose turn it is" {
  var frame = Frame.new((24, 6))
  penciled: List<Move> = [:polish(:chordal), :rest, :polish(:rim_pass)]
  draw(edit frame, 2, 0, [:polish(:center_rub), :rest], penciled)
  expect frame.text().lines() == [
    "  Tonight's notes",
    "   7 pm  Center rub",
    "   8 pm  Let it cool",
    ">  9 pm (Chordal stroke)",
    "  10 pm (Let it cool)",
    "> your move  (penciled)",
  ]
}

const hill: Rings = [0, 0, 2, 4, 1, 0, 0]

expect advice(0, true, hill).starts_with("Pick a stroke")
expect advice(1, false, hill).starts_with("Warm rings")
expect advice(2, true, hill).starts_with("Cold again")
expect advice(3, false, hill).starts_with("The last turn tonight")
expect advice(4, true, hill).starts_with("It cooled overnight")
expect advice(11, true, hill).starts_with("The last turn.")

test "level readings are only trusted if the mirror is cold" {
  expect advice(10, true, [0; 7]).starts_with("Dead level")
  expect advice(10, false, [0; 7]).starts_with("Warm rings")
}
