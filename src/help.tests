import ./player { screen_after }

// Returns the paragraphs inside the help's border, each as one line.
fn help_on(screen: Str) -> List<Text> {
  rows = screen.lines().filter_map(line => line.strip_prefix("│")?.strip_suffix("│"))
  text = rows.map(row => row.trim()).join("\n")
  text.split_text("\n\n").map(paragraph => paragraph.replace("\n", " "))
}

test "all of the help shows at 80 by 24, with its keys" {
  expect help_on(screen_after("?")) == [
    "The chart is a slice through your mirror, from its center to its edge. It shows how far each ring stands above the ideal curve, counting from the lowest. Get them all level before the star party.",
    "Each stroke takes off the glass that its row shows. Glass never goes back on, so the only cure for a low ring is to bring down all the others. That costs nothing but time, since only the shape is scored.",
    "Polishing warms the glass. A warm ring swells, so it reads high beside the cooler ones. Readings count from the lowest ring, so if that one swells, the other figures can be too low.",
    "A stroke on a warm mirror may take off half more than its row shows, or half less. Cooling takes a turn, but the nights are free: each evening starts with a cold test, whatever you did last.",
    "p opens the plan, where you pencil in moves for free and see what they would leave. Enter then plays them here. Peak to valley is how far the highest ring stands above the lowest. A stroke that could find the mirror warm is marked * as a gamble, and then the peak to valley has a range.",
    "escape back  q quit",
  ]
  expect screen_after("?\x1b").contains("12 turns left")
}
