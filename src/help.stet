// The dialog that says how to play.
import extra/term_ui as ui
import ./quitting
import ./state { App }

const paragraphs = [
  "The chart is a slice through your mirror, from its center to its edge. It shows how far each ring stands above the ideal curve, counting from the lowest. Get them all level before the star party.",
  "Each stroke takes off the glass that its row shows. Glass never goes back on, so the only cure for a low ring is to bring down all the others. That costs nothing but time, since only the shape is scored.",
  "Polishing warms the glass. A warm ring swells, so it reads high beside the cooler ones. Readings count from the lowest ring, so if that one swells, the other figures can be too low.",
  "A stroke on a warm mirror may take off half more than its row shows, or half less. Cooling takes a turn, but the nights are free: each evening starts with a cold test, whatever you did last.",
  "p opens the plan, where you pencil in moves for free and see what they would leave. Enter then plays them here. Peak to valley is how far the highest ring stands above the lowest. A stroke that could find the mirror warm is marked * as a gamble, and then the peak to valley has a range.",
]

pub fn dialog(edit app: App, width: Size) {
  ui.dialog("help", "How to play", width: :fixed(width), gap: 1, () => {
    for paragraph in paragraphs { ui.text(paragraph) }
    if ui.is_pressed(:escape, help: "back") or ui.is_pressed(:char('?')) { app.dialog = none }
    quitting.offer_key(edit app)
    ui.key_help()
  })
}
