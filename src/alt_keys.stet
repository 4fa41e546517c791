// A terminal sends a key with Alt as Escape and then that key. term_ui reads most of those as Alt
// keys, which the view ignores. But it gives a plain Escape for Alt-Escape, and for Alt with a key
// that it doesn't know. The view can't tell that from a real one, so it's taken out here.
import screen_io { ScreenIo }
import extra/tui

// Wraps the terminal's own provider.
pub data Filter {}

pub Filter is ScreenIo {
  forward size, palette, is_full_screen, hold, release, draw, write, wait_for_resize, suspend

  fn read(self, max_bytes: Size) -> ScreenIo.read {
    input = ScreenIo.read(max_bytes)
    if input is :bytes(bytes) { :bytes(without_false_escapes(bytes)) } else { input }
  }
}

// `bytes` arrived together, so two presses of Escape aren't mistaken for Alt-Escape.
fn without_false_escapes(bytes: [u8]) -> List<u8> {
  var kept = List<u8>(), rest = bytes
  while rest.find_bytes("\x1b\x1b") is some(at) {
    kept.extend(rest[..at])
    after = rest[at + 2..]

    // The pair is Alt-Escape, and is dropped, unless its second Escape begins a longer key. Arrows
    // and Delete go on with "[", and F1 and the keypad with "O".
    if after.starts_with("[") or after.starts_with("O") {
      // A key that term_ui knows keeps both, or it would lose its Alt, and the keypad's Enter would
      // play a move. Any other loses the first, which would be read as a press of Escape. It keeps
      // its own, or the rest would be read as typing, and the keypad's 0 ends in p.
      kept.extend(if is_read_as_alt(rest[at..]) { "\x1b\x1b" } else { "\x1b" })
    }

    rest = after
  }

  kept + rest
}

// Whether term_ui would take the start of these bytes for one key with Alt.
fn is_read_as_alt(bytes: [u8]) -> Bool {
  var parser = tui.InputParser.new(bytes.size)
  parser.push(bytes)
  parser.next() is some(:key(_, mods)) and mods.has_alt
}
