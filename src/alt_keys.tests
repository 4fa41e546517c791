import ./player

test "Alt-Escape is dropped, and the keys that came with it are kept" {
  expect without_false_escapes("p\x1b\x1b1\x1b\x1b\x1b\x1b\x03") == "p1\x03".bytes
  expect without_false_escapes("\x1b\x1b\x1b3") == "\x1b3".bytes
  expect without_false_escapes("\x1b\x1b\x1b[3~") == "\x1b[3~".bytes
}

test "a longer key with Alt keeps both Escapes if term_ui knows it, and one if not" {
  known = each("[3~", "OM")  // Delete, and the keypad's Enter
  expect without_false_escapes("\x1b\x1b{known}") == "\x1b\x1b{known}".bytes

  unknown = each("[E", "Op")  // the keypad's middle key, and its 0
  expect without_false_escapes("\x1b\x1b{unknown}") == "\x1b{unknown}".bytes
}

test "a paste that ends in Escapes still ends" {
  paste = "\x1b[200~3" + "\x1b".repeat(each(0..5)) + "\x1b[201~"
  expect without_false_escapes(paste).ends_with("\x1b[201~")
}

test "nothing but Escapes is ever dropped" (choices: List<u8>) {
  bytes = player.pick_keys("\x1b\x1b\x1b[OM3~", choices).into_bytes()
  expect without_false_escapes(bytes).replace("\x1b", "") == bytes.replace("\x1b", "")
}
