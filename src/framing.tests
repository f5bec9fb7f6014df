fn closed(shape: Shape, size: Int) -> Frame { Frame { shape, size } }
fn open(shape: Shape, size: Int) -> Frame { Frame { shape, size, is_open: true } }

test "a character ends after its last byte" {
  expect frame("ab") == closed(:character, 1)
  expect frame("€b") == closed(:character, 3)
  expect frame([0xe2, 0x82]) == open(:broken, 2)
  expect frame([0xe2, 0x82, 'a']) == closed(:broken, 2)
  expect frame([0xed, 0xa0, 0x80, 0x80]) == closed(:broken, 3)  // This is a surrogate.
  expect frame([0xff, 0x80]) == closed(:broken, 1)
}

test "ESC joins the character after it, unless that's another ESC or isn't UTF-8" {
  expect frame("\u{1b}") == open(:character, 1)
  expect frame("\u{1b}éa") == closed(:escaped, 3)
  expect frame("\u{1b}\u{1b}") == closed(:character, 1)
  expect frame([escape, 0xc3]) == open(:character, 1)
  expect frame([escape, 0xff]) == closed(:character, 1)
}

test "a sequence ends at its final byte" {
  expect frame("\u{1b}[Aa") == closed(:control_sequence, 3)
  expect frame("\u{1b}[?2026;2$ya") == closed(:control_sequence, 11)
  expect frame("\u{1b}[4;2$ya") == closed(:control_sequence, 7)
  expect frame("\u{1b}O1;5Pa") == closed(:single_shift, 6)
  expect frame("\u{1b}[1;") == open(:broken, 4)
}

test "the sequences that break the grammar end where their terminals end them" {
  expect frame("\u{1b}[M !!a") == closed(:legacy_mouse, 6)
  expect frame([escape, '[', 'M', ' ', 0, 0xff, 'a']) == closed(:legacy_mouse, 6)
  expect frame("\u{1b}[[Aa") == closed(:control_sequence, 4)
  expect frame("\u{1b}[[a") == closed(:linux_prefix, 3)
  expect frame("\u{1b}[[\u{1b}", scanned: 3) == closed(:linux_prefix, 3)
  expect frame("\u{1b}[2$a") == closed(:control_sequence, 4)
  expect frame("\u{1b}[23$a") == closed(:control_sequence, 5)
}

test "a string ends at its terminator" {
  expect frame("\u{1b}]0;é\n\u{7}a") == closed(:control_string, 8)
  expect frame("\u{1b}{each("]", "P", "_", "^", "X")}hi\u{1b}\\a") == closed(:control_string, 6)
  expect frame("\u{1b}Phi\u{1b}") == open(:broken, 4)
}

test "a sequence that's interrupted leaves what interrupted it" {
  start = each("\u{1b}[12", "\u{1b}O12", "\u{1b}[M ", "\u{1b}]12")
  expect frame(concat([start, each("\u{3}", "\u{1b}[A")])) == closed(:broken, 4)
}

test "the first two bytes of a sequence are a key by themselves" {
  start = each("\u{1b}[", "\u{1b}O", "\u{1b}]", "\u{1b}P")
  expect frame(start) == open(:escaped, 2)
  expect frame(concat([start, "\u{3}"])) == closed(:escaped, 2)
}

test "resuming a scan gives the same frame as starting again" (second: u8, picks: List<u8>) {
  alphabet = "\u{1b}\u{7}\\[M1;$Aé".bytes
  var bytes: List<u8> = [escape, "[O]Px".bytes[second % 5]]
  for pick in picks {
    before = frame(bytes)
    bytes.push(alphabet[Int(pick) % alphabet.size])
    expect if before.is_open {
      frame(bytes, before.size) == frame(bytes)
    } else {
      frame(bytes) == before
    }
  }
}
