import ./sequence

fn csi(rest: Str) -> Reply? { from_control_sequence(try sequence.parse("\u{1b}[{rest}")) }

test "each CSI reply but a position is read" {
  expect csi("0n") == :device_status(0)
  expect csi("?62;4;22c") == :primary_attributes([62, 4, 22])
  expect csi(">41;390;0c") == :secondary_attributes([41, 390, 0])
  expect csi("?2004;1$y") == :mode(Mode { number: 2004, is_private: true, state: :set })
  expect csi("4;2$y") == :mode(Mode { number: 4, is_private: false, state: :reset })
  expect csi("8;24;80t") == :window_size(WindowSize { height: 24, width: 80 })
  expect csi("?1u") == :keyboard_flags(1)
}

test "a sequence that only resembles a reply isn't one" {
  expect csi(each("n", "62c", "?2004;5$y", "?2004;1y", "4;600;800t", "?u")) is none
}

test "a string is read with either terminator" {
  end = each("\u{7}", "\u{1b}\\")
  expect from_control_string("\u{1b}]4;1;rgb:f/0/0{end}")
    == :osc(Osc { code: 4, text: "1;rgb:f/0/0".bytes })
  expect from_control_string("\u{1b}P>|XTerm(390){end}") == :dcs(">|XTerm(390)".bytes)
  expect from_control_string("\u{1b}{each("]", "]11", "]ltitle;", "_1;x")}{end}") is none
}
