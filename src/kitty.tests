import ./helpers { ctrl, esc, key, letter }
import ./keys { Key, Modifiers }

fn csi(rest: Str) -> Event? { from_control_sequence("{esc}[{rest}") }

test "each form has a press and a release" {
  (start, final, code) = each(
    ("97", "u", KeyCode.character('a')),
    ("3", "~", KeyCode.delete),
    ("57427", "~", KeyCode.begin),
    ("1", "A", KeyCode.up),
    ("0", "H", KeyCode.home),
    ("", "S", KeyCode.function(4)),
  )

  expect csi("{start};5{each("", ":", ":0", ":1")}{final}") == ctrl(code)
  expect csi("{start};5:3{final}")
    == :key_release(Key { code, modifiers: Modifiers { ctrl: true } })
  expect csi("{start};:3{final}") == :key_release(Key { code })
}

test "only ten letters have an action" {
  final = Char(u8(each(0x40..0x7e)))
  expect (csi("1;1:3{final}") is not none) == "ABCDEFHPQS".contains("{final}")
}

test "F13 to F35 and the keypad have codes" {
  for number in 13..=35 {
    expect csi("{57363 + number}u") == key(:function(u8(number)))
  }

  for at, byte in "0123456789./*-+".bytes { expect csi("{57399 + at}u") == letter(Char(byte)) }
  expect csi("57414u") == key(:enter)
  expect csi("57415u") == letter('=') and csi("57416u") == letter(',')

  moves: List<KeyCode> = [
    :left,
    :right,
    :up,
    :down,
    :page_up,
    :page_down,
    :home,
    :end,
    :insert,
    :delete,
    :begin,
  ]
  for at, code in moves { expect csi("{57417 + at}u") == key(code) }
}

test "a sequence with no key isn't read" {
  expect csi(each("u", "0u", ";5:3u", "57375u", "57428u", "57426~", "~", "0A", "2;1:3A")) is none
}

test "nor is one with another action, a modifier that a key can't show, or anything extra" {
  expect csi(each("97;1:4u", "97;1:-1u", "97;17:3u", "97;33:2u", "?97;1:3u", "97;1:3 u")) is none
  expect csi(each("97;1:3:u", "3:4~", "3:~", "3;1:3;~", "27;5:3;13~", "1:1A", "1;1:1;97A")) is none
}
