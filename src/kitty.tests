import ./events { Event }
import ./helpers { ctrl, esc, key, letter }
import ./keys { Key, Modifiers }

fn csi(rest: Str) -> Event? { from_control_sequence("{esc}[{rest}")?.event }
fn details(rest: Str) -> KeyDetails? { from_control_sequence("{esc}[{rest}")?.details }

test "each of kitty's forms has a press, a repeat and a release" {
  (start, final, code) = each(
    ("97", "u", KeyCode.character('a')),
    ("3", "~", KeyCode.delete),
    ("57427", "~", KeyCode.begin),
    ("1", "A", KeyCode.up),
    ("0", "H", KeyCode.home),
    ("", "S", KeyCode.function(4)),
  )

  expect csi("{start};5{each("", ":", ":0", ":1", ":2")}{final}") == ctrl(code)
  action = each("", "0", "1", "2", "3")
  expect details("{start};5:{action}{final}") == KeyDetails { is_repeat: action == "2" }
  expect csi("{start};5:3{final}")
    == :key_release(Key { code, modifiers: Modifiers { ctrl: true } })
  expect csi("{start};:3{final}") == :key_release(Key { code })
}

test "only ten letters have an action" {
  final = Char(u8(each(0x40..0x7e)))
  expect (csi("1;1:3{final}") is not none) == "ABCDEFHPQS".contains("{final}")
}

test "F13 to F35 and the keypad have codes" {
  for number in 13..=35 {
    expect csi("{57363 + number}u") == key(:function(u8(number)))
  }

  for at, byte in "0123456789./*-+".bytes { expect csi("{57399 + at}u") == letter(Char(byte)) }
  expect csi("57414u") == key(:enter)
  expect csi("57415u") == letter('=') and csi("57416u") == letter(',')

  moves: List<KeyCode> = [
    :left,
    :right,
    :up,
    :down,
    :page_up,
    :page_down,
    :home,
    :end,
    :insert,
    :delete,
    :begin,
  ]
  for at, code in moves { expect csi("{57417 + at}u") == key(code) }
}

test "a sequence with no key isn't read" {
  expect csi(each("u", "0u", ";5:3u", "57375u", "57428u", "57426~", "~", "0A", "2;1:3A")) is none
}

test "a sequence with another action, a modifier that a key can't show, or extras isn't read" {
  expect csi(each("97;1:4u", "97;1:-1u", "97;17:3u", "97;33:2u", "?97;1:3u", "97;1:3 u")) is none
  expect csi(each("97;1:3:u", "3:4~", "3:~", "3;1:3;~", "27;5:3;13~", "1:1A", "1;1:1;97A")) is none
}

test "parts may be empty or left off" {
  rest = each("97:u", "97::u", "97;u", "97;:u", "97;;u", "97::;:;u")
  expect csi(rest) == letter('a') and details(rest) == KeyDetails {}
}

test "alternates are any keys, and never change the key" {
  expect csi("97:9:57414u") == letter('a')
  expect details("97:9:57414u") == KeyDetails { shifted: :tab, base: :enter }

  no_key = each("0", "1", "55296", "57358", "1114112", "99999999999999999999")
  expect details("97:{no_key}:98u") == KeyDetails { base: :character('b') }
  expect details("97:65:{no_key}u") == KeyDetails { shifted: :character('A') }
  expect csi(each("97:-1u", "97::?u", "97:65:97:u", ":65:97u")) is none
}

test "text is UTF-8, and names the key if no code does" {
  expect details("97;;32:126:160:55295:57344:1114111u")?.text
    == " ~\u{a0}\u{d7ff}\u{e000}\u{10ffff}"
  expect csi("97;;98u") == letter('a')
  expect csi("{each("", "0")};;233:98u") == letter('é')
  expect csi(";;57414u") == letter('\u{e046}')
  expect csi(each("0;;u", "57441;;97u")) is none
}

test "a sequence whose text isn't text isn't read" {
  bad = each("0", "31", "127", "159", "55296", "57343", "1114112", "4294967393", ":", "98;")
  expect csi("97;1;{each("", "97:")}{bad}u") is none
  expect csi(each("97;1;97:u", "97;1;:97u")) is none
}
