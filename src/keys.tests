import ./sequence

fn csi(rest: Str) -> Key? { from_control_sequence(try sequence.parse("\u{1b}[{rest}")) }
fn ss3(rest: Str) -> Key? { from_single_shift(try sequence.parse("\u{1b}O{rest}")) }
fn ctrl(code: KeyCode) -> Key { Key { code, modifiers: Modifiers { ctrl: true } } }
fn shift(code: KeyCode) -> Key { Key { code, modifiers: Modifiers { shift: true } } }

test "a character is a key, and a control character is one with Ctrl" {
  expect from_character('A') == Key { code: :character('A') }
  expect from_character('Ā') == Key { code: :character('Ā') }
  expect from_character(' ') == Key { code: :character(' ') }
  expect from_character('\t') == Key { code: :tab }
  expect from_character('\r') == Key { code: :enter }
  expect from_character('\u{1b}') == Key { code: :escape }
  expect from_character('\u{7f}') == Key { code: :backspace }
  expect from_character('\u{0}') == ctrl(:character(' '))
  expect from_character('\u{1}') == ctrl(:character('a'))
  expect from_character('\n') == ctrl(:character('j'))
  expect from_character('\u{1a}') == ctrl(:character('z'))
  expect from_character('\u{1f}') == ctrl(:character('_'))
}

test "a CSI sequence gives a key and its modifiers" {
  expect csi("A") == Key { code: :up }
  expect csi("1;5D") == ctrl(:left)
  expect csi(";2F") == shift(:end)
  expect csi("3;5~") == ctrl(:delete)
  expect csi("3;~") == Key { code: :delete }
  expect csi("Z") == shift(:tab)
  expect csi("1;3Z") == shift(:tab).with_alt()
  expect csi("27;5;13~") == ctrl(:enter)
  expect csi("105;5u") == ctrl(:character('i'))
  expect csi("27u") == Key { code: :escape }
  expect csi("9;2u") == shift(:tab)
  expect csi("127;5u") == ctrl(:backspace)
  expect csi("1;9A") == Key { code: :up, modifiers: Modifiers { meta: true } }
  expect csi("1;197A") == ctrl(:up)  // Caps Lock and Num Lock are on.
}

test "an SS3 sequence gives a key and its modifiers" {
  expect ss3("B") == Key { code: :down }
  expect ss3("2P") == shift(:function(1))
  expect ss3("1;5S") == ctrl(:function(4))
  expect ss3("M") == Key { code: :enter }
  expect ss3("X") == Key { code: :character('=') }
  expect ss3("j") == Key { code: :character('*') }
  expect ss3("y") == Key { code: :character('9') }
  expect ss3("z") is none
  expect ss3("2;5A") is none
}

test "each final letter of a CSI sequence names its key" {
  codes = "ABCDEFHPQRS".bytes.filter_map(final => csi("{Char(final)}")?.code)
  expect codes[..7] == [:up, :down, :right, :left, :begin, :end, :home]
  expect codes[7..] == [:function(1), :function(2), :function(3), :function(4)]
}

test "each number before a ~ names its key" {
  codes = [1, 2, 3, 4, 5, 6, 7, 8].filter_map(number => csi("{number}~")?.code)
  expect codes == [:home, :insert, :delete, :end, :page_up, :page_down, :home, :end]

  numbers = [11, 12, 13, 14, 15, 17, 18, 19, 20, 21, 23, 24, 25, 26, 28, 29, 31, 32, 33, 34]
  for index, number in numbers {
    expect csi("{number}~") == Key { code: :function(u8(index + 1)) }
  }
}

test "a sequence that only resembles a key isn't one" {
  expect csi(each("~", "16~", "2A", "?1A", "1 A", "1;2;3A", "1;17A", "1;33A", "1;257A")) is none
}

test "a code point that isn't text isn't a character" {
  expect csi(each("0u", "55296u", "57399u", "1114112u", "4294967393u", "97;1:3u")) is none
}

test "code points are keys up to the edges of the controls and the private ones" {
  point = each(0x20, 0xd7ff, 0xf900, 0x10ffff)
  expect csi("{point}u")?.code is some(:character(character)) and Int(character) == point
  expect csi("8u") == Key { code: :backspace }
  expect csi("{each(0x07, 0x1f, 0xe000, 0xf8ff)}u") is none
}

test "the gaps among the numbers aren't keys" {
  expect csi("{each(0, 9, 10, 16, 22, 27, 30, 35)}~") is none
}

test "every set of modifiers is read, in each form that can have them" {
  mask = u8(each(0..16))
  modifiers = Modifiers {
    shift: mask % 2 == 1,
    alt: mask / 2 % 2 == 1,
    ctrl: mask / 4 % 2 == 1,
    meta: mask / 8 == 1,
  }

  held = mask + 1
  expect csi("{each("1", "")};{held}R") == Key { code: :function(3), modifiers }
  expect csi("5;{held}~") == Key { code: :page_up, modifiers }
  expect csi(each("97;{held}u", "27;{held};97~")) == Key { code: :character('a'), modifiers }
  expect ss3("{each("1;", "")}{held}P") == Key { code: :function(1), modifiers }
  expect csi("{each("1", "")};{held}Z")
    == Key { code: :tab, modifiers: Modifiers { ..modifiers, shift: true } }
}
