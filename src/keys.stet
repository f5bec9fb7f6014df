// Keys, and the encodings of them that xterm and most later terminals share.

import ./sequence { Sequence }

pub data Modifiers {
  shift: Bool = false,
  alt: Bool = false,
  ctrl: Bool = false,
  // xterm calls this Meta, and later terminals call it Super or Command.
  meta: Bool = false,
}

pub type KeyCode =
  | character(Char)
  | function(u8)  // F1 is 1.
  | escape
  | enter
  | tab
  | backspace
  | up
  | down
  | left
  | right
  | home
  | end
  | page_up
  | page_down
  | insert
  | delete
  | begin  // The keypad's 5, with Num Lock off.

pub data Key { code: KeyCode, modifiers: Modifiers = Modifiers {} }

// What kitty's protocol can add to a key or its release. These aren't fields of Key, since callers
// fill that in for their tables, and would have to fill in these too.
pub data KeyDetails {
  // True if the key came again because it's held down.
  is_repeat: Bool = false,
  // The same key with Shift.
  shifted: KeyCode? = none,
  // The key that's in its place on a US layout.
  base: KeyCode? = none,
  // What the key types, in UTF-8.
  text: Text = "",
}

pub fn Key.with_alt(self) -> Key {
  Key { ..self, modifiers: Modifiers { ..@modifiers, alt: true } }
}

// Returns the key that sends just this character.
pub fn from_character(character: Char) -> Key {
  match Int(character) {
    0x09 => Key { code: :tab }
    0x0d => Key { code: :enter }
    0x1b => Key { code: :escape }
    0x7f => Key { code: :backspace }
    0x00 => with_ctrl(' ')
    else => if u8.of(Int(character)) is some(byte) and byte < 0x20 {
      with_ctrl((byte + 0x40).lower_ascii())
    } else {
      Key { code: :character(character) }
    }
  }
}

fn with_ctrl(byte: u8) -> Key {
  Key { code: :character(Char(byte)), modifiers: Modifiers { ctrl: true } }
}

// Reads a CSI sequence, such as ESC [ 1 ; 5 A for Ctrl+Up.
pub fn from_control_sequence(parts: Sequence) -> Key? {
  if not parts.marker.is_empty() { return none }
  [final] = parts.ending else return none

  match (final, parts.numbers[..]) {
    ('~', [27, held, point]) | ('u', [point, held]) => modified(try code_point_key(point), held)
    ('u', [point]) => modified(try code_point_key(point), 1)
    ('~', [number]) => modified(try numbered_key(number), 1)
    ('~', [number, held]) => modified(try numbered_key(number), held)
    ('Z', []) => back_tab(1)
    ('Z', [0 | 1, held]) => back_tab(held)
    (_, [] | [1]) => modified(try lettered_key(final), 1)
    (_, [0 | 1, held]) => modified(try lettered_key(final), held)
    else => none
  }
}

// Reads an SS3 sequence, such as ESC O P for F1.
pub fn from_single_shift(parts: Sequence) -> Key? {
  [final] = parts.ending else return none
  code = try (lettered_key(final) else keypad_key(final))

  match parts.numbers[..] {
    [] => modified(code, 1)
    [held] | [1, held] => modified(code, held)
    else => none
  }
}

// `parameter` is 1 more than a mask of the modifiers, or 0 if it was left out.
pub fn modified(code: KeyCode, parameter: Int) -> Key? {
  mask = if parameter <= 0 { u8(0) } else { try u8.of(parameter - 1) }

  // 16 and 32 are modifiers that a Key can't show, and to drop them would report a different key.
  // 64 and 128 only say that Caps Lock and Num Lock are on.
  if (mask & (16 | 32)) != 0 { return none }
  modifiers = Modifiers {
    shift: (mask & 1) != 0,
    alt: (mask & 2) != 0,
    ctrl: (mask & 4) != 0,
    meta: (mask & 8) != 0,
  }

  Key { code, modifiers }
}

fn back_tab(parameter: Int) -> Key? {
  var key = try modified(:tab, parameter)
  key.modifiers.shift = true
  key
}

pub fn code_point_key(point: Int) -> KeyCode? {
  match point {
    0x09 => :tab
    0x0d => :enter
    0x1b => :escape
    0x08 | 0x7f => :backspace
    0x00..=0x1f => none
    0xe000..=0xf8ff => none  // kitty numbers its extra keys here, and they aren't text.
    else => :character(try Char.of(try u32.of(point)))
  }
}

pub table lettered_key(final: u8) -> KeyCode? {
  'A'  => :up
  'B'  => :down
  'C'  => :right
  'D'  => :left
  'E'  => :begin
  'F'  => :end
  'H'  => :home
  'P'  => :function(1)
  'Q'  => :function(2)
  'R'  => :function(3)
  'S'  => :function(4)
  else => none
}

// In application mode, the keypad sends each of * + , - . / and the digits as that byte plus 64.
fn keypad_key(final: u8) -> KeyCode? {
  match final {
    'M' => :enter
    'X' => :character('=')
    'j'..='y' => :character(Char(final - 64))
    else => none
  }
}

// The gaps among the function keys are the VT220's.
pub fn numbered_key(number: Int) -> KeyCode? {
  match number {
    1 | 7 => :home
    2 => :insert
    3 => :delete
    4 | 8 => :end
    5 => :page_up
    6 => :page_down
    11..=15 => :function(u8(number - 10))
    17..=21 => :function(u8(number - 11))
    23..=26 => :function(u8(number - 12))
    28..=29 => :function(u8(number - 13))
    31..=34 => :function(u8(number - 14))
    else => none
  }
}
