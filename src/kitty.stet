// Keys in kitty's keyboard protocol, which adds parts to xterm's sequences, with colons between.

import /model/grammar { is_key_release }
import ./events { DetailedEvent }
import ./keys { KeyCode, KeyDetails, code_point_key, lettered_key, modified, numbered_key }
import ./sequence { parse_number }

// With flag 1 (disambiguate) or 8 (report all keys), the terminal sends Escape as a sequence.
pub fn encodes_escape(flags: Int) -> Bool {
  claim result == (flags.floor_mod(2) == 1 or flags.floor_mod(16) >= 8)

  (flags & 1) != 0 or (flags & 8) != 0
}

// `bytes` is a whole CSI sequence. An extra part or field stays joined to the one before it, which
// is then no number.
pub fn from_control_sequence(bytes: [u8]) -> DetailedEvent? {
  claim if is_key_release(bytes) { result?.event is none | some(:key_release(_)) }

  final = try bytes.last()
  (key_field, later_fields) = (try bytes.slice(2, bytes.size - 1)).cut(';')
  (state_field, text_field) = (later_fields else []).cut(';')
  (code, details) = match (final, text_field) {
    ('u', _) => try key_with_details(key_field, text_field else [])
    (_, none) => (try xterm_key(key_field, final, later_fields is not none), KeyDetails {})
    else => return none
  }

  (held, action) = state_field.cut(':')
  key = try modified(code, try parse_number(held))
  match try parse_number(action else []) {
    0 | 1 => DetailedEvent { event: :key(key), details }
    2 => DetailedEvent { event: :key(key), details: KeyDetails { ..details, is_repeat: true } }
    3 => DetailedEvent { event: :key_release(key), details }
    else => none
  }
}

// `codes` is code:shifted:base, and `points` is the text's code points.
fn key_with_details(codes: [u8], points: [u8]) -> (KeyCode, KeyDetails)? {
  (digits, alternates) = codes.cut(':')
  (shifted, base) = (alternates else []).cut(':')
  if not is_digits(shifted) or not is_digits(base else []) { return none }

  text = try parse_text(points)
  number = try parse_number(digits)
  code: KeyCode = if number == 0 {
    :character((try text.bytes.decode_char(0)).0)
  } else {
    try coded_key(number)
  }

  (code, KeyDetails { shifted: alternate_key(shifted), base: alternate_key(base else []), text })
}

fn is_digits(part: [u8]) -> Bool { part.all(byte => byte.is_digit()) }

fn alternate_key(digits: [u8]) -> KeyCode? { coded_key(try parse_number(digits)) }

fn parse_text(points: [u8]) -> Text? {
  claim if result is some(text) { text.size <= points.size }

  var text = ""
  if points.is_empty() { return text }
  var rest = points
  loop {
    // A character is no longer than its digits, so the text fits wherever the sequence did.
    invariant text.size + rest.size <= points.size
    decreases rest.size

    (digits, later) = rest.cut(':')
    point = try u32.of(try digits.parse_digits(10))
    if point is 0..=31 | 127..=159 { return none }
    text.push_char(try Char.of(point))
    rest = later else return text
  }
}

// As in xterm's sequences, the 1 before a letter may be 0 or left out if modifiers follow it.
fn xterm_key(digits: [u8], final: u8, has_modifiers: Bool) -> KeyCode? {
  match (final, try parse_number(digits), has_modifiers) {
    ('~', 57427, _) => :begin
    ('~', number, _) => numbered_key(number)
    ('R', _, _) => none  // kitty's F3 is ESC [ 13 ~.
    (_, 1, _) | (_, 0, true) => lettered_key(final)
    else => none
  }
}

// The codes from 57399 on are the keypad's.
fn coded_key(code: Int) -> KeyCode? {
  match code {
    57376..=57398 => :function(u8(code - 57376 + 13))
    57399..=57408 => :character(Char('0' + u8(code - 57399)))
    57409 => :character('.')
    57410 => :character('/')
    57411 => :character('*')
    57412 => :character('-')
    57413 => :character('+')
    57414 => :enter
    57415 => :character('=')
    57416 => :character(',')
    57417 => :left
    57418 => :right
    57419 => :up
    57420 => :down
    57421 => :page_up
    57422 => :page_down
    57423 => :home
    57424 => :end
    57425 => :insert
    57426 => :delete
    57427 => :begin
    else => code_point_key(code)
  }
}
