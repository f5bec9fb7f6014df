// Keys in kitty's keyboard protocol, which adds parts to xterm's sequences, with colons between.

import ./events { Event }
import ./keys { KeyCode, code_point_key, lettered_key, modified, numbered_key }
import ./sequence { parse_number }

// `bytes` is a whole CSI sequence. An extra part or field stays joined to the one before it, which
// is then no number.
pub fn from_control_sequence(bytes: [u8]) -> Event? {
  (key_field, later_fields) = (try bytes.slice(2, bytes.size - 1)).cut(';')
  (held, action) = (later_fields else []).cut(':')
  code = try named_key(try parse_number(key_field), try bytes.last(), later_fields is not none)
  key = try modified(code, try parse_number(held))
  match try parse_number(action else []) {
    0..=2 => :key(key)
    3 => :key_release(key)
    else => none
  }
}

fn named_key(number: Int, final: u8, has_modifiers: Bool) -> KeyCode? {
  match final {
    'u' => coded_key(number)
    '~' => if number == 57427 { :begin } else { numbered_key(number) }
    'A'..='F' | 'H' | 'P' | 'Q' | 'S' if number == 1 or number == 0 and has_modifiers =>
      lettered_key(final)
    else => none
  }
}

// The codes from 57399 on are the keypad's.
fn coded_key(code: Int) -> KeyCode? {
  match code {
    57376..=57398 => :function(u8(code - 57376 + 13))
    57399..=57408 => :character(Char('0' + u8(code - 57399)))
    57409 => :character('.')
    57410 => :character('/')
    57411 => :character('*')
    57412 => :character('-')
    57413 => :character('+')
    57414 => :enter
    57415 => :character('=')
    57416 => :character(',')
    57417 => :left
    57418 => :right
    57419 => :up
    57420 => :down
    57421 => :page_up
    57422 => :page_down
    57423 => :home
    57424 => :end
    57425 => :insert
    57426 => :delete
    57427 => :begin
    else => code_point_key(code)
  }
}
