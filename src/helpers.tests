// Short ways to write input, rows and events in tests.

import ./cursor { Position }
import ./events { Event }
import ./keymap { Binding }
import ./keys { Key, KeyCode, Modifiers }

pub const esc = "\u{1b}"
pub const paste_start = "\u{1b}[200~"
pub const paste_end = "\u{1b}[201~"

pub fn bind(bytes: [u8], code: KeyCode) -> Binding { Binding { bytes, key: Key { code } } }

pub fn key(code: KeyCode) -> Event { :key(Key { code }) }
pub fn letter(character: Char) -> Event { key(:character(character)) }
pub fn alt(code: KeyCode) -> Event { :key(Key { code, modifiers: Modifiers { alt: true } }) }
pub fn ctrl(code: KeyCode) -> Event { :key(Key { code, modifiers: Modifiers { ctrl: true } }) }
pub fn pasted(bytes: [u8]) -> Event { :paste(bytes) }
pub fn unknown(bytes: [u8]) -> Event { :unknown(bytes) }
pub fn flags_reply(flags: Int) -> Event { :reply(:keyboard_flags(flags)) }

pub fn cursor_at(row: Int, column: Int) -> Event {
  :reply(:cursor_position(Position { row, column }))
}

pub fn key_release(code: KeyCode, modifiers: Modifiers = Modifiers {}) -> Event {
  :key_release(Key { code, modifiers })
}

pub fn is_paste_or_reply(event: Event) -> Bool { event is :paste(_) | :reply(_) }
