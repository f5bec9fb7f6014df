// Mouse reports, in the SGR encoding (mode 1006) and the older X10 one.

import ./keys { Modifiers }
import ./screen { Coordinate }
import ./sequence { parse_number }

pub type Action = press | release | drag | move | scroll

// The order is that of the terminal's codes.
pub type Button =
  | left
  | middle
  | right
  | no_button  // For a move, and for an X10 release, which doesn't say.
  | wheel_up
  | wheel_down
  | wheel_left
  | wheel_right
  | back
  | forward
  | button_10
  | button_11

// Rows and columns count from 1, as the terminal's do.
pub data Mouse {
  action: Action,
  button: Button,
  row: Coordinate,
  column: Coordinate,
  modifiers: Modifiers,
}

// Reads ESC [ < code ; column ; row, which ends in m for a release and otherwise in M. It takes the
// sequence's bytes, since no other sequence may have a negative number.
pub fn from_control_sequence(bytes: [u8]) -> Mouse? {
  claim if result is some(report) and bytes.last() == 'm' { report.action is :release }

  if bytes is not [_, _, '<', .., 'M' | 'm'] { return none }
  is_release = bytes.last() == 'm'
  (code, place) = bytes[3..bytes.size - 1].cut(';')
  (column, row) = (try place).cut(';')
  from_code(
    try u8.of(try parse_number(code)),
    try parse_place(try row, is_release),
    try parse_place(column, is_release),
    is_release,
  )
}

// A drag may end above the window or to its left, and the editor still has to know that it's over.
fn parse_place(text: [u8], is_release: Bool) -> Int? {
  if not is_release { return parse_number(text) }
  if text is ['-', _, ..] and text[1..].all(byte => byte.is_digit()) { return 1 }
  max(try parse_number(text), 1)
}

// Reads ESC [ M and three bytes, each of which is a number plus 32.
pub fn from_legacy(bytes: [u8]) -> Mouse? {
  [_, _, _, code, column, row] = bytes else return none

  // A terminal sends 0 for a position past 223, and any that we gave for it would be wrong.
  if code < 32 or column < 32 or row < 32 { return none }
  from_code(code - 32, Int(row) - 32, Int(column) - 32, is_release: false)
}

fn from_code(code: u8, row: Int, column: Int, is_release: Bool) -> Mouse? {
  // The top two bits choose a group of four buttons, and the bottom two choose one of those.
  button = try Button.all.get(Int(code >> 6) * 4 + Int(code & 3))
  action = action_of(button, is_release, is_motion: (code & 32) != 0)
  modifiers = Modifiers { shift: (code & 4) != 0, alt: (code & 8) != 0, ctrl: (code & 16) != 0 }
  Mouse {
    action,
    button,
    row: try Coordinate.of(row),
    column: try Coordinate.of(column),
    modifiers,
  }
}

table action_of(button: Button, is_release: Bool, is_motion: Bool) -> Action {
  _          | true | _     => :release
  :no_button | _    | true  => :move
  :no_button | _    | false => :release
  _          | _    | true  => :drag
  :wheel_up or :wheel_down or :wheel_left or :wheel_right | _ | _ => :scroll
  _          | _    | _     => :press
}
