// The terminal's answers to an editor's queries.

import ./cursor { Position }
import ./framing
import ./sequence { Sequence }

// This is counted in cells.
pub data WindowSize { height: Int, width: Int }

// The order is that of the terminal's codes.
pub type ModeState = not_recognized | set | reset | permanently_set | permanently_reset

pub data Mode { number: Int, is_private: Bool, state: ModeState }

// The reply ESC ] 11 ; rgb:0/0/0 has the code 11 and the text rgb:0/0/0.
pub data Osc { code: Int, text: List<u8> }

pub type Reply =
  | cursor_position(Position)  // Answers ESC [ 6 n and ESC [ ? 6 n.
  | device_status(Int)  // Answers ESC [ 5 n. 0 means that all is well.
  | primary_attributes(List<Int>)  // Answers ESC [ c.
  | secondary_attributes(List<Int>)  // Answers ESC [ > c.
  | mode(Mode)  // Answers ESC [ number $ p and ESC [ ? number $ p.
  | window_size(WindowSize)  // Answers ESC [ 18 t.
  | keyboard_flags(Int)  // Answers kitty's ESC [ ? u.
  | osc(Osc)  // Answers a query about a color or the clipboard.
  | dcs(List<u8>)  // The text of a DCS string, which answers XTVERSION, XTGETTCAP and DECRQSS.

// Reads any reply but a position, which cursor.stet has to tell from a key.
pub fn from_control_sequence(parts: Sequence) -> Reply? {
  match (parts.marker, parts.numbers[..], parts.ending) {
    ([], [status], ['n']) => :device_status(status)
    (['?'], _, ['c']) => :primary_attributes(parts.numbers)
    (['>'], _, ['c']) => :secondary_attributes(parts.numbers)
    ([] | ['?'], [number, code], ['$', 'y']) => {
      state = try ModeState.all.get(code)
      :mode(Mode { number, is_private: parts.marker == "?", state })
    }
    ([], [8, height, width], ['t']) => :window_size(WindowSize { height, width })
    (['?'], [flags], ['u']) => :keyboard_flags(flags)
    else => none
  }
}

// `bytes` is a whole string, from its ESC to its terminator.
pub fn from_control_string(bytes: [u8]) -> Reply? {
  terminator_size = if bytes.last() == framing.bell { 1 } else { 2 }
  text = try bytes.slice(2, bytes.size - terminator_size)
  match bytes {
    [_, 'P', ..] => :dcs(text)
    [_, ']', ..] => {
      (code, rest) = text.cut(';')
      :osc(Osc { code: try code.parse_digits(10), text: try rest })
    }
    else => none
  }
}
