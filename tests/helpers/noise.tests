// Turns drawn bytes into input that is full of parts of sequences, and into rows that match it.

import /keystroke { Decoder }
import /src/helpers { bind, esc, paste_end, paste_start }
import /src/keymap { Binding }
import ./decoders { usual_waits }

// Random bytes would seldom make a sequence, so input is built from parts of them.
const scraps: List<Text> = [
  esc,
  esc,
  "[",
  "\u{1b}[",
  "\u{1b}[",
  "\u{1b}O",
  "\u{1b}]",
  "\u{1b}P",
  "\u{1b}\\",
  "\u{7}",
  "\u{3}",
  "\r",
  "1",
  "2",
  "0",
  ";",
  "<",
  "?",
  "$",
  "~",
  "A",
  "M",
  "R",
  "é",
  "200~",
  "201~",
  paste_start,
  paste_end,
  ":",
  "u",
  "\u{1b}[?1u",
  "\u{1b}[?0u",
]

pub fn noise(picks: [u8]) -> List<u8> {
  var bytes = List<u8>()
  for pick in picks {
    if pick < 0xe0 { bytes.extend(scraps[Int(pick) % scraps.size]) } else { bytes.push(pick) }
  }

  bytes
}

// A row that's cut from the input, since a random one would seldom match.
pub data Cut { start: u8, size: u8 }
pub type Cuts = List<Cut> where it.size <= 8

// Leaves out the rows that the decoder refuses. Most start at an ESC, as a terminal's do.
pub fn rows_from(input: [u8], cuts: [Cut]) -> List<List<u8>> {
  var rows = List<List<u8>>()
  for cut in cuts {
    from = input[Int(cut.start) % (input.size + 1)..]
    row = from[if cut.start % 4 == 3 { 0 } else { from.find_or_end(0x1b) }..].first_items(
      cut.size % 9
    )
    if is_accepted(row) { rows.push(row) }
  }

  rows
}

pub fn is_accepted(row: [u8]) -> Bool {
  _ = Decoder.new([bind(row, :home)], usual_waits) catch _ { return false }
  true
}

// The first row is F1, the second is F2, and so on.
pub fn numbered(rows: [List<u8>]) -> List<Binding> {
  List.filled_by(rows.size, index => bind(rows[index], :function(u8(index + 1))))
}
