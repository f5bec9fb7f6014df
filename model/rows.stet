// Says for the claims what a table means, as a plain list of rows. keymap.stet is proved to agree.

import /src/keymap { Binding }
import /src/keys { Key }
import ./grammar { first_item }
import ./pasting { has_start_marker, marker_begun }

pub spec data Row { bytes: [u8], key: Key }

// A row isn't just ESC, and doesn't end inside a sequence that starts after its first byte.
pub spec fn is_usable(row: [u8]) -> Bool {
  not row.is_empty()
    and row != [0x1b]
    and every at in 1..row.size { row[at] != 0x1b or not first_item(row[at..]).is_open }
}

pub spec fn is_refused(row: [u8]) -> Bool {
  not is_usable(row) or has_start_marker(row) or marker_begun(row) > 0
}

// The key of the first row that has exactly these bytes.
pub spec fn key_of(rows: [Row], bytes: [u8]) -> Key? {
  claim (result is not none) == any row in rows { row.bytes == bytes }

  last = rows.last() else return none
  key_of(rows[..rows.size - 1], bytes) else if last.bytes == bytes { last.key } else { none }
}

// The size of the longest row that `bytes` starts with, or 0 if there's none.
pub spec fn longest_row(rows: [Row], bytes: [u8]) -> Int {
  claim 0 <= result <= bytes.size
  claim result == 0 or key_of(rows, bytes[..result]) is not none
  claim every size in result + 1..=bytes.size { key_of(rows, bytes[..size]) is none }

  if bytes.is_empty() or key_of(rows, bytes) is not none { return bytes.size }
  longest_row(rows, bytes[..bytes.size - 1])
}

pub spec fn starts_row(rows: [Row], bytes: [u8]) -> Bool {
  any row in rows { bytes.is_prefix_of(row.bytes) }
}

pub spec fn starts_longer_row(rows: [Row], bytes: [u8]) -> Bool {
  any row in rows {
    bytes.size < row.bytes.size and bytes.is_prefix_of(row.bytes)
  }
}

// True if a row has all of `bytes` in it.
pub spec fn is_in_table(rows: [Row], bytes: [u8]) -> Bool {
  any row in rows {
    any at in 0..row.bytes.size { appears_at(row.bytes, bytes, at) }
  }
}

pub spec fn rows_of(bindings: [Binding]) -> [Row] {
  bindings.map(binding => Row { bytes: binding.bytes, key: binding.key })
}
