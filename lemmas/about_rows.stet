// Lemmas about which row of a table matches.

import /model/grammar { is_begun }
import /model/rows { Row, is_in_table, is_usable, longest_row, starts_longer_row }

// Input that starts no longer row matches the same one, whatever comes after it.
pub proof fn longest_row_stays(rows: [Row], bytes: [u8], more: [u8]) {
  require not starts_longer_row(rows, bytes)
  claim not starts_longer_row(rows, bytes + more)
  claim longest_row(rows, bytes + more) == longest_row(rows, bytes)
}

// No row ends inside a sequence that starts after the row does.
pub proof fn row_ends_before(rows: [Row], bytes: [u8], next: [u8]) {
  require every row in rows { is_usable(row.bytes) }
  require not bytes.is_empty(), is_begun(next)
  claim longest_row(rows, bytes + next) == longest_row(rows, bytes)

  // Any beginning of `next` is open too, so a row that ended there would have been refused.
  longest_row_within(rows, bytes + next, bytes.size)
}

// No row reaches to the end of bytes that aren't in the table.
pub proof fn row_stops_short(rows: [Row], before: [u8], bytes: [u8]) {
  require not bytes.is_empty(), not is_in_table(rows, bytes)
  claim not starts_longer_row(rows, before + bytes)
  claim longest_row(rows, before + bytes) == longest_row(rows, before + bytes[..bytes.size - 1])

  prove every row in rows {
    if (before + bytes).is_prefix_of(row.bytes) { appears_at(row.bytes, bytes, before.size) }
  }
}

pub proof fn longest_row_within(rows: [Row], bytes: [u8], size: Int) {
  require longest_row(rows, bytes) <= size <= bytes.size
  decreases bytes.size
  claim longest_row(rows, bytes[..size]) == longest_row(rows, bytes)

  if size < bytes.size { longest_row_within(rows, bytes[..bytes.size - 1], size) }
}
