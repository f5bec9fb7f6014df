// Whole streams of drawn input, and how they're split among reads.

import /src/helpers { esc, letter, paste_start }
import ./helpers/decoders { escape_ms, new_decoder }
import ./helpers/editor { Read, in_time, play }
import ./helpers/noise { Cuts, noise, numbered, rows_from }
import ./helpers/terminal { Sent, encode }

test "all that a terminal sends comes out in order, however it's split" (
  script: List<Sent>,
  reads: List<Read>,
) {
  input = script.flat_map(sent => encode(sent).0)
  expect play(input, in_time(reads)) == script.map(sent => encode(sent).1)
}

test "any input gives the same events whole, in pieces or a byte at a time" (
  picks: List<u8>,
  reads: List<Read>,
) {
  input = noise(picks)
  whole = play(input, [])
  expect play(input, in_time(reads)) == whole
  expect play(input, List.filled(input.size, Read { size: 1, gap_ms: escape_ms - 1 })) == whole
}

test "splitting changes no event with any table, or while answers are due" (
  picks: List<u8>,
  cuts: Cuts,
  is_answer_due: Bool,
  is_enhanced: Bool,
  reads: List<Read>,
) {
  input = concat([noise(picks), "{esc}[1;2R", noise(picks)])
  var decoder = new_decoder(numbered(rows_from(input, cuts)))
  if is_answer_due { decoder.expect_cursor_position() }
  decoder.set_enhanced(is_enhanced)
  whole = play(input, [], decoder)
  expect play(input, in_time(reads), decoder) == whole
  expect play(input, List.filled(input.size, Read { size: 1, gap_ms: 0 }), decoder) == whole
}

test "an unknown sequence and the next key are intact, after any input and with any table" (
  picks: List<u8>,
  body: List<u8>,
  cuts: Cuts,
  reads: List<Read>,
) {
  lead = noise(picks).cut_bytes(paste_start).0
  (bytes, event) = encode(:strange_sequence(body.first_items(4), 0))
  input = concat([lead, bytes, "x"])

  // A row that has all of the sequence in it would make it known, and so would one for the key.
  rows = rows_from(input.last_items(16), cuts).filter(row => not row.contains(bytes) and row != "x")
  decoder = new_decoder(numbered(rows))
  expect play(input, in_time(reads), decoder) == play(lead, [], decoder) + [event, letter('x')]
}
