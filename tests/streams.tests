// Whole streams of drawn input, and how they're split among reads.

import /src/helpers { bind, esc, is_paste_or_reply, letter, paste_start }
import ./helpers/decoders { drain, escape_ms, new_decoder, sequence_ms }
import ./helpers/editor { Read, gaps_ms, in_time, play, play_busy }
import ./helpers/noise { Cut, Cuts, is_accepted, noise, numbered, rows_from }
import ./helpers/terminal { Sent, encode }

test "all that a terminal sends comes out in order, however it's split" (
  script: List<Sent>,
  reads: List<Read>,
) {
  input = script.flat_map(sent => encode(sent).0)
  expect play(input, in_time(reads)) == script.map(sent => encode(sent).1)
}

test "any input gives the same events whole, in pieces or a byte at a time" (
  picks: List<u8>,
  reads: List<Read>,
) {
  input = noise(picks)
  whole = play(input, [])
  expect play(input, in_time(reads)) == whole
  expect play(input, List.filled(input.size, Read { size: 1, gap_ms: escape_ms - 1 })) == whole
}

test "that's so with any table, and while answers are due" (
  picks: List<u8>,
  cuts: Cuts,
  is_answer_due: Bool,
  is_enhanced: Bool,
  reads: List<Read>,
) {
  input = concat([noise(picks), "{esc}[1;2R", noise(picks)])
  var decoder = new_decoder(numbered(rows_from(input, cuts)))
  if is_answer_due { decoder.expect_cursor_position() }
  decoder.set_enhanced(is_enhanced)
  whole = play(input, [], decoder)
  expect play(input, in_time(reads), decoder) == whole
  expect play(input, List.filled(input.size, Read { size: 1, gap_ms: 0 }), decoder) == whole
}

test "an unknown sequence and the next key are intact, after any input and with any table" (
  picks: List<u8>,
  body: List<u8>,
  cuts: Cuts,
  reads: List<Read>,
) {
  lead = noise(picks).cut_bytes(paste_start).0
  (bytes, event) = encode(:strange_sequence(body.first_items(4), 0))
  input = concat([lead, bytes, "x"])

  // A row that has all of the sequence in it would make it known, and so would one for the key.
  rows = rows_from(input.last_items(16), cuts).filter(row => not row.contains(bytes) and row != "x")
  decoder = new_decoder(numbered(rows))
  expect play(input, in_time(reads), decoder) == play(lead, [], decoder) + [event, letter('x')]
}

test "whatever is one key and begins with an ESC leaves nothing after a discard that cuts it" (
  picks: List<u8>,
  more: List<u8>,
  cuts: Cuts,
  is_enhanced: Bool,
  gap_ms: u16,
) {
  input = concat([esc, noise(picks).first_items(5), noise(more).first_items(4), "y"])
  for size in 2..=input.size {
    // The last row is the key itself, and the others may overlap it in any way.
    for all_cuts in [cuts, cuts + [Cut { start: 0, size: u8(size) }]] {
      var start = new_decoder(numbered(rows_from(input, all_cuts)), is_enhanced: is_enhanced)
      if play(input[..size], [], start) is not [:key(_)] or input.contains(paste_start) { continue }
      later = play(input[size..], [], start)
      events = play(input[..size], [], start) + later
      for cut in 1..size {
        var decoder = copy start
        decoder.push(input[..cut], 0)
        stall = [Read { size: 0, gap_ms: gap_ms % (2 * escape_ms) }]
        if decoder.wait_ms(stall[0].gap_ms) == 0 { continue }
        if play(input[cut..], stall, decoder) != events { continue }
        decoder.discard_type_ahead()

        // A row may have a whole reply in it. The discard keeps that, and it may switch the mode.
        if decoder.next(0) is some(:reply(_)) { continue }
        expect play(input[cut..], stall, decoder) == later
      }
    }
  }
}

test "so does one that's held behind part of a row, however its bytes stall" (
  picks: List<u8>,
  timing: List<u8>,
  is_enhanced: Bool,
) {
  before = concat([each(concat(["j"]), concat([[0xff]])), noise(picks).first_items(3)])
  sent = concat([esc, each("y", "Oy", "[3~", "€")])
  row = concat([before, sent[..each(2..=sent.size)], "x"])
  if not is_accepted(row) { return }
  var start = new_decoder([bind(row, :function(1))], is_enhanced: is_enhanced)
  earlier = play(before, [], start)
  start.push(before, 0)

  // Each byte of the key comes by itself, and an n comes with the last.
  input = concat([sent, "n"])
  reads = List.filled_by(sent.size, at => Read {
    size: 1,
    gap_ms: gaps_ms[Int(timing.get(at) else 0) % gaps_ms.size],
  })

  if play_busy(input, reads, start) != earlier + play(input, []) { return }

  for cut in 1..sent.size {
    var decoder = copy start, now = 0
    for at, read in reads {
      if at == cut { decoder.discard_type_ahead() }
      now += read.gap_ms
      decoder.push(input[at..at + 1], now)
    }

    decoder.push("n", now)
    expect drain(edit decoder, now + sequence_ms)
      == earlier.filter(event => is_paste_or_reply(event)) + [letter('n')]
  }
}
