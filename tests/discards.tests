// What `discard_type_ahead` throws away, and what it keeps. cut_input.tests has what it cuts in
// two.

import /src/events { Event }
import /src/helpers {
  bind, ctrl, cursor_at, esc, flags_reply, is_paste_or_reply, key, letter, paste_end, paste_start,
  pasted,
}
import /src/replies { WindowSize }
import ./helpers/decoders { drain, new_decoder }
import ./helpers/editor { Read, in_time, play, sample_table }
import ./helpers/noise { Cuts, noise, numbered, rows_from }
import ./helpers/terminal { Sent, encode }

test "type-ahead of every kind is thrown away" {
  var decoder = new_decoder()
  decoder.push("y{esc}[A{esc}[<0;3;4M{esc}[121;1:3u{esc}[I", 0)
  decoder.discard_type_ahead()
  expect decoder.wait_ms(0) == -1
    and drain(edit decoder, 0) == []
    and drain(edit decoder, 1000) == []
  decoder.push("n", 1000)
  expect drain(edit decoder, 1000) == [letter('n')] and decoder.wait_ms(1000) == -1
}

test "the pastes and replies among type-ahead stay, in their order" {
  var decoder = new_decoder()
  decoder.push("ab{esc}[0nc{paste_start}yes{paste_end}d{esc}[8;24;80te", 0)
  expect decoder.next(0) == letter('a')
  decoder.discard_type_ahead()
  expect decoder.wait_ms(0) == 0
  window = Event.reply(:window_size(WindowSize { height: 24, width: 80 }))
  expect drain(edit decoder, 0) == [:reply(:device_status(0)), pasted("yes"), window]
  expect decoder.wait_ms(0) == -1
}

test "a discard drops an answer that the library doesn't know" {
  var decoder = new_decoder()
  decoder.push("{esc}[4;600;800t{esc}[8;24;80t", 0)
  decoder.discard_type_ahead()
  expect drain(edit decoder, 9999) == [:reply(:window_size(WindowSize { height: 24, width: 80 }))]
}

test "held typing is thrown away, and doesn't join what's typed next" {
  var decoder = new_decoder([bind("jj", :escape)])
  decoder.push("j", 0)
  expect decoder.wait_ms(10) == 40
  decoder.discard_type_ahead()
  expect decoder.wait_ms(10) == -1
  decoder.push("j", 20)
  expect drain(edit decoder, 69) == [] and drain(edit decoder, 70) == [letter('j')]
  expect drain(edit decoder, 9999) == []
}

test "a lone ESC is thrown away, in either mode" {
  var decoder = new_decoder(is_enhanced: each(false, true))
  decoder.push(each("{esc}", "{esc}]ab{esc}"), 0)
  decoder.discard_type_ahead()
  var alone = copy decoder
  expect alone.wait_ms(0) == -1 and drain(edit alone, 9999) == []

  // Any sooner, it would be the rest of Alt+n.
  later_ms = if decoder.is_enhanced() { 1 } else { 50 }
  decoder.push("n", later_ms)
  expect drain(edit decoder, later_ms) == [letter('n')] and decoder.wait_ms(later_ms) == -1
}

test "finishing doesn't bring back what was discarded" {
  var decoder = new_decoder()
  decoder.push("{esc}]ab", 0)
  decoder.discard_type_ahead()
  decoder.push("c", 0)
  decoder.finish()
  expect drain(edit decoder, 0) == [letter('c')]
}

test "the table outlasts a discard" {
  var decoder = new_decoder([bind("jj", :escape)])
  decoder.discard_type_ahead()
  expect decoder.wait_ms(0) == -1
  decoder.push("xj", 0)
  decoder.discard_type_ahead()
  decoder.push("jj", 1000)
  expect drain(edit decoder, 1000) == [key(:escape)] and drain(edit decoder, 9999) == []
}

test "a cursor answer that's due outlasts a discard" {
  var decoder = new_decoder()
  decoder.expect_cursor_position()
  decoder.push("x", 0)
  decoder.discard_type_ahead()
  decoder.discard_type_ahead()
  decoder.push("{esc}[1;5R{esc}[1;5R", 0)
  expect drain(edit decoder, 0) == [cursor_at(1, 5), ctrl(:function(3))]
}

test "enhanced mode outlasts a discard" {
  var decoder = new_decoder()
  decoder.push("{esc}[?1u{esc}[121u{esc}[121;1:2u", 0)
  decoder.discard_type_ahead()
  expect decoder.is_enhanced()
  decoder.push("{esc}j", 0)
  expect drain(edit decoder, 0) == [flags_reply(1), key(:escape), letter('j')]
}

test "a discard keeps a reply that was held as the start of a row" {
  var decoder = new_decoder([bind("{esc}[?1ujj", :escape)])
  decoder.push("{esc}[?1uj", 0)
  decoder.discard_type_ahead()
  expect drain(edit decoder, 0) == [flags_reply(1)] and decoder.is_enhanced()
  expect decoder.wait_ms(0) == -1
}

test "wherever a discard falls, just the pastes, the replies and what starts after it come out" (
  script: List<Sent>,
  place: u16,
  is_enhanced: Bool,
  reads: List<Read>,
) {
  input = script.flat_map(sent => encode(sent).0)
  cut = Int(place) % (input.size + 1)
  var decoder = new_decoder(sample_table, is_enhanced: is_enhanced)
  decoder.push(input[..cut], 0)
  decoder.discard_type_ahead()

  var events = List<Event>(), at = 0
  for sent in script {
    (bytes, event) = encode(sent)
    if at >= cut or is_paste_or_reply(event) { events.push(event) }
    at += bytes.size
  }

  expect play(input[cut..], in_time(reads), decoder) == events
}

test "after any input and with any table, a discard leaves what waiting and ignoring would" (
  picks: List<u8>,
  more: List<u8>,
  cuts: Cuts,
  is_enhanced: Bool,
) {
  input = noise(picks)
  var decoder = new_decoder(
    numbered(rows_from(concat([input.last_items(8), noise(more).first_items(4)]), cuts)),
    is_enhanced: is_enhanced,
  )
  events = play(input, [], decoder)
  decoder.push(input, 0)
  decoder.discard_type_ahead()
  expect decoder.wait_ms(0) <= 0
  expect play([], [], decoder) == events.filter(is_paste_or_reply)
}

test "whatever follows a discard, its keys are those of the later bytes alone" (
  picks: List<u8>,
  more: List<u8>,
  cuts: Cuts,
  reads: List<Read>,
) {
  lead = noise(picks).cut_bytes(paste_start).0
  input = concat([lead, noise(more).first_items(16)]).cut_bytes(paste_start).0
  later = input[min(lead.size, input.size)..]
  var decoder = new_decoder(numbered(rows_from(input.last_items(later.size + 4), cuts)))
  var fresh = copy decoder
  decoder.push(lead, 0)
  decoder.discard_type_ahead()
  _ = drain(edit decoder, 0)

  var events = play(later, [], decoder)
  expect play(later, in_time(reads), decoder) == events
  _ = play(later, reads, decoder)  // This checks the waits, when some of them expire.

  // The first of them may have finished a sequence, which may be a reply that switches the mode.
  events.retain(event => event is not :reply(_))
  for start in 0..=later.size {
    var begun = copy decoder
    begun.push(later[..start], 0)
    begun.finish()
    fresh.set_enhanced(begun.is_enhanced())
    if events == play(later[start..], [], fresh).filter(event => event is not :reply(_)) { return }
  }

  panic("an event came of the bytes before the discard")
}
