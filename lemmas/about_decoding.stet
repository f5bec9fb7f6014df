// Lemmas about what a run of input does to the decoder.

import /model/decoding { Decoding, adds_one_event, events_anew, is_plain_character }
import /model/event_lists { in_memory }
import /model/grammar {
  ends_in_half_terminator, ends_in_string_text, is_begun, is_key_release, is_sequence,
}
import /model/pasting { is_start_marker, marker_begun, open_paste, stays_in_paste }
import /model/reading { Reading, pending_of }
import /model/rows { key_of }
import /src/events { DetailedEvent, plain }
import /src/keymap { Keymap }
import /src/keys { Key }
import ./about_grammar { sequence_is_one_item }
import ./about_pastes { marker_opens_paste, markers_start_afresh, opens_no_paste }
import ./about_reading {
  begun_is_no_key, begun_stays_held, character_is_a_key, earlier_events_are_ignored,
  escape_after_text, last_stay_held, sequence_is_one_step, settling_early, string_stays_held,
}
import ./about_rows { row_stops_short }

// The code adds all the bytes of a read before it settles, which comes to the same thing.
pub proof fn settling_later(keymap: Keymap, state: Decoding, byte: u8) {
  require state.is_valid()
  claim state.settled(keymap).adding(keymap, byte).settled(keymap)
    == state.adding(keymap, byte).settled(keymap)

  reading = state.reading
  begun = marker_begun(state.input)
  if open_paste(state.input) is none and reading.held.size >= begun {
    if begun > 0 { last_stay_held(keymap, reading, begun) }

    settling_early(keymap, reading, [byte])
  }
}

pub proof fn after_in_two(keymap: Keymap, state: Decoding, first: [u8], second: [u8]) {
  decreases second.size
  claim state.after(keymap, first).after(keymap, second) == state.after(keymap, first + second)

  if not second.is_empty() {
    after_in_two(keymap, state, first, second[..second.size - 1])
  }
}

pub proof fn earlier_events_stay(
  keymap: Keymap,
  state: Decoding,
  events: [DetailedEvent],
  bytes: [u8],
) {
  decreases bytes.size
  claim state.with_earlier(events).after(keymap, bytes)
    == state.after(keymap, bytes).with_earlier(events)

  if bytes.last() is some(last) {
    earlier_events_stay(keymap, state, events, bytes[..bytes.size - 1])
    before = state.after(keymap, bytes[..bytes.size - 1])
    earlier_events_are_ignored(keymap, before.reading.without_last(5), events)
    prove before.with_earlier(events).adding(keymap, last)
      == before.adding(keymap, last).with_earlier(events)
    earlier_events_are_ignored(keymap, before.adding(keymap, last).reading, events)
  }
}

// An ESC outside a paste stays held, and changes nothing before it.
pub proof fn escape_is_held(keymap: Keymap, state: Decoding, bytes: [u8]) {
  require state.is_valid(), bytes.last() == 0x1b, open_paste(state.input + bytes) is none

  spec before = state.after(keymap, bytes[..bytes.size - 1]).reading
  spec after = state.after(keymap, bytes).reading
  claim after.held.last() == 0x1b and after.discarded < after.held.size
  claim after.without_last(1).flushed(keymap) == before.flushed(keymap)
  claim ends_in_half_terminator(after.held) == ends_in_string_text(before.held)

  begun_stays_held(keymap, before, [0x1b])
  escape_after_text(keymap, before)
}

// Bytes that are outside a paste may as well be held all at once.
pub proof fn after_typing(keymap: Keymap, state: Decoding, bytes: [u8]) {
  require state.is_valid(), not bytes.is_empty()
  require every size in 0..=bytes.size { open_paste(state.input + bytes[..size]) is none }
  decreases bytes.size
  claim state.after(keymap, bytes)
    == Decoding {
      ..state,
      input: state.input + bytes,
      reading: state.reading.holding(bytes),
    }.settled(keymap)

  earlier = bytes[..bytes.size - 1]
  if not earlier.is_empty() {
    after_typing(keymap, state, earlier)
    before = Decoding {
      ..state,
      input: state.input + earlier,
      reading: state.reading.holding(earlier),
    }

    settling_later(keymap, before, bytes[bytes.size - 1])
  }
}

pub proof fn after_sequence(keymap: Keymap, state: Decoding, bytes: [u8]) {
  require state.is_valid(), state.is_plain_sequence(keymap, bytes)

  spec after = state.after(keymap, bytes)
  claim adds_one_event(after.reading.events, state.reading.flushed(keymap).events, bytes)
  claim after.is_clear()

  opens_no_paste(state.input, bytes)
  sequence_is_one_item(bytes)
  after_typing(keymap, state, bytes)
  sequence_is_one_step(keymap, state.reading, bytes)
  if is_key_release(in_memory(bytes)) { row_stops_short(keymap.rows, [], bytes) }
}

pub proof fn after_part_of_sequence(keymap: Keymap, state: Decoding, bytes: [u8], size: Int) {
  require state.is_valid(), open_paste(state.input) is none, is_sequence(bytes)
  require 2 < size < bytes.size,
    size > 3 or bytes[2] != 0x1b,
    key_of(keymap.rows, bytes[..size]) is none
  claim pending_of(keymap, state.after(keymap, bytes[..size]).reading.held)
    == if bytes[size - 1] == 0x1b { :half_terminator } else { :unfinished }

  opens_no_paste(state.input, bytes[..size])
  after_typing(keymap, state, bytes[..size])
  if bytes[size - 1] == 0x1b {
    string_stays_held(keymap, state.reading, bytes[..size - 1])
  } else {
    begun_is_no_key(keymap, state.reading, bytes[..size])
  }
}

pub proof fn after_character(keymap: Keymap, state: Decoding, byte: u8) {
  require state.is_clear(), is_plain_character(keymap, byte)

  spec after = state.after(keymap, [byte])
  claim after.reading.events
    == state.reading.events + [plain(:key(Key { code: :character(Char(byte)) }))]
  claim after.is_clear()

  character_is_a_key(keymap, state.reading.context, byte)
  prove state.reading.holding([byte]).held == [byte]
}

// Once nothing is left over, what came before makes no difference.
pub proof fn clear_is_like_new(keymap: Keymap, state: Decoding, bytes: [u8]) {
  require state.is_clear()
  claim state.after(keymap, bytes).reading.events
    == state.reading.events + events_anew(keymap, state.reading.context, bytes)

  anew = Decoding { input: [], reported: [], reading: Reading { ..state.reading, events: [] } }
  earlier_input_is_ignored(keymap, state, bytes)
  earlier_events_stay(keymap, anew, state.reading.events, bytes)
}

proof fn earlier_input_is_ignored(keymap: Keymap, state: Decoding, bytes: [u8]) {
  require state.is_clear()
  decreases bytes.size
  claim Decoding { ..state.after(keymap, bytes), input: bytes }
    == Decoding { ..state, input: [] }.after(keymap, bytes)

  if not bytes.is_empty() {
    earlier = bytes[..bytes.size - 1]
    earlier_input_is_ignored(keymap, state, earlier)
    markers_start_afresh(state.input, earlier)
    markers_start_afresh(state.input, bytes)
  }
}

// A start marker releases what was held, and adds no event of its own.
pub proof fn after_start_marker(keymap: Keymap, state: Decoding, marker: [u8]) {
  require state.is_valid(), open_paste(state.input) is none, is_start_marker(marker)
  claim state.after(keymap, marker).reading == state.reading.flushed(keymap)
  claim state.after(keymap, marker).reported.is_empty()

  marker_opens_paste(state.input, marker)
  after_typing(keymap, state, marker[..5])
  prove is_begun(marker[..5])
  begun_stays_held(keymap, state.reading, marker[..5])
  prove state.after(keymap, marker[..5]).reading
    == state.reading.holding(marker[..5]).settled(keymap)
  prove state.input + marker[..5] + [marker[5]] == state.input + marker
}

pub proof fn after_pasting(keymap: Keymap, state: Decoding, bytes: [u8]) {
  require state.reading.held.is_empty(), stays_in_paste(state.input, bytes)
  decreases bytes.size
  claim state.after(keymap, bytes) == Decoding { ..state, input: state.input + bytes }

  if bytes.last() is some(last) {
    earlier = bytes[..bytes.size - 1]
    after_pasting(keymap, state, earlier)
    prove state.input + earlier + [last] == state.input + bytes[..bytes.size]
  }
}

pub proof fn after_paste_ends(keymap: Keymap, state: Decoding, bytes: [u8], end: Int) {
  require state.is_valid(), state.reading.held.is_empty(), 0 <= end < bytes.size
  claim if state.paste_and_rest(keymap, bytes, end) is some(events) {
    state.after(keymap, bytes).reading.events == state.reading.events + events
  }

  if state.paste_and_rest(keymap, bytes, end) is not none {
    after_pasting(keymap, state, bytes[..end])
    prove bytes[..end + 1][..end] == bytes[..end]
    prove state.after(keymap, bytes[..end + 1]).is_clear()
    clear_is_like_new(keymap, state.after(keymap, bytes[..end + 1]), bytes[end + 1..])
    after_in_two(keymap, state, bytes[..end + 1], bytes[end + 1..])
  }
}

pub proof fn after_paste_opens(keymap: Keymap, state: Decoding, bytes: [u8], at: Int) {
  require state.is_valid(), 0 <= at <= bytes.size
  require stays_in_paste(state.input + bytes[..at], bytes[at..])
  claim state.after(keymap, bytes).reading == state.after(keymap, bytes[..at]).reading

  after_pasting(keymap, state.after(keymap, bytes[..at]), bytes[at..])
  after_in_two(keymap, state, bytes[..at], bytes[at..])
}
