// Says for the claims what the decoder does with its input. It goes one byte at a time, so it
// can't depend on how the bytes were split among reads. keystroke.stet is proved to agree.

import /lemmas/about_grammar { sequence_is_one_item }
import /lemmas/about_pastes {
  marker_opens_paste, markers_start_afresh, part_opens_no_paste, sequence_opens_no_paste,
}
import /lemmas/about_reading {
  begun_is_no_key, begun_stays_held, character_is_a_key, earlier_events_are_ignored,
  escape_after_text, last_stay_held, sequence_is_one_step, settling_early, string_stays_held,
}
import /lemmas/about_rows { row_stops_short }
import /src/events { DetailedEvent, plain }
import /src/keymap { Keymap }
import /src/keys { Key }
import /src/reader { Pause }
import ./event_lists { in_memory, pastes_and_replies }
import ./grammar {
  ends_in_half_terminator, ends_in_string_text, is_begun, is_key_release, is_sequence,
}
import ./interpreting { Context }
import ./pasting {
  ended_paste, is_start_marker, marker_begun, open_paste, stays_in_paste, unreported,
}
import ./reading { Reading, pending_of }
import ./rows { is_in_table, key_of, starts_row }

pub spec data Decoding {
  // Every byte since the decoder was made.
  input: [u8],
  // The start of the open paste, which `finish` has reported.
  reported: [u8],
  reading: Reading,
}

pub spec fn Decoding.after(self, keymap: Keymap, bytes: [u8]) -> Decoding {
  claim result.input == @input + bytes
  claim if @is_valid() { result.is_valid() }
  claim @reading.events.is_prefix_of(result.reading.events)

  last = bytes.last() else return self
  @after(keymap, bytes[..bytes.size - 1]).adding(keymap, last).settled(keymap)
}

// A pasted byte is never held, so it can only come out in a paste.
pub spec fn Decoding.adding(self, keymap: Keymap, byte: u8) -> Decoding {
  input = @input + [byte]
  reading = if ended_paste(@input, byte) is some(text) {
    Reading { ..@reading, events: @reading.events + [@last_of_paste(text)] }
  } else if open_paste(@input) is not none {
    @reading
  } else if open_paste(input) is not none {
    @reading.without_last(5).flushed(keymap)
  } else {
    @reading.holding([byte])
  }

  Decoding { input, reported: if open_paste(input) is none { [] } else { @reported }, reading }
}

// The event that an end marker gives, if the whole paste is `text`.
pub spec fn Decoding.last_of_paste(self, text: [u8]) -> DetailedEvent {
  plain(:paste(in_memory(unreported(text, @reported))))
}

// Reports what's complete, unless it may be the rest of a start marker that stalled.
pub spec fn Decoding.settled(self, keymap: Keymap) -> Decoding {
  if @reading.held.size < marker_begun(@input) { return self }
  Decoding { ..self, reading: @reading.settled(keymap) }
}

pub spec fn Decoding.flushed(self, keymap: Keymap) -> Decoding {
  Decoding { ..self, reading: @reading.flushed(keymap) }
}

pub spec fn Decoding.pausing(self, pause: Pause) -> Decoding {
  Decoding { ..self, reading: @reading.pausing(pause) }
}

pub spec fn Decoding.without_type_ahead(self, keymap: Keymap) -> Decoding {
  cut = @reading.cut_off(keymap)
  Decoding { ..self, reading: Reading { ..cut, events: pastes_and_replies(cut.events) } }
}

pub spec fn Decoding.with_earlier(self, events: [DetailedEvent]) -> Decoding {
  Decoding { ..self, reading: @reading.with_earlier(events) }
}

pub spec fn Decoding.in_context(self, context: Context) -> Decoding {
  Decoding { ..self, reading: Reading { ..@reading, context } }
}

// What's held is the end of the input, and isn't part of a paste.
pub spec fn Decoding.is_valid(self) -> Bool {
  held = @reading.held
  @reading.is_valid()
    and held.size <= @input.size
    and held == @input[@input.size - held.size..]
    and (held.is_empty() or open_paste(@input) is none)
    and (@reported.is_empty() or open_paste(@input) is not none)
}

// Nothing is left over that could join the next byte.
pub spec fn Decoding.is_clear(self) -> Bool {
  @reading.held.is_empty()
    and @reading.is_valid()
    and open_paste(@input) is none
    and marker_begun(@input) == 0
    and @reported.is_empty()
}

// The code adds all the bytes of a read before it settles, which comes to the same thing.
pub proof fn settling_later(keymap: Keymap, state: Decoding, byte: u8) {
  require state.is_valid()
  claim state.settled(keymap).adding(keymap, byte).settled(keymap)
    == state.adding(keymap, byte).settled(keymap)

  reading = state.reading
  begun = marker_begun(state.input)
  if open_paste(state.input) is none and reading.held.size >= begun {
    if begun > 0 { last_stay_held(keymap, reading, begun) }

    settling_early(keymap, reading, [byte])
  }
}

pub proof fn after_in_two(keymap: Keymap, state: Decoding, first: [u8], second: [u8]) {
  decreases second.size
  claim state.after(keymap, first).after(keymap, second) == state.after(keymap, first + second)

  if not second.is_empty() {
    after_in_two(keymap, state, first, second[..second.size - 1])
  }
}

pub proof fn earlier_events_stay(
  keymap: Keymap,
  state: Decoding,
  events: [DetailedEvent],
  bytes: [u8],
) {
  decreases bytes.size
  claim state.with_earlier(events).after(keymap, bytes)
    == state.after(keymap, bytes).with_earlier(events)

  if bytes.last() is some(last) {
    earlier_events_stay(keymap, state, events, bytes[..bytes.size - 1])
    before = state.after(keymap, bytes[..bytes.size - 1])
    earlier_events_are_ignored(keymap, before.reading.without_last(5), events)
    prove before.with_earlier(events).adding(keymap, last)
      == before.adding(keymap, last).with_earlier(events)
    earlier_events_are_ignored(keymap, before.adding(keymap, last).reading, events)
  }
}

// An ESC outside a paste stays held, and changes nothing before it.
pub proof fn escape_is_held(keymap: Keymap, state: Decoding, bytes: [u8]) {
  require state.is_valid(), bytes.last() == 0x1b, open_paste(state.input + bytes) is none

  spec before = state.after(keymap, bytes[..bytes.size - 1]).reading
  spec after = state.after(keymap, bytes).reading
  claim after.held.last() == 0x1b and after.discarded < after.held.size
  claim after.without_last(1).flushed(keymap) == before.flushed(keymap)
  claim ends_in_half_terminator(after.held) == ends_in_string_text(before.held)

  begun_stays_held(keymap, before, [0x1b])
  escape_after_text(keymap, before)
}

// Bytes that are outside a paste may as well be held all at once.
pub proof fn after_typing(keymap: Keymap, state: Decoding, bytes: [u8]) {
  require state.is_valid(), not bytes.is_empty()
  require every size in 0..=bytes.size { open_paste(state.input + bytes[..size]) is none }
  decreases bytes.size
  claim state.after(keymap, bytes)
    == Decoding {
      ..state,
      input: state.input + bytes,
      reading: state.reading.holding(bytes),
    }.settled(keymap)

  earlier = bytes[..bytes.size - 1]
  if not earlier.is_empty() {
    after_typing(keymap, state, earlier)
    before = Decoding {
      ..state,
      input: state.input + earlier,
      reading: state.reading.holding(earlier),
    }

    settling_later(keymap, before, bytes[bytes.size - 1])
  }
}

// True if `bytes` is one sequence that comes outside a paste, doesn't start one, and is in no row.
pub spec fn Decoding.is_plain_sequence(self, keymap: Keymap, bytes: [u8]) -> Bool {
  open_paste(@input) is none
    and is_sequence(bytes)
    and not is_start_marker(bytes)
    and not is_in_table(keymap.rows, bytes)
}

// True if `events` is `before` and then one event, which has all of `bytes` if it's unknown, and
// is no key if they're a release.
pub spec fn adds_one_event(events: [DetailedEvent], before: [DetailedEvent], bytes: [u8]) -> Bool {
  events.size == before.size + 1
    and before.is_prefix_of(events)
    and match events[before.size].event {
      :unknown(reported) => reported == in_memory(bytes)
      :paste(_) => false
      :key(_) => not is_key_release(in_memory(bytes))
      :key_release(_) | :mouse(_) | :reply(_) => true
    }
}

pub proof fn after_sequence(keymap: Keymap, state: Decoding, bytes: [u8]) {
  require state.is_valid(), state.is_plain_sequence(keymap, bytes)

  spec after = state.after(keymap, bytes)
  claim adds_one_event(after.reading.events, state.reading.flushed(keymap).events, bytes)
  claim after.is_clear()

  sequence_opens_no_paste(state.input, bytes)
  sequence_is_one_item(bytes)
  after_typing(keymap, state, bytes)
  sequence_is_one_step(keymap, state.reading, bytes)
  if is_key_release(in_memory(bytes)) { row_stops_short(keymap.rows, [], bytes) }
}

pub proof fn after_part_of_sequence(keymap: Keymap, state: Decoding, bytes: [u8], size: Int) {
  require state.is_valid(), open_paste(state.input) is none, is_sequence(bytes)
  require 2 < size < bytes.size,
    size > 3 or bytes[2] != 0x1b,
    key_of(keymap.rows, bytes[..size]) is none
  claim pending_of(keymap, state.after(keymap, bytes[..size]).reading.held)
    == if bytes[size - 1] == 0x1b { :half_terminator } else { :unfinished }

  part_opens_no_paste(state.input, bytes, size)
  after_typing(keymap, state, bytes[..size])
  if bytes[size - 1] == 0x1b {
    string_stays_held(keymap, state.reading, bytes[..size - 1])
  } else {
    begun_is_no_key(keymap, state.reading, bytes[..size])
  }
}

// True if `byte` is a printable ASCII character that starts no row.
pub spec fn is_plain_character(keymap: Keymap, byte: u8) -> Bool {
  0x20 <= byte <= 0x7e and not starts_row(keymap.rows, [byte])
}

pub proof fn after_character(keymap: Keymap, state: Decoding, byte: u8) {
  require state.is_clear(), is_plain_character(keymap, byte)

  spec after = state.after(keymap, [byte])
  claim after.reading.events
    == state.reading.events + [plain(:key(Key { code: :character(Char(byte)) }))]
  claim after.is_clear()

  character_is_a_key(keymap, state.reading.context, byte)
  prove state.reading.holding([byte]).held == [byte]
}

// The events that a new decoder gives for `bytes`, in that mode and with that many answers due.
pub spec fn events_anew(keymap: Keymap, context: Context, bytes: [u8]) -> [DetailedEvent] {
  Decoding { input: [], reported: [], reading: Reading { events: [], held: [], context } }.after(
    keymap, bytes,
  ).reading.events
}

// Once nothing is left over, what came before makes no difference.
pub proof fn clear_is_like_new(keymap: Keymap, state: Decoding, bytes: [u8]) {
  require state.is_clear()
  claim state.after(keymap, bytes).reading.events
    == state.reading.events + events_anew(keymap, state.reading.context, bytes)

  anew = Decoding { input: [], reported: [], reading: Reading { ..state.reading, events: [] } }
  earlier_input_is_ignored(keymap, state, bytes)
  earlier_events_stay(keymap, anew, state.reading.events, bytes)
}

proof fn earlier_input_is_ignored(keymap: Keymap, state: Decoding, bytes: [u8]) {
  require state.is_clear()
  decreases bytes.size
  claim Decoding { ..state.after(keymap, bytes), input: bytes }
    == Decoding { ..state, input: [] }.after(keymap, bytes)

  if not bytes.is_empty() {
    earlier = bytes[..bytes.size - 1]
    earlier_input_is_ignored(keymap, state, earlier)
    markers_start_afresh(state.input, earlier)
    markers_start_afresh(state.input, bytes)
  }
}

// A start marker releases what was held, and adds no event of its own.
pub proof fn after_start_marker(keymap: Keymap, state: Decoding, marker: [u8]) {
  require state.is_valid(), open_paste(state.input) is none, is_start_marker(marker)
  claim state.after(keymap, marker).reading == state.reading.flushed(keymap)

  marker_opens_paste(state.input, marker)
  after_typing(keymap, state, marker[..5])
  prove is_begun(marker[..5])
  begun_stays_held(keymap, state.reading, marker[..5])
  prove state.after(keymap, marker[..5]).reading
    == state.reading.holding(marker[..5]).settled(keymap)
  prove state.input + marker[..5] + [marker[5]] == state.input + marker
}

pub proof fn after_pasting(keymap: Keymap, state: Decoding, bytes: [u8]) {
  require state.reading.held.is_empty(), stays_in_paste(state.input, bytes)
  decreases bytes.size
  claim state.after(keymap, bytes) == Decoding { ..state, input: state.input + bytes }

  if bytes.last() is some(last) {
    earlier = bytes[..bytes.size - 1]
    after_pasting(keymap, state, earlier)
    prove state.input + earlier + [last] == state.input + bytes[..bytes.size]
  }
}

// The events from the rest of a paste, whose last byte is at `end`, and from the bytes after it.
pub spec fn Decoding.paste_and_rest(
  self,
  keymap: Keymap,
  bytes: [u8],
  end: Int,
) -> [DetailedEvent]? {
  require 0 <= end < bytes.size

  if not stays_in_paste(@input, bytes[..end]) { return none }
  text = try ended_paste(@input + bytes[..end], bytes[end])
  [@last_of_paste(text)] + events_anew(keymap, @reading.context, bytes[end + 1..])
}

pub proof fn after_paste_ends(keymap: Keymap, state: Decoding, bytes: [u8], end: Int) {
  require state.is_valid(), state.reading.held.is_empty(), 0 <= end < bytes.size
  claim if state.paste_and_rest(keymap, bytes, end) is some(events) {
    state.after(keymap, bytes).reading.events == state.reading.events + events
  }

  if state.paste_and_rest(keymap, bytes, end) is not none {
    after_pasting(keymap, state, bytes[..end])
    prove bytes[..end + 1][..end] == bytes[..end]
    prove state.after(keymap, bytes[..end + 1]).is_clear()
    clear_is_like_new(keymap, state.after(keymap, bytes[..end + 1]), bytes[end + 1..])
    after_in_two(keymap, state, bytes[..end + 1], bytes[end + 1..])
  }
}

pub proof fn after_paste_opens(keymap: Keymap, state: Decoding, bytes: [u8], at: Int) {
  require state.is_valid(), 0 <= at <= bytes.size
  require stays_in_paste(state.input + bytes[..at], bytes[at..])
  claim state.after(keymap, bytes).reading == state.after(keymap, bytes[..at]).reading

  after_pasting(keymap, state.after(keymap, bytes[..at]), bytes[at..])
  after_in_two(keymap, state, bytes[..at], bytes[at..])
}
