// Lemmas about a discard, and what comes of the bytes that follow it.

import /model/decoding { Decoding }
import /model/discarding { is_blank, is_escaped_key, restarts }
import /model/event_lists { has_no_typing, pastes_and_replies }
import /model/grammar { is_begun }
import /model/interpreting { first_step, lost_size }
import /model/pasting { marker_begun, open_paste }
import /model/reading { Reading, awaits_rest }
import /src/keymap { Keymap }
import ./about_decoding { after_in_two, after_typing, settling_later }
import ./about_grammar { sequence_is_one_item }
import ./about_pastes { opens_no_paste }
import ./about_reading { early_step, last_stay_held, sequence_is_one_step, step_before }
import ./about_rows { row_stops_short }

proof fn settling_first(keymap: Keymap, reading: Reading) {
  decreases reading.held.size
  claim reading.settled(keymap).flushed(keymap) == reading.flushed(keymap)

  if reading.can_step(keymap) { settling_first(keymap, reading.stepped(keymap)) }
}

// Reads each item that starts with a discarded byte.
spec fn without_discarded(keymap: Keymap, reading: Reading) -> Reading {
  require reading.is_valid()
  decreases reading.held.size
  claim result.is_valid() and result.discarded == 0 and result.pauses.size <= reading.pauses.size
  claim result.held.size <= reading.held.size - reading.discarded
  claim result.held == reading.held[reading.held.size - result.held.size..]
  claim result.flushed(keymap) == reading.flushed(keymap)

  if reading.discarded == 0 { reading } else { without_discarded(keymap, reading.stepped(keymap)) }
}

// None of those is typing.
proof fn discarded_is_no_typing(keymap: Keymap, reading: Reading) {
  require reading.is_valid(), has_no_typing(reading.events), reading.pauses.is_empty()
  decreases reading.held.size
  claim has_no_typing(without_discarded(keymap, reading).events)

  spec settled = reading.settled(keymap)
  claim if settled.discarded > 0 {
    has_no_typing(settled.events) and settled.pauses.is_empty()
  } else {
    settled == without_discarded(keymap, reading).settled(keymap)
  }

  if reading.discarded > 0 { discarded_is_no_typing(keymap, reading.stepped(keymap)) }
}

// Nor does one reach into a start marker that came after the discard.
proof fn discarded_ends_before(keymap: Keymap, reading: Reading) {
  require reading.is_valid(), reading.ends_in_begun(5), reading.discarded <= reading.held.size - 5
  decreases reading.held.size
  claim without_discarded(keymap, reading).without_last(5).flushed(keymap)
    == reading.without_last(5).flushed(keymap)

  if reading.discarded > 0 {
    step_before(keymap, reading, 5)
    discarded_ends_before(keymap, reading.stepped(keymap))
  }
}

// A blank decoder that has caught up after `size` bytes gives the same from then on.
proof fn caught_up(
  keymap: Keymap,
  state: Decoding,
  bytes: [u8],
  blank: Decoding,
  at: Int,
  size: Int,
) {
  require is_blank(blank), 0 <= at <= size <= bytes.size, blank.input.size == state.input.size + at
  require blank.after(keymap, bytes[at..size]) == state.after(keymap, bytes[..size])
  claim restarts(keymap, state, bytes)

  after_in_two(keymap, state, bytes[..size], bytes[size..])
  after_in_two(keymap, blank, bytes[at..size], bytes[size..])
}

// True if `later` has had `bytes` since `state`, with no paste, and has reported no typing. It
// holds no bytes from before those, unless they're discarded.
spec fn is_waiting(state: Decoding, bytes: [u8], later: Decoding) -> Bool {
  later.is_valid()
    and later.input == state.input + bytes
    and has_no_typing(later.reading.events)
    and later.reading.pauses.is_empty()
    and later.reading.held.size - later.reading.discarded <= bytes.size
    and open_paste(later.input) is none
    and every size in 0..=bytes.size { open_paste(state.input + bytes[..size]) is none }
}

spec fn freed(keymap: Keymap, state: Decoding) -> Decoding {
  require state.is_valid()
  claim result.is_valid()

  Decoding { ..state, reading: without_discarded(keymap, state.reading) }
}

// The decoder as if the bytes that it holds were still to come.
spec fn rewound(state: Decoding) -> Decoding {
  require state.is_valid()

  input = state.input[..state.input.size - state.reading.held.size]
  Decoding { ..state, input, reading: Reading { ..state.reading, held: [] } }
}

proof fn replaying(keymap: Keymap, state: Decoding, bytes: [u8], later: Decoding) {
  require is_waiting(state, bytes, later)

  spec kept = freed(keymap, later)
  spec at = bytes.size - kept.reading.held.size
  claim is_blank(rewound(kept))
  claim rewound(kept).after(keymap, bytes[at..]) == kept.settled(keymap)

  discarded_is_no_typing(keymap, later.reading)
  blank = rewound(kept)
  if at < bytes.size { typing_from(keymap, state.input, blank, bytes, at) }
}

// The bytes from `at` on may as well be held all at once.
proof fn typing_from(keymap: Keymap, input: [u8], state: Decoding, bytes: [u8], at: Int) {
  require state.is_valid(), 0 <= at < bytes.size, state.input == input + bytes[..at]
  require every size in 0..=bytes.size { open_paste(input + bytes[..size]) is none }
  claim state.after(keymap, bytes[at..])
    == Decoding {
      ..state,
      input: input + bytes,
      reading: state.reading.holding(bytes[at..]),
    }.settled(keymap)

  after_typing(keymap, state, bytes[at..])
}

proof fn marker_is_begun(state: Decoding) {
  require state.is_valid(), 0 < marker_begun(state.input) <= state.reading.held.size
  claim state.reading.ends_in_begun(marker_begun(state.input))
}

// The next byte leaves the decoder waiting or blank, or else as if the discarded items were gone.
proof fn after_waiting(keymap: Keymap, state: Decoding, bytes: [u8], later: Decoding, byte: u8) {
  require is_waiting(state, bytes, later)

  spec added = later.adding(keymap, byte)
  spec next = added.settled(keymap)
  claim if open_paste(added.input) is none {
    is_waiting(state, bytes + [byte], added)
      and (is_waiting(state, bytes + [byte], next) or next == freed(keymap, added).settled(keymap))
  } else {
    is_blank(next)
      or next == freed(keymap, later).settled(keymap).adding(keymap, byte).settled(keymap)
  }

  if open_paste(added.input) is none {
    prove is_waiting(state, bytes + [byte], added)
    discarded_is_no_typing(keymap, added.reading)
    if 0 < marker_begun(added.input) <= added.reading.held.size {
      marker_is_begun(added)
      last_stay_held(keymap, added.reading, marker_begun(added.input))
    }
  } else if later.reading.discarded <= later.reading.held.size - 5 {
    discarded_ends_before(keymap, later.reading)
    settling_later(keymap, freed(keymap, later), byte)
  } else {
    discarded_is_no_typing(keymap, later.reading.without_last(5))
  }
}

proof fn restart_comes(keymap: Keymap, state: Decoding, bytes: [u8], size: Int) {
  require 0 <= size <= bytes.size,
    is_waiting(state, bytes[..size], state.after(keymap, bytes[..size]))
  decreases bytes.size - size
  claim restarts(keymap, state, bytes)

  later = state.after(keymap, bytes[..size])
  blank = rewound(freed(keymap, later))
  at = size - freed(keymap, later).reading.held.size
  replaying(keymap, state, bytes[..size], later)
  if size == bytes.size {
    settling_first(keymap, freed(keymap, later).reading)
  } else {
    longer = bytes[..size + 1]
    added = later.adding(keymap, bytes[size])
    next = state.after(keymap, longer)
    after_waiting(keymap, state, bytes[..size], later, bytes[size])
    if is_waiting(state, longer, next) {
      restart_comes(keymap, state, bytes, size + 1)
    } else if is_blank(next) {
      caught_up(keymap, state, bytes, next, size + 1, size + 1)
    } else if open_paste(added.input) is none {
      replaying(keymap, state, longer, added)
      from = size + 1 - freed(keymap, added).reading.held.size
      caught_up(keymap, state, bytes, rewound(freed(keymap, added)), from, size + 1)
    } else {
      caught_up(keymap, state, bytes, blank, at, size + 1)
    }
  }
}

pub proof fn after_discard(keymap: Keymap, state: Decoding, bytes: [u8]) {
  require state.is_valid(), has_no_typing(state.reading.events)
  require state.reading.discarded == state.reading.held.size
  claim restarts(keymap, state, bytes)

  if not is_blank(state) { restart_comes(keymap, state, bytes, 0) }
}

// The decoder that holds `bytes`, and has discarded `cut` of them.
spec fn partway(state: Decoding, bytes: [u8], cut: Int) -> Decoding {
  reading = Reading {
    events: pastes_and_replies(state.reading.events),
    held: bytes,
    discarded: cut,
    context: state.reading.context,
  }

  Decoding { ..state, input: state.input + bytes, reading }
}

// Bytes that aren't complete are held, and after a discard they wait for their rest.
proof fn cut_stays_held(keymap: Keymap, state: Decoding, bytes: [u8], cut: Int) {
  require state.is_valid(), state.reading.held.is_empty(), 0 < cut < bytes.size, bytes[0] == 0x1b
  require every size in 0..=bytes.size { open_paste(state.input + bytes[..size]) is none }
  require not state.reading.holding(bytes[..cut]).can_step(keymap)

  spec begun = state.after(keymap, bytes[..cut])
  claim begun.reading == Reading { ..state.reading, held: bytes[..cut] }
    and begun.reported == state.reported
  claim begun.reading.cut_off(keymap).held == bytes[..cut]
  claim partway(state, bytes[..cut], cut).after(keymap, bytes[cut..])
    == partway(state, bytes, cut).settled(keymap)

  after_typing(keymap, state, bytes[..cut])
  typing_from(keymap, state.input, partway(state, bytes[..cut], cut), bytes, cut)
}

pub proof fn after_cut_sequence(keymap: Keymap, state: Decoding, bytes: [u8], cut: Int) {
  require state.is_valid(), state.reading.held.is_empty(), state.is_plain_sequence(keymap, bytes)
  require 0 < cut < bytes.size
  claim state.after(keymap, bytes[..cut]).without_type_ahead(keymap).after(keymap, bytes[cut..])
    == state.after(keymap, bytes).without_type_ahead(keymap)

  // The discard leaves the same bytes held, so their wait is the same.
  spec begun = state.after(keymap, bytes[..cut]).reading
  claim begun.cut_off(keymap).held == begun.held and begun.cut_off(keymap).context == begun.context

  prove is_begun(bytes[..cut])
  cut_stays_held(keymap, state, bytes, cut)
  cut_sequence_ends(keymap, state, bytes, cut)
}

proof fn cut_sequence_ends(keymap: Keymap, state: Decoding, bytes: [u8], cut: Int) {
  require state.is_valid(), state.reading.held.is_empty(), state.is_plain_sequence(keymap, bytes)
  require 0 < cut < bytes.size
  claim partway(state, bytes, cut).settled(keymap)
    == state.after(keymap, bytes).without_type_ahead(keymap)

  opens_no_paste(state.input, bytes)
  sequence_is_one_item(bytes)
  after_typing(keymap, state, bytes)
  sequence_is_one_step(keymap, state.reading, bytes)
  row_stops_short(keymap.rows, [], bytes)
  step = first_step(keymap, state.reading.context, bytes)
  reading = partway(state, bytes, cut).reading
  events = pastes_and_replies(state.reading.events + [step.detailed])
  prove step.size == bytes.size and reading.can_step(keymap)
  prove lost_size(keymap, reading.context, bytes, cut)
    == if step.detailed.event is :reply(_) { none } else { bytes.size }
  prove reading.stepped(keymap) == Reading { events, held: [], context: step.context }
  prove reading.settled(keymap) == reading.stepped(keymap)
}

proof fn key_is_lost(keymap: Keymap, state: Decoding, bytes: [u8], cut: Int) {
  require is_escaped_key(keymap, state, bytes), cut > 0
  claim lost_size(keymap, state.reading.context, bytes, cut) == bytes.size
}

pub proof fn after_cut_key(keymap: Keymap, state: Decoding, bytes: [u8], cut: Int) {
  require state.is_valid(), state.reading.held.is_empty(), is_escaped_key(keymap, state, bytes)
  require 0 < cut < bytes.size

  spec begun = state.after(keymap, bytes[..cut])
  spec left = begun.without_type_ahead(keymap)
  spec kept = pastes_and_replies(state.reading.events)
  claim open_paste(state.input + bytes) is none
  claim left.reading.held == begun.reading.held and begun.reading.events == state.reading.events
  claim if left.reading.events == kept and left.reading.context == begun.reading.context {
    left.after(keymap, bytes[cut..]).reading.flushed(keymap).events == kept
  }

  opens_no_paste(state.input, bytes)
  part = state.reading.holding(bytes[..cut])
  if part.can_step(keymap) { early_step(keymap, part, bytes[cut..]) }

  cut_stays_held(keymap, state, bytes, cut)
  key_is_lost(keymap, state, bytes, cut)
  whole = partway(state, bytes, cut).reading
  settling_first(keymap, whole)
  prove whole.stepped(keymap) == whole.past(bytes.size)
  prove whole.flushed(keymap).events == kept
}

pub proof fn cutting_off_keeps_answers(keymap: Keymap, reading: Reading) {
  decreases reading.held.size

  spec before = pastes_and_replies(reading.events)
  spec after = pastes_and_replies(reading.cut_off(keymap).events)
  claim before.is_prefix_of(after)
  claim after.size > before.size or reading.cut_off(keymap).context == reading.context

  if not reading.held.is_empty() { cutting_off_keeps_answers(keymap, reading.stepped(keymap)) }
}

// Bytes that were discarded already give nothing more.
pub proof fn cutting_off_again(keymap: Keymap, reading: Reading) {
  require reading.is_valid(), reading.discarded == reading.held.size
  decreases reading.held.size

  spec again = reading.cut_off(keymap)
  claim again.events == reading.events and again.context == reading.context
  claim if awaits_rest(keymap, reading.held) { again == reading }

  if not reading.held.is_empty() { cutting_off_again(keymap, reading.stepped(keymap)) }
}
