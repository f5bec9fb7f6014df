// Lemmas about a discard, and what comes of the bytes that follow it.

import /model/decoding { Decoding }
import /model/discarding { is_blank, is_escaped_key, restarts_at }
import /model/event_lists { has_no_typing, pastes_and_replies }
import /model/grammar { first_item, is_begun }
import /model/interpreting { Context, first_step, lost_size }
import /model/pasting { is_start_marker, open_paste }
import /model/reading { Reading, awaits_rest, has_event }
import /src/keymap { Keymap }
import ./about_decoding { after_in_two, after_start_marker, after_typing, settling_later }
import ./about_grammar { closed_item_stays, item_needs_no_more, sequence_is_one_item }
import ./about_pastes { opens_no_paste }
import ./about_reading { early_step, sequence_is_one_step }
import ./about_rows { longest_row_within, row_stops_short }

proof fn settling_first(keymap: Keymap, reading: Reading) {
  decreases reading.held.size
  claim reading.settled(keymap).flushed(keymap) == reading.flushed(keymap)

  if reading.can_step(keymap) { settling_first(keymap, reading.stepped(keymap)) }
}

// Reads each item that starts with a discarded byte.
spec fn without_discarded(keymap: Keymap, reading: Reading) -> Reading {
  require reading.is_valid()
  decreases reading.held.size
  claim result.is_valid() and result.discarded == 0 and result.pauses.size <= reading.pauses.size
  claim result.held.size <= reading.held.size - reading.discarded
  claim result.held == reading.held[reading.held.size - result.held.size..]
  claim result.flushed(keymap) == reading.flushed(keymap)

  if reading.discarded == 0 { reading } else { without_discarded(keymap, reading.stepped(keymap)) }
}

// None of those is typing.
proof fn discarded_is_no_typing(keymap: Keymap, reading: Reading) {
  require reading.is_valid(), has_no_typing(reading.events)
  decreases reading.held.size
  claim has_no_typing(without_discarded(keymap, reading).events)

  if reading.discarded > 0 { discarded_is_no_typing(keymap, reading.stepped(keymap)) }
}

// Held bytes that give no event change nothing else either.
proof fn nothing_comes(keymap: Keymap, reading: Reading) {
  require reading.is_valid(),
    not has_event(keymap, reading.context, reading.held, reading.discarded)
  decreases reading.held.size
  claim reading.flushed(keymap) == reading.past(reading.held.size)

  if not reading.held.is_empty() { nothing_comes(keymap, reading.stepped(keymap)) }
}

// If the first `size` bytes have all of the first item, and all that goes with it, it's read the
// same without the others.
proof fn lost_size_needs_no_more(
  keymap: Keymap,
  context: Context,
  bytes: [u8],
  discarded: Int,
  size: Int,
) {
  require 0 < discarded <= size <= bytes.size, first_item(bytes).size <= size

  spec lost = lost_size(keymap, context, bytes, discarded)

  require (lost else first_step(keymap, context, bytes).size) <= size

  claim lost_size(keymap, context, bytes[..size], discarded) == lost
  claim lost is not none
    or first_step(keymap, context, bytes[..size]) == first_step(keymap, context, bytes)

  item_needs_no_more(bytes, size)
}

proof fn step_needs_no_more(keymap: Keymap, reading: Reading, count: Int) {
  require reading.is_valid(), reading.pauses.is_empty(), reading.discarded > 0
  require 0 <= count <= reading.stepped(keymap).held.size
  require max(reading.discarded, first_item(reading.held).size) <= reading.held.size - count
  claim reading.without_last(count).stepped(keymap) == reading.stepped(keymap).without_last(count)

  size = reading.held.size - count
  lost_size_needs_no_more(keymap, reading.context, reading.held, reading.discarded, size)
}

// If only a part of the first item is lost, that part would be lost by itself too.
proof fn part_is_lost(keymap: Keymap, reading: Reading) {
  require reading.is_valid(), reading.discarded > 0

  spec rest = without_discarded(keymap, reading)
  spec size = reading.held.size - rest.held.size

  require size < first_item(reading.held).size

  claim rest == reading.past(size)
  claim not has_event(keymap, reading.context, reading.held[..size], reading.discarded)

  held = reading.held
  prove lost_size(keymap, reading.context, held, reading.discarded) == size
  if size > reading.discarded {
    longest_row_within(keymap.rows, held, size)
    if not first_item(held[..size]).is_open { closed_item_stays(held[..size], held[size..]) }
    prove lost_size(keymap, reading.context, held[..size], reading.discarded) == size
  }
}

// The items that start with a discarded byte are read the same if no more comes after them.
proof fn discarded_needs_no_more(keymap: Keymap, reading: Reading) {
  require reading.is_valid(), reading.pauses.is_empty()
  decreases reading.held.size

  spec rest = without_discarded(keymap, reading)
  claim reading.without_last(rest.held.size).flushed(keymap) == Reading { ..rest, held: [] }

  if reading.discarded > 0 {
    if first_item(reading.held).size <= reading.held.size - rest.held.size {
      step_needs_no_more(keymap, reading, rest.held.size)
      discarded_needs_no_more(keymap, reading.stepped(keymap))
    } else {
      part_is_lost(keymap, reading)
      nothing_comes(keymap, reading.without_last(rest.held.size))
    }
  }
}

// The bytes from `at` on may as well be held all at once.
proof fn typing_from(keymap: Keymap, input: [u8], state: Decoding, bytes: [u8], at: Int) {
  require state.is_valid(), 0 <= at < bytes.size, state.input == input + bytes[..at]
  require every size in 0..=bytes.size { open_paste(input + bytes[..size]) is none }
  claim state.after(keymap, bytes[at..])
    == Decoding {
      ..state,
      input: input + bytes,
      reading: state.reading.holding(bytes[at..]),
    }.settled(keymap)

  after_typing(keymap, state, bytes[at..])
}

// True if all that's held is discarded, and nothing is ready but pastes and replies.
spec fn is_after_discard(state: Decoding) -> Bool {
  state.is_valid()
    and has_no_typing(state.reading.events)
    and state.reading.discarded == state.reading.held.size
}

proof fn flushed_after_typing(keymap: Keymap, state: Decoding, bytes: [u8]) {
  require state.is_valid()
  require every size in 0..=bytes.size { open_paste(state.input + bytes[..size]) is none }

  spec reading = state.reading.holding(bytes)
  claim state.after(keymap, bytes).flushed(keymap)
    == Decoding { ..state, input: state.input + bytes, reading: reading.flushed(keymap) }

  if not bytes.is_empty() { after_typing(keymap, state, bytes) }
  settling_first(keymap, reading)
}

// How many of `bytes` belong to items that start with a discarded byte.
spec fn rest_size(keymap: Keymap, state: Decoding, bytes: [u8]) -> Int {
  require is_after_discard(state)
  claim 0 <= result <= bytes.size

  bytes.size - without_discarded(keymap, state.reading.holding(bytes)).held.size
}

// With no paste, the decoder starts afresh after those.
proof fn restart_after_rest(keymap: Keymap, state: Decoding, bytes: [u8]) {
  require is_after_discard(state)
  require every size in 0..=bytes.size { open_paste(state.input + bytes[..size]) is none }
  claim restarts_at(keymap, state, bytes, rest_size(keymap, state, bytes))

  at = rest_size(keymap, state, bytes)
  all = state.reading.holding(bytes)
  rest = without_discarded(keymap, all)
  blank = state.after(keymap, bytes[..at]).flushed(keymap)
  discarded_is_no_typing(keymap, all)
  discarded_needs_no_more(keymap, all)
  prove all.without_last(bytes.size - at) == state.reading.holding(bytes[..at])
  prove blank.reading.holding(bytes[at..]) == rest
  prove every size in 0..=bytes.size - at {
    blank.input + bytes[at..][..size] == state.input + bytes[..at + size]
  }

  flushed_after_typing(keymap, blank, bytes[at..])
}

// A start marker releases what's held, so a restart before one holds for all that follows it.
proof fn restart_before_marker(keymap: Keymap, state: Decoding, bytes: [u8], at: Int, size: Int) {
  require state.is_valid(),
    0 <= at <= size <= bytes.size - 6,
    is_start_marker(bytes[size..size + 6])
  require open_paste(state.input + bytes[..size]) is none
  require restarts_at(keymap, state, bytes[..size], at)
  claim restarts_at(keymap, state, bytes, at)

  marker = bytes[size..size + 6]
  blank = state.after(keymap, bytes[..at]).flushed(keymap)
  one = state.after(keymap, bytes[..size])
  other = blank.after(keymap, bytes[at..size])
  after_start_marker(keymap, one, marker)
  after_start_marker(keymap, other, marker)
  prove one.after(keymap, marker) == other.after(keymap, marker)
  after_in_two(keymap, one, marker, bytes[size + 6..])
  after_in_two(keymap, other, marker, bytes[size + 6..])
  after_in_two(keymap, state, bytes[..size], bytes[size..])
  after_in_two(keymap, blank, bytes[at..size], bytes[size..])
}

// A start marker that the discard cut leaves the decoder blank. Its last byte is at `last`.
proof fn restart_after_cut_marker(keymap: Keymap, state: Decoding, bytes: [u8], last: Int) {
  require is_after_discard(state), 0 <= last < min(bytes.size, 5)
  require every size in 0..=last { open_paste(state.input + bytes[..size]) is none }
  require open_paste(state.input + bytes[..last + 1]) is not none
  claim restarts_at(keymap, state, bytes, last + 1)

  reading = state.reading.holding(bytes[..last])
  typed = Decoding { ..state, input: state.input + bytes[..last], reading }
  if last > 0 {
    after_typing(keymap, state, bytes[..last])
    settling_later(keymap, typed, bytes[last])
  }

  nothing_comes(keymap, reading.without_last(5))  // All that's before the marker was discarded.
  prove state.after(keymap, bytes[..last + 1]) == typed.adding(keymap, bytes[last]).settled(keymap)
  prove is_blank(state.after(keymap, bytes[..last + 1]))
  after_in_two(keymap, state, bytes[..last + 1], bytes[last + 1..])
}

// Looks for the first paste, which doesn't open in the first `count` bytes.
proof fn restart_comes(keymap: Keymap, state: Decoding, bytes: [u8], count: Int) {
  require is_after_discard(state), 0 <= count <= bytes.size
  require every size in 0..=count { open_paste(state.input + bytes[..size]) is none }
  decreases bytes.size - count
  claim any at in 0..=bytes.size { restarts_at(keymap, state, bytes, at) }

  if count == bytes.size {
    restart_after_rest(keymap, state, bytes)
  } else if open_paste(state.input + bytes[..count + 1]) is none {
    restart_comes(keymap, state, bytes, count + 1)
  } else if count < 5 {
    restart_after_cut_marker(keymap, state, bytes, count)
  } else {
    before = bytes[..count - 5]
    restart_after_rest(keymap, state, before)  // No paste opens before the marker.
    restart_before_marker(keymap, state, bytes, rest_size(keymap, state, before), before.size)
  }
}

pub proof fn after_discard(keymap: Keymap, state: Decoding, bytes: [u8]) {
  require is_after_discard(state)
  claim any at in 0..=bytes.size { restarts_at(keymap, state, bytes, at) }

  if is_blank(state) {
    prove restarts_at(keymap, state, bytes, 0)
  } else {
    restart_comes(keymap, state, bytes, 0)
  }
}

// The decoder that holds `bytes`, and has discarded `cut` of them.
spec fn partway(state: Decoding, bytes: [u8], cut: Int) -> Decoding {
  reading = Reading {
    events: pastes_and_replies(state.reading.events),
    held: bytes,
    discarded: cut,
    context: state.reading.context,
  }

  Decoding { ..state, input: state.input + bytes, reading }
}

// Bytes that aren't complete are held, and after a discard they wait for their rest.
proof fn cut_stays_held(keymap: Keymap, state: Decoding, bytes: [u8], cut: Int) {
  require state.is_valid(), state.reading.held.is_empty(), 0 < cut < bytes.size, bytes[0] == 0x1b
  require every size in 0..=bytes.size { open_paste(state.input + bytes[..size]) is none }
  require not state.reading.holding(bytes[..cut]).can_step(keymap)

  spec begun = state.after(keymap, bytes[..cut])
  claim begun.reading == Reading { ..state.reading, held: bytes[..cut] }
    and begun.reported == state.reported
  claim begun.reading.cut_off(keymap).held == bytes[..cut]
  claim partway(state, bytes[..cut], cut).after(keymap, bytes[cut..])
    == partway(state, bytes, cut).settled(keymap)

  after_typing(keymap, state, bytes[..cut])
  typing_from(keymap, state.input, partway(state, bytes[..cut], cut), bytes, cut)
}

pub proof fn after_cut_sequence(keymap: Keymap, state: Decoding, bytes: [u8], cut: Int) {
  require state.is_valid(), state.reading.held.is_empty(), state.is_plain_sequence(keymap, bytes)
  require 0 < cut < bytes.size
  claim state.after(keymap, bytes[..cut]).without_type_ahead(keymap).after(keymap, bytes[cut..])
    == state.after(keymap, bytes).without_type_ahead(keymap)

  // The discard leaves the same bytes held, so their wait is the same.
  spec begun = state.after(keymap, bytes[..cut]).reading
  claim begun.cut_off(keymap).held == begun.held and begun.cut_off(keymap).context == begun.context

  prove is_begun(bytes[..cut])
  cut_stays_held(keymap, state, bytes, cut)
  cut_sequence_ends(keymap, state, bytes, cut)
}

proof fn cut_sequence_ends(keymap: Keymap, state: Decoding, bytes: [u8], cut: Int) {
  require state.is_valid(), state.reading.held.is_empty(), state.is_plain_sequence(keymap, bytes)
  require 0 < cut < bytes.size
  claim partway(state, bytes, cut).settled(keymap)
    == state.after(keymap, bytes).without_type_ahead(keymap)

  opens_no_paste(state.input, bytes)
  sequence_is_one_item(bytes)
  after_typing(keymap, state, bytes)
  sequence_is_one_step(keymap, state.reading, bytes)
  row_stops_short(keymap.rows, [], bytes)
  step = first_step(keymap, state.reading.context, bytes)
  reading = partway(state, bytes, cut).reading
  events = pastes_and_replies(state.reading.events + [step.detailed])
  prove step.size == bytes.size and reading.can_step(keymap)
  prove lost_size(keymap, reading.context, bytes, cut)
    == if step.detailed.event is :reply(_) { none } else { bytes.size }
  prove reading.stepped(keymap) == Reading { events, held: [], context: step.context }
  prove reading.settled(keymap) == reading.stepped(keymap)
}

proof fn key_is_lost(keymap: Keymap, state: Decoding, bytes: [u8], cut: Int) {
  require is_escaped_key(keymap, state, bytes), cut > 0
  claim lost_size(keymap, state.reading.context, bytes, cut) == bytes.size
}

pub proof fn after_cut_key(keymap: Keymap, state: Decoding, bytes: [u8], cut: Int) {
  require state.is_valid(), state.reading.held.is_empty(), is_escaped_key(keymap, state, bytes)
  require 0 < cut < bytes.size

  spec begun = state.after(keymap, bytes[..cut])
  spec left = begun.without_type_ahead(keymap)
  spec kept = pastes_and_replies(state.reading.events)
  claim open_paste(state.input + bytes) is none
  claim left.reading.held == begun.reading.held and begun.reading.events == state.reading.events
  claim if left.reading.events == kept and left.reading.context == begun.reading.context {
    left.after(keymap, bytes[cut..]).reading.flushed(keymap).events == kept
  }

  opens_no_paste(state.input, bytes)
  part = state.reading.holding(bytes[..cut])
  if part.can_step(keymap) { early_step(keymap, part, bytes[cut..]) }

  cut_stays_held(keymap, state, bytes, cut)
  key_is_lost(keymap, state, bytes, cut)
  whole = partway(state, bytes, cut).reading
  settling_first(keymap, whole)
  prove whole.stepped(keymap) == whole.past(bytes.size)
  prove whole.flushed(keymap).events == kept
}

pub proof fn cutting_off_keeps_answers(keymap: Keymap, reading: Reading) {
  decreases reading.held.size

  spec before = pastes_and_replies(reading.events)
  spec after = pastes_and_replies(reading.cut_off(keymap).events)
  claim before.is_prefix_of(after)
  claim after.size > before.size or reading.cut_off(keymap).context == reading.context

  if not reading.held.is_empty() { cutting_off_keeps_answers(keymap, reading.stepped(keymap)) }
}

// Bytes that were discarded already give nothing more.
pub proof fn cutting_off_again(keymap: Keymap, reading: Reading) {
  require reading.is_valid(), reading.discarded == reading.held.size
  decreases reading.held.size

  spec again = reading.cut_off(keymap)
  claim again.events == reading.events and again.context == reading.context
  claim if awaits_rest(keymap, reading.held) { again == reading }

  if not reading.held.is_empty() { cutting_off_again(keymap, reading.stepped(keymap)) }
}
