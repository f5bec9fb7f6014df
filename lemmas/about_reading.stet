// Lemmas about what comes of the bytes that are held.

import /model/grammar {
  ends_in_half_terminator, ends_in_string_text, first_item, is_begun, is_sequence, is_string_up_to,
}
import /model/interpreting { Context, Step, first_step, lost_size }
import /model/reading { Reading, ends_wait, expires, pending_of }
import /model/rows { is_in_table, key_of, longest_row, starts_longer_row }
import /src/events { DetailedEvent, escape_key, plain }
import /src/keymap { Keymap }
import /src/keys { Key }
import /src/reader { Pause }
import ./about_grammar {
  begun_is_unfinished, closed_item_stays, item_ends_before, sequence_is_one_item,
}
import ./about_rows { longest_row_stays, row_ends_before, row_stops_short }

// No table can take the Escape key.
pub proof fn escape_is_a_key(keymap: Keymap, context: Context) {
  claim first_step(keymap, context, [0x1b]) == Step { detailed: escape_key, size: 1, context }
}

pub proof fn character_is_a_key(keymap: Keymap, context: Context, byte: u8) {
  require 0x20 <= byte <= 0x7e, longest_row(keymap.rows, [byte]) == 0
  claim first_step(keymap, context, [byte])
    == Step { detailed: plain(:key(Key { code: :character(Char(byte)) })), size: 1, context }
}

// Bytes that are complete wait for nothing, and nor do any that start with them.
pub proof fn complete_bytes_never_wait(keymap: Keymap, bytes: [u8], size: Int, pause: Pause) {
  require 0 < size <= bytes.size
  require bytes[size - 1] == 0x1b
    or not first_item(bytes[..size]).is_open and not starts_longer_row(keymap.rows, bytes[..size])
  claim not ends_wait(keymap, bytes, pause)
}

pub proof fn same_expiry(keymap: Keymap, one: Reading, other: Reading) {
  require (one.discarded > 0) == (other.discarded > 0)
  require one.discarded > 0 or every end in 1..=max(one.held.size, other.held.size) {
    expires(keymap, one.held, one.pauses, 0, end)
      == expires(keymap, other.held, other.pauses, 0, end)
  }

  claim one.first_expiry(keymap) == other.first_expiry(keymap)
}

proof fn expiry_stays(keymap: Keymap, reading: Reading, more: [u8]) {
  require reading.is_valid()
  claim reading.holding(more).first_expiry(keymap) == reading.first_expiry(keymap)
}

// True if `more` leaves the first item and the longest row of `bytes` as they were.
spec fn starts_alike(keymap: Keymap, bytes: [u8], more: [u8]) -> Bool {
  not bytes.is_empty()
    and first_item(bytes + more).size == first_item(bytes).size
    and first_item(bytes + more).shape == first_item(bytes).shape
    and longest_row(keymap.rows, bytes + more) == longest_row(keymap.rows, bytes)
}

proof fn first_step_stays(
  keymap: Keymap,
  context: Context,
  bytes: [u8],
  more: [u8],
  discarded: Int,
) {
  require starts_alike(keymap, bytes, more)
  claim first_step(keymap, context, bytes + more) == first_step(keymap, context, bytes)
  claim if discarded > 0 {
    lost_size(keymap, context, bytes + more, discarded)
      == lost_size(keymap, context, bytes, min(discarded, bytes.size))
  }
}

proof fn step_stays(keymap: Keymap, reading: Reading, more: [u8]) {
  require reading.is_valid(), starts_alike(keymap, reading.held, more)
  claim reading.holding(more).stepped(keymap) == reading.stepped(keymap).holding(more)

  first_step_stays(keymap, reading.context, reading.held, more, reading.discarded)
  expiry_stays(keymap, reading, more)
  longer = reading.holding(more)

  if reading.first_expiry(keymap) is some(end) { prove longer.held[..end] == reading.held[..end] }
}

// To report what's complete before more input comes makes no difference afterward.
pub proof fn settling_early(keymap: Keymap, reading: Reading, more: [u8]) {
  require reading.is_valid()
  decreases reading.held.size
  claim reading.settled(keymap).holding(more).settled(keymap)
    == reading.holding(more).settled(keymap)

  if reading.can_step(keymap) {
    early_step(keymap, reading, more)
    settling_early(keymap, reading.stepped(keymap), more)
  }
}

pub proof fn early_step(keymap: Keymap, reading: Reading, more: [u8]) {
  require reading.is_valid(), reading.can_step(keymap)
  claim reading.holding(more).can_step(keymap)
  claim reading.holding(more).stepped(keymap) == reading.stepped(keymap).holding(more)

  // After a wait has expired, later bytes are no part of the step.
  if reading.first_expiry(keymap) is none {
    closed_item_stays(reading.held, more)
    if reading.may_wait_for_row() {
      longest_row_stays(keymap.rows, reading.held, more)
      step_stays(keymap, reading, more)
    }
  }
}

// A last sequence that has only begun doesn't change how the bytes before it are read.
pub proof fn step_before(keymap: Keymap, reading: Reading, count: Int) {
  require reading.is_valid(), reading.ends_in_begun(count), count < reading.held.size
  claim reading.stepped(keymap).ends_in_begun(count)
  claim reading.stepped(keymap).without_last(count) == reading.without_last(count).stepped(keymap)

  before = reading.without_last(count)
  next = reading.held[before.held.size..]
  prove before.held + next == reading.held
  item_ends_before(before.held, next)
  row_ends_before(keymap.rows, before.held, next)
  first_step_stays(keymap, reading.context, before.held, next, reading.discarded)
  expiry_is_before(keymap, reading, count)

  if before.first_expiry(keymap) is some(end) {
    prove reading.expired_at(end).without_last(count) == before.expired_at(end)
    past_before(
      reading.expired_at(end),
      count,
      first_step(keymap, reading.context, before.held[..end]).size,
    )
    prove reading.expired_at(end).reporting(keymap, end).without_last(count)
      == before.expired_at(end).reporting(keymap, end)
  } else {
    prove reading.reporting(keymap, reading.held.size).without_last(count)
      == before.reporting(keymap, before.held.size)
  }

  left = reading.stepped(keymap).held
  prove left.size >= count
}

proof fn past_before(reading: Reading, count: Int, size: Int) {
  require reading.is_valid(), count >= 0, 0 <= size <= reading.held.size - count
  claim reading.past(size).without_last(count) == reading.without_last(count).past(size)
}

proof fn expiry_is_before(keymap: Keymap, reading: Reading, count: Int) {
  require reading.is_valid(), 0 < count < reading.held.size
  require reading.held[reading.held.size - count] == 0x1b
  claim reading.without_last(count).first_expiry(keymap) == reading.first_expiry(keymap)
}

// It stays held, so it can be taken back as if it had never come.
pub proof fn last_stay_held(keymap: Keymap, reading: Reading, count: Int) {
  require reading.is_valid(), reading.ends_in_begun(count)
  decreases reading.held.size

  spec after = reading.settled(keymap)
  claim after.ends_in_begun(count)
  claim after.without_last(count).flushed(keymap) == reading.without_last(count).flushed(keymap)

  if count < reading.held.size and reading.can_step(keymap) {
    step_before(keymap, reading, count)
    last_stay_held(keymap, reading.stepped(keymap), count)
  }
}

pub proof fn begun_stays_held(keymap: Keymap, reading: Reading, next: [u8]) {
  require reading.is_valid(), is_begun(next)

  spec after = reading.holding(next).settled(keymap)
  claim after.held.size >= next.size
  claim after.without_last(next.size).flushed(keymap) == reading.flushed(keymap)

  last_stay_held(keymap, reading.holding(next), next.size)
}

// Once it can't be a key, it gets the longer wait.
pub proof fn begun_is_no_key(keymap: Keymap, reading: Reading, next: [u8]) {
  require reading.is_valid()
  require is_begun(next), next.size > 2, next.last() != 0x1b, key_of(keymap.rows, next) is none

  spec held = reading.holding(next).settled(keymap).held
  claim pending_of(keymap, held) is :unfinished

  begun_stays_held(keymap, reading, next)
  before = held[..held.size - next.size]
  begun_is_unfinished(before, next)
  if not before.is_empty() { row_ends_before(keymap.rows, before, next) }
}

// An ESC may be half of a terminator exactly when it follows a string's text that's held.
pub proof fn escape_after_text(keymap: Keymap, reading: Reading) {
  require reading.is_valid()

  spec held = reading.holding([0x1b]).settled(keymap).held
  claim ends_in_half_terminator(held) == ends_in_string_text(reading.held)

  prove every start in 0..reading.held.size - 2 {
    if is_string_up_to(reading.held[start..], reading.held.size - start) {
      ends_in_half_terminator(held)
    }
  } by {
    string = reading.held[start..] + [0x1b]
    last_stay_held(keymap, reading.holding([0x1b]), string.size)
  }
}

// A string that has some text stays held with the ESC after it, whatever is before it.
pub proof fn string_stays_held(keymap: Keymap, reading: Reading, string: [u8]) {
  require reading.is_valid(), string.size > 2, is_string_up_to(string, string.size)

  spec held = reading.holding(string + [0x1b]).settled(keymap).held
  claim ends_in_half_terminator(held)

  begun_stays_held(keymap, reading, string + [0x1b])
}

// What's read doesn't depend on the events before it.
pub proof fn earlier_events_are_ignored(keymap: Keymap, reading: Reading, events: [DetailedEvent]) {
  decreases reading.held.size
  claim reading.with_earlier(events).settled(keymap) == reading.settled(keymap).with_earlier(events)
  claim reading.with_earlier(events).flushed(keymap) == reading.flushed(keymap).with_earlier(events)

  if not reading.held.is_empty() {
    prove reading.with_earlier(events).stepped(keymap)
      == reading.stepped(keymap).with_earlier(events)
    earlier_events_are_ignored(keymap, reading.stepped(keymap), events)
  }
}

// An ESC that's held last comes out as one Escape, after what would have come without it.
pub proof fn escape_comes_last(keymap: Keymap, reading: Reading) {
  require reading.is_valid()
  decreases reading.held.size
  claim reading.holding([0x1b]).flushed(keymap).events
    == reading.flushed(keymap).events + [escape_key]

  if reading.held.is_empty() {
    escape_is_a_key(keymap, reading.context)  // Only the ESC is left.
  } else {
    item_ends_before(reading.held, [0x1b])
    step_stays(keymap, reading, [0x1b])
    escape_comes_last(keymap, reading.stepped(keymap))
  }
}

// A sequence releases all that was held, and is then one event, unless the table knows it.
pub proof fn sequence_is_one_step(keymap: Keymap, reading: Reading, bytes: [u8]) {
  require reading.is_valid(), is_sequence(bytes), not is_in_table(keymap.rows, bytes)
  decreases reading.held.size

  spec before = reading.flushed(keymap)
  spec step = first_step(keymap, before.context, bytes)
  claim reading.holding(bytes).settled(keymap)
    == Reading { events: before.events + [step.detailed], held: [], context: step.context }

  sequence_is_one_item(bytes)
  row_stops_short(keymap.rows, reading.held, bytes)
  if not reading.held.is_empty() {
    item_ends_before(reading.held, bytes)
    row_ends_before(keymap.rows, reading.held, bytes[..bytes.size - 1])
    step_stays(keymap, reading, bytes)
    sequence_is_one_step(keymap, reading.stepped(keymap), bytes)
  }
}
