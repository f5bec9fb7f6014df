// Says for the claims what comes of the bytes that aren't pasted. reader.stet is proved to agree.

import /lemmas/about_grammar {
  begun_is_unfinished, closed_item_stays, item_ends_before, sequence_is_one_item,
}
import /lemmas/about_reading { escape_is_a_key }
import /lemmas/about_rows { longest_row_stays, row_ends_before, row_stops_short }
import /src/events { DetailedEvent, escape_key }
import /src/keymap { Keymap }
import /src/reader { Pause, PauseLength, Pending }
import ./event_lists { pastes_and_replies }
import ./grammar {
  ends_in_half_terminator, ends_in_string_text, first_item, has_unfinished_item, is_begun,
  is_sequence, is_string_up_to,
}
import ./interpreting { Context, first_step, lost_size }
import ./rows { is_in_table, key_of, longest_row, starts_longer_row }

pub spec data Reading {
  // The events that are ready.
  events: [DetailedEvent],
  // The bytes that haven't been reported yet.
  held: [u8],
  // How many of those were discarded. They're only kept to recognize their rest.
  discarded: Int = 0,
  // The pause after each of the others. Those past the end of this list were brief.
  pauses: [Pause] = [],
  context: Context,
}

pub spec fn Reading.is_valid(self) -> Bool {
  0 <= @discarded and @discarded + @pauses.size <= @held.size
}

pub spec fn Reading.holding(self, more: [u8]) -> Reading { Reading { ..self, held: @held + more } }

// Notes a pause after the last byte that's held.
pub spec fn Reading.pausing(self, pause: Pause) -> Reading {
  claim if @is_valid() { result.is_valid() }

  count = @held.size - @discarded
  if pause.length is :brief or @pauses.size >= count { return self }
  between = range_list(@pauses.size, count - 1).map(_ => Pause {})
  Reading { ..self, pauses: @pauses + between + [pause] }
}

pub spec fn Reading.with_earlier(self, events: [DetailedEvent]) -> Reading {
  Reading { ..self, events: events + @events }
}

pub spec fn Reading.without_last(self, count: Int) -> Reading {
  require count >= 0

  size = max(@held.size - count, 0)
  Reading {
    ..self,
    held: @held[..size],
    discarded: min(@discarded, size),
    pauses: @pauses[..(size - @discarded).clamp(0, @pauses.size)],
  }
}

// Lets go of the first `size` bytes.
pub spec fn Reading.past(self, size: Int) -> Reading {
  require 0 <= size <= @held.size

  Reading {
    ..self,
    held: @held[size..],
    discarded: max(@discarded - size, 0),
    pauses: @pauses[(size - @discarded).clamp(0, @pauses.size)..],
  }
}

// Reports the first item, unless a discard took it.
pub spec fn Reading.stepped(self, keymap: Keymap) -> Reading {
  opaque

  require not @held.is_empty()
  claim result.held.size < @held.size and result.held == @held[@held.size - result.held.size..]
  claim result.discarded == max(@discarded - (@held.size - result.held.size), 0)
  claim result.pauses.size <= @pauses.size
  claim @events.is_prefix_of(result.events)
  claim if @is_valid() { result.is_valid() }

  if @discarded > 0 and lost_size(keymap, @context, @held, @discarded) is some(size) {
    return @past(size)
  }

  end = @first_expiry(keymap) else return @reporting(keymap, @held.size)
  @expired_at(end).reporting(keymap, end)
}

// Once a wait has expired, it's over for all the bytes before it.
pub spec fn Reading.expired_at(self, end: Int) -> Reading {
  require 0 < end <= @pauses.size

  ended = Pause { ..@pauses[end - 1], has_ended_wait: true }
  Reading { ..self, pauses: @pauses.with_item_at(end - 1, ended) }
}

// Reports the first item of the bytes before `end`.
pub spec fn Reading.reporting(self, keymap: Keymap, end: Int) -> Reading {
  require 0 < end <= @held.size

  step = first_step(keymap, @context, @held[..end])
  Reading { ..@past(step.size), events: @events + [step.detailed], context: step.context }
}

// Where a wait would have expired, had the held bytes come by themselves.
pub spec fn Reading.first_expiry(self, keymap: Keymap) -> Int? {
  claim if @held.first() == 0x1b { result is none }

  if @discarded > 0 { none } else { expiry_from(keymap, @held, @pauses, 1) }
}

spec fn expiry_from(keymap: Keymap, held: [u8], pauses: [Pause], from: Int) -> Int? {
  require from >= 1
  decreases pauses.size + 1 - from
  claim if result is some(end) {
    from <= end <= min(held.size, pauses.size) and expires(keymap, held, pauses, 0, end)
  }

  claim every end in from..(result else held.size + 1) { not expires(keymap, held, pauses, 0, end) }

  if from > pauses.size { return none }
  if expires(keymap, held, pauses, 0, from) { return from }
  expiry_from(keymap, held, pauses, from + 1)
}

// True if the bytes from `start` to `end` would have waited by themselves, and not for as long as
// the pause after them.
pub spec fn expires(keymap: Keymap, held: [u8], pauses: [Pause], start: Int, end: Int) -> Bool {
  0 <= start < end <= min(held.size, pauses.size)
    and ends_wait(keymap, held[start..end], pauses[end - 1])
}

// Bytes that include an ESC only have the wait that they were given.
pub spec fn ends_wait(keymap: Keymap, bytes: [u8], pause: Pause) -> Bool {
  opaque

  claim if result { pause != Pause {} and not bytes.has(0x1b) }

  wait: PauseLength = if pending_of(keymap, bytes) is :unfinished {
    :past_sequence
  } else {
    :past_escape
  }

  not bytes.is_empty()
    and not bytes.has(0x1b)
    and (first_item(bytes).is_open or starts_longer_row(keymap.rows, bytes))
    and (pause.length == wait or pause.has_ended_wait)
}

// True if there's a first item, and no more input could change it.
pub spec fn Reading.can_step(self, keymap: Keymap) -> Bool {
  if @held.is_empty() { return false }
  is_open =
    first_item(@held).is_open or starts_longer_row(keymap.rows, @held) and @may_wait_for_row()
  not is_open or @first_expiry(keymap) is not none
}

// Discarded bytes only wait for the rest of a row if there's an ESC among them.
spec fn Reading.may_wait_for_row(self) -> Bool {
  @discarded <= 0 or @held[..min(@discarded, @held.size)].has(0x1b)
}

// True if `held` may be left after a discard, to recognize its rest.
pub spec fn awaits_rest(keymap: Keymap, held: [u8]) -> Bool {
  opaque

  held.is_empty()
    or first_item(held).is_open
    or held.has(0x1b) and starts_longer_row(keymap.rows, held)
}

// True if anything is held but what a discard takes.
pub spec fn has_event(keymap: Keymap, context: Context, held: [u8], discarded: Int) -> Bool {
  decreases held.size
  claim if result { discarded < held.size }

  if held.is_empty() or discarded <= 0 { return not held.is_empty() }
  size = lost_size(keymap, context, held, discarded) else return true
  has_event(keymap, context, held[size..], max(discarded - size, 0))
}

// What's held is unfinished if it's no key as it stands, and doesn't end in ESC.
pub spec fn pending_of(keymap: Keymap, held: [u8]) -> Pending {
  if ends_in_half_terminator(held) { return :half_terminator }
  if held.last() == 0x1b or key_of(keymap.rows, held) is not none { return :possible_key }
  if has_unfinished_item(held) { :unfinished } else { :possible_key }
}

// Reports each item that more input couldn't change.
pub spec fn Reading.settled(self, keymap: Keymap) -> Reading {
  decreases @held.size
  claim result.held.size <= @held.size and result.held == @held[@held.size - result.held.size..]
  claim @events.is_prefix_of(result.events)
  claim if @is_valid() {
    result.is_valid() and result.discarded == max(@discarded - (@held.size - result.held.size), 0)
  }

  claim if result.discarded == result.held.size { awaits_rest(keymap, result.held) }

  if @can_step(keymap) { @stepped(keymap).settled(keymap) } else { self }
}

// Reports all that's held and wasn't discarded.
pub spec fn Reading.flushed(self, keymap: Keymap) -> Reading {
  decreases @held.size
  claim result.held.is_empty() and @events.is_prefix_of(result.events)
  claim (result.events.size > @events.size) == has_event(keymap, @context, @held, @discarded)
  claim if @is_valid() { result.is_valid() }

  if @held.is_empty() { self } else { @stepped(keymap).flushed(keymap) }
}

// Reports each item up to one that's open. What stays held is discarded. That's the open item, or
// all from the start of a row that has reached an ESC and may go on.
pub spec fn Reading.cut_off(self, keymap: Keymap) -> Reading {
  decreases @held.size
  claim result.held.size <= @held.size and result.held == @held[@held.size - result.held.size..]
  claim result.pauses.is_empty() and result.discarded == result.held.size
  claim awaits_rest(keymap, result.held)
  claim @events.is_prefix_of(result.events)

  kept = Reading { ..self, discarded: @held.size, pauses: [] }
  if @held.is_empty() or first_item(@held).is_open { return kept }
  rest = @stepped(keymap).cut_off(keymap)
  if not @held.has(0x1b) or not starts_longer_row(keymap.rows, @held) { return rest }
  Reading { ..kept, events: rest.events, context: rest.context }
}

// Bytes that are complete wait for nothing, and nor do any that start with them.
pub proof fn complete_bytes_never_wait(keymap: Keymap, bytes: [u8], size: Int, pause: Pause) {
  require 0 < size <= bytes.size
  require bytes[size - 1] == 0x1b
    or not first_item(bytes[..size]).is_open and not starts_longer_row(keymap.rows, bytes[..size])
  claim not ends_wait(keymap, bytes, pause)
}

pub proof fn same_expiry(keymap: Keymap, one: Reading, other: Reading) {
  require (one.discarded > 0) == (other.discarded > 0)
  require one.discarded > 0 or every end in 1..=max(one.held.size, other.held.size) {
    expires(keymap, one.held, one.pauses, 0, end)
      == expires(keymap, other.held, other.pauses, 0, end)
  }

  claim one.first_expiry(keymap) == other.first_expiry(keymap)
}

proof fn expiry_stays(keymap: Keymap, reading: Reading, more: [u8]) {
  require reading.is_valid()
  claim reading.holding(more).first_expiry(keymap) == reading.first_expiry(keymap)

  prove every end in 0..=reading.held.size { (reading.held + more)[0..end] == reading.held[0..end] }
}

// True if `more` leaves the first item and the longest row of `bytes` as they were.
spec fn starts_alike(keymap: Keymap, bytes: [u8], more: [u8]) -> Bool {
  not bytes.is_empty()
    and first_item(bytes + more).size == first_item(bytes).size
    and first_item(bytes + more).shape == first_item(bytes).shape
    and longest_row(keymap.rows, bytes + more) == longest_row(keymap.rows, bytes)
}

proof fn first_step_stays(
  keymap: Keymap,
  context: Context,
  bytes: [u8],
  more: [u8],
  discarded: Int,
) {
  require starts_alike(keymap, bytes, more)
  claim first_step(keymap, context, bytes + more) == first_step(keymap, context, bytes)
  claim if discarded > 0 {
    lost_size(keymap, context, bytes + more, discarded)
      == lost_size(keymap, context, bytes, min(discarded, bytes.size))
  }
}

proof fn step_stays(keymap: Keymap, reading: Reading, more: [u8]) {
  require reading.is_valid(), starts_alike(keymap, reading.held, more)
  claim reading.holding(more).stepped(keymap) == reading.stepped(keymap).holding(more)

  first_step_stays(keymap, reading.context, reading.held, more, reading.discarded)
  expiry_stays(keymap, reading, more)
  longer = reading.holding(more)

  if reading.first_expiry(keymap) is some(end) { prove longer.held[..end] == reading.held[..end] }
}

// To report what's complete before more input comes makes no difference afterward.
pub proof fn settling_early(keymap: Keymap, reading: Reading, more: [u8]) {
  require reading.is_valid()
  decreases reading.held.size
  claim reading.settled(keymap).holding(more).settled(keymap)
    == reading.holding(more).settled(keymap)

  if reading.can_step(keymap) {
    early_step(keymap, reading, more)
    settling_early(keymap, reading.stepped(keymap), more)
  }
}

pub proof fn early_step(keymap: Keymap, reading: Reading, more: [u8]) {
  require reading.is_valid(), reading.can_step(keymap)
  claim reading.holding(more).can_step(keymap)
  claim reading.holding(more).stepped(keymap) == reading.stepped(keymap).holding(more)

  // After a wait has expired, later bytes are no part of the step.
  if reading.first_expiry(keymap) is none {
    closed_item_stays(reading.held, more)
    if reading.may_wait_for_row() {
      longest_row_stays(keymap.rows, reading.held, more)
      step_stays(keymap, reading, more)
    }
  }
}

// True if the last `count` bytes that are held are a sequence that has only begun.
pub spec fn Reading.ends_in_begun(self, count: Int) -> Bool {
  0 < count <= @held.size and is_begun(@held[@held.size - count..])
}

// Such a sequence doesn't change how the bytes before it are read.
pub proof fn step_before(keymap: Keymap, reading: Reading, count: Int) {
  require reading.is_valid(), reading.ends_in_begun(count), count < reading.held.size
  claim reading.stepped(keymap).ends_in_begun(count)
  claim reading.stepped(keymap).without_last(count) == reading.without_last(count).stepped(keymap)

  before = reading.without_last(count)
  next = reading.held[before.held.size..]
  prove before.held + next == reading.held
  item_ends_before(before.held, next)
  row_ends_before(keymap.rows, before.held, next)
  first_step_stays(keymap, reading.context, before.held, next, reading.discarded)
  expiry_is_before(keymap, reading, count)
  prove every size in 0..=before.held.size {
    reading.past(size).without_last(count) == before.past(size)
  }

  if before.first_expiry(keymap) is some(end) {
    prove reading.expired_at(end).without_last(count) == before.expired_at(end)
    past_before(
      reading.expired_at(end),
      count,
      first_step(keymap, reading.context, before.held[..end]).size,
    )
    prove reading.expired_at(end).reporting(keymap, end).without_last(count)
      == before.expired_at(end).reporting(keymap, end)
  } else {
    prove reading.reporting(keymap, reading.held.size).without_last(count)
      == before.reporting(keymap, before.held.size)
  }

  left = reading.stepped(keymap).held
  prove left.size >= count
}

proof fn past_before(reading: Reading, count: Int, size: Int) {
  require reading.is_valid(), count >= 0, 0 <= size <= reading.held.size - count
  claim reading.past(size).without_last(count) == reading.without_last(count).past(size)
}

proof fn expiry_is_before(keymap: Keymap, reading: Reading, count: Int) {
  require reading.is_valid(), 0 < count < reading.held.size
  require reading.held[reading.held.size - count] == 0x1b
  claim reading.without_last(count).first_expiry(keymap) == reading.first_expiry(keymap)

  before = reading.without_last(count)
  size = before.held.size
  prove every end in 0..=size { before.held[0..end] == reading.held[0..end] }
}

// It stays held, so it can be taken back as if it had never come.
pub proof fn last_stay_held(keymap: Keymap, reading: Reading, count: Int) {
  require reading.is_valid(), reading.ends_in_begun(count)
  decreases reading.held.size

  spec after = reading.settled(keymap)
  claim after.ends_in_begun(count)
  claim after.without_last(count).flushed(keymap) == reading.without_last(count).flushed(keymap)

  if count < reading.held.size and reading.can_step(keymap) {
    step_before(keymap, reading, count)
    last_stay_held(keymap, reading.stepped(keymap), count)
  }
}

pub proof fn begun_stays_held(keymap: Keymap, reading: Reading, next: [u8]) {
  require reading.is_valid(), is_begun(next)

  spec after = reading.holding(next).settled(keymap)
  claim after.held.size >= next.size
  claim after.without_last(next.size).flushed(keymap) == reading.flushed(keymap)

  last_stay_held(keymap, reading.holding(next), next.size)
}

// Once it can't be a key, it gets the longer wait.
pub proof fn begun_is_no_key(keymap: Keymap, reading: Reading, next: [u8]) {
  require reading.is_valid()
  require is_begun(next), next.size > 2, next.last() != 0x1b, key_of(keymap.rows, next) is none

  spec held = reading.holding(next).settled(keymap).held
  claim pending_of(keymap, held) is :unfinished

  begun_stays_held(keymap, reading, next)
  before = held[..held.size - next.size]
  begun_is_unfinished(before, next)
  if not before.is_empty() { row_ends_before(keymap.rows, before, next) }
}

// An ESC may be half of a terminator exactly when it follows a string's text that's held.
pub proof fn escape_after_text(keymap: Keymap, reading: Reading) {
  require reading.is_valid()

  spec held = reading.holding([0x1b]).settled(keymap).held
  claim ends_in_half_terminator(held) == ends_in_string_text(reading.held)

  prove every start in 0..reading.held.size - 2 {
    if is_string_up_to(reading.held[start..], reading.held.size - start) {
      ends_in_half_terminator(held)
    }
  } by {
    string = reading.held[start..] + [0x1b]
    last_stay_held(keymap, reading.holding([0x1b]), string.size)
  }
}

// A string that has some text stays held with the ESC after it, whatever is before it.
pub proof fn string_stays_held(keymap: Keymap, reading: Reading, string: [u8]) {
  require reading.is_valid(), string.size > 2, is_string_up_to(string, string.size)

  spec held = reading.holding(string + [0x1b]).settled(keymap).held
  claim ends_in_half_terminator(held)

  begun_stays_held(keymap, reading, string + [0x1b])
}

// What's read doesn't depend on the events before it.
pub proof fn earlier_events_are_ignored(keymap: Keymap, reading: Reading, events: [DetailedEvent]) {
  decreases reading.held.size
  claim reading.with_earlier(events).settled(keymap) == reading.settled(keymap).with_earlier(events)
  claim reading.with_earlier(events).flushed(keymap) == reading.flushed(keymap).with_earlier(events)

  if not reading.held.is_empty() {
    prove reading.with_earlier(events).stepped(keymap)
      == reading.stepped(keymap).with_earlier(events)
    earlier_events_are_ignored(keymap, reading.stepped(keymap), events)
  }
}

// An ESC that's held last comes out as one Escape, after what would have come without it.
pub proof fn escape_comes_last(keymap: Keymap, reading: Reading) {
  require reading.is_valid()
  decreases reading.held.size
  claim reading.holding([0x1b]).flushed(keymap).events
    == reading.flushed(keymap).events + [escape_key]

  if reading.held.is_empty() {
    escape_is_a_key(keymap, reading.context)  // Only the ESC is left.
  } else {
    item_ends_before(reading.held, [0x1b])
    step_stays(keymap, reading, [0x1b])
    escape_comes_last(keymap, reading.stepped(keymap))
  }
}

// A sequence releases all that was held, and is then one event, unless the table knows it.
pub proof fn sequence_is_one_step(keymap: Keymap, reading: Reading, bytes: [u8]) {
  require reading.is_valid(), is_sequence(bytes), not is_in_table(keymap.rows, bytes)
  decreases reading.held.size

  spec before = reading.flushed(keymap)
  spec step = first_step(keymap, before.context, bytes)
  claim reading.holding(bytes).settled(keymap)
    == Reading { events: before.events + [step.detailed], held: [], context: step.context }

  sequence_is_one_item(bytes)
  row_stops_short(keymap.rows, reading.held, bytes)
  if not reading.held.is_empty() {
    item_ends_before(reading.held, bytes)
    row_ends_before(keymap.rows, reading.held, bytes[..bytes.size - 1])
    step_stays(keymap, reading, bytes)
    sequence_is_one_step(keymap, reading.stepped(keymap), bytes)
  }
}

pub proof fn cutting_off_keeps_answers(keymap: Keymap, reading: Reading) {
  decreases reading.held.size

  spec before = pastes_and_replies(reading.events)
  spec after = pastes_and_replies(reading.cut_off(keymap).events)
  claim before.is_prefix_of(after)
  claim after.size > before.size or reading.cut_off(keymap).context == reading.context

  if not reading.held.is_empty() { cutting_off_keeps_answers(keymap, reading.stepped(keymap)) }
}

// Bytes that were discarded already give nothing more.
pub proof fn cutting_off_again(keymap: Keymap, reading: Reading) {
  require reading.is_valid(), reading.discarded == reading.held.size
  decreases reading.held.size

  spec again = reading.cut_off(keymap)
  claim again.events == reading.events and again.context == reading.context
  claim if awaits_rest(keymap, reading.held) { again == reading }

  if not reading.held.is_empty() { cutting_off_again(keymap, reading.stepped(keymap)) }
}
