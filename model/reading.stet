// Says for the claims what comes of the bytes that aren't pasted. reader.stet is proved to agree.

import /src/events { DetailedEvent }
import /src/keymap { Keymap }
import /src/reader { Pause, PauseLength, Pending }
import ./grammar { ends_in_half_terminator, first_item, has_unfinished_item, is_begun }
import ./interpreting { Context, first_step, lost_size }
import ./rows { key_of, starts_longer_row }

pub spec data Reading {
  // The events that are ready.
  events: [DetailedEvent],
  // The bytes that haven't been reported yet.
  held: [u8],
  // How many of those were discarded. They're only kept to recognize their rest.
  discarded: Int = 0,
  // The pause after each of the others. Those past the end of this list were brief.
  pauses: [Pause] = [],
  context: Context,
}

pub spec fn Reading.is_valid(self) -> Bool {
  0 <= @discarded and @discarded + @pauses.size <= @held.size
}

pub spec fn Reading.holding(self, more: [u8]) -> Reading { Reading { ..self, held: @held + more } }

// Notes a pause after the last byte that's held.
pub spec fn Reading.pausing(self, pause: Pause) -> Reading {
  claim if @is_valid() { result.is_valid() }

  count = @held.size - @discarded
  if pause.length is :brief or @pauses.size >= count { return self }
  between = range_list(@pauses.size, count - 1).map(_ => Pause {})
  Reading { ..self, pauses: @pauses + between + [pause] }
}

pub spec fn Reading.with_earlier(self, events: [DetailedEvent]) -> Reading {
  Reading { ..self, events: events + @events }
}

pub spec fn Reading.without_last(self, count: Int) -> Reading {
  require count >= 0

  size = max(@held.size - count, 0)
  Reading {
    ..self,
    held: @held[..size],
    discarded: min(@discarded, size),
    pauses: @pauses[..(size - @discarded).clamp(0, @pauses.size)],
  }
}

// Lets go of the first `size` bytes.
pub spec fn Reading.past(self, size: Int) -> Reading {
  require 0 <= size <= @held.size

  Reading {
    ..self,
    held: @held[size..],
    discarded: max(@discarded - size, 0),
    pauses: @pauses[(size - @discarded).clamp(0, @pauses.size)..],
  }
}

// Reports the first item, unless a discard took it.
pub spec fn Reading.stepped(self, keymap: Keymap) -> Reading {
  opaque

  require not @held.is_empty()
  claim result.held.size < @held.size and result.held == @held[@held.size - result.held.size..]
  claim result.discarded == max(@discarded - (@held.size - result.held.size), 0)
  claim result.pauses.size <= @pauses.size
  claim @events.is_prefix_of(result.events)
  claim if @is_valid() { result.is_valid() }

  if @discarded > 0 and lost_size(keymap, @context, @held, @discarded) is some(size) {
    return @past(size)
  }

  end = @first_expiry(keymap) else return @reporting(keymap, @held.size)
  @expired_at(end).reporting(keymap, end)
}

// Once a wait has expired, it's over for all the bytes before it.
pub spec fn Reading.expired_at(self, end: Int) -> Reading {
  require 0 < end <= @pauses.size

  ended = Pause { ..@pauses[end - 1], has_ended_wait: true }
  Reading { ..self, pauses: @pauses.with_item_at(end - 1, ended) }
}

// Reports the first item of the bytes before `end`.
pub spec fn Reading.reporting(self, keymap: Keymap, end: Int) -> Reading {
  require 0 < end <= @held.size

  step = first_step(keymap, @context, @held[..end])
  Reading { ..@past(step.size), events: @events + [step.detailed], context: step.context }
}

// Where a wait would have expired, had the held bytes come by themselves.
pub spec fn Reading.first_expiry(self, keymap: Keymap) -> Int? {
  claim if @held.first() == 0x1b { result is none }

  if @discarded > 0 { none } else { expiry_from(keymap, @held, @pauses, 1) }
}

spec fn expiry_from(keymap: Keymap, held: [u8], pauses: [Pause], from: Int) -> Int? {
  require from >= 1
  decreases pauses.size + 1 - from
  claim if result is some(end) {
    from <= end <= min(held.size, pauses.size) and expires(keymap, held, pauses, 0, end)
  }

  claim every end in from..(result else held.size + 1) { not expires(keymap, held, pauses, 0, end) }

  if from > pauses.size { return none }
  if expires(keymap, held, pauses, 0, from) { return from }
  expiry_from(keymap, held, pauses, from + 1)
}

// True if the bytes from `start` to `end` would have waited by themselves, and not for as long as
// the pause after them.
pub spec fn expires(keymap: Keymap, held: [u8], pauses: [Pause], start: Int, end: Int) -> Bool {
  0 <= start < end <= min(held.size, pauses.size)
    and ends_wait(keymap, held[start..end], pauses[end - 1])
}

// Bytes that include an ESC only have the wait that they were given.
pub spec fn ends_wait(keymap: Keymap, bytes: [u8], pause: Pause) -> Bool {
  opaque

  claim if result { pause != Pause {} and not bytes.has(0x1b) }

  wait: PauseLength = if pending_of(keymap, bytes) is :unfinished {
    :past_sequence
  } else {
    :past_escape
  }

  not bytes.is_empty()
    and not bytes.has(0x1b)
    and (first_item(bytes).is_open or starts_longer_row(keymap.rows, bytes))
    and (pause.length == wait or pause.has_ended_wait)
}

// True if there's a first item, and no more input could change it.
pub spec fn Reading.can_step(self, keymap: Keymap) -> Bool {
  if @held.is_empty() { return false }
  is_open =
    first_item(@held).is_open or starts_longer_row(keymap.rows, @held) and @may_wait_for_row()
  not is_open or @first_expiry(keymap) is not none
}

// Discarded bytes only wait for the rest of a row if there's an ESC among them.
pub spec fn Reading.may_wait_for_row(self) -> Bool {
  @discarded <= 0 or @held[..min(@discarded, @held.size)].has(0x1b)
}

// True if `held` may be left after a discard, to recognize its rest.
pub spec fn awaits_rest(keymap: Keymap, held: [u8]) -> Bool {
  opaque

  held.is_empty()
    or first_item(held).is_open
    or held.has(0x1b) and starts_longer_row(keymap.rows, held)
}

// True if anything is held but what a discard takes.
pub spec fn has_event(keymap: Keymap, context: Context, held: [u8], discarded: Int) -> Bool {
  decreases held.size
  claim if result { discarded < held.size }

  if held.is_empty() or discarded <= 0 { return not held.is_empty() }
  size = lost_size(keymap, context, held, discarded) else return true
  has_event(keymap, context, held[size..], max(discarded - size, 0))
}

// What's held is unfinished if it's no key as it stands, and doesn't end in ESC.
pub spec fn pending_of(keymap: Keymap, held: [u8]) -> Pending {
  if ends_in_half_terminator(held) { return :half_terminator }
  if held.last() == 0x1b or key_of(keymap.rows, held) is not none { return :possible_key }
  if has_unfinished_item(held) { :unfinished } else { :possible_key }
}

// Reports each item that more input couldn't change.
pub spec fn Reading.settled(self, keymap: Keymap) -> Reading {
  decreases @held.size
  claim result.held.size <= @held.size and result.held == @held[@held.size - result.held.size..]
  claim @events.is_prefix_of(result.events)
  claim if @is_valid() {
    result.is_valid() and result.discarded == max(@discarded - (@held.size - result.held.size), 0)
  }

  claim if result.discarded == result.held.size { awaits_rest(keymap, result.held) }

  if @can_step(keymap) { @stepped(keymap).settled(keymap) } else { self }
}

// Reports all that's held and wasn't discarded.
pub spec fn Reading.flushed(self, keymap: Keymap) -> Reading {
  decreases @held.size
  claim result.held.is_empty() and @events.is_prefix_of(result.events)
  claim (result.events.size > @events.size) == has_event(keymap, @context, @held, @discarded)
  claim if @is_valid() { result.is_valid() }

  if @held.is_empty() { self } else { @stepped(keymap).flushed(keymap) }
}

// Reports each item up to one that's open. What stays held is discarded. That's the open item, or
// all from the start of a row that has reached an ESC and may go on.
pub spec fn Reading.cut_off(self, keymap: Keymap) -> Reading {
  decreases @held.size
  claim result.held.size <= @held.size and result.held == @held[@held.size - result.held.size..]
  claim result.pauses.is_empty() and result.discarded == result.held.size
  claim awaits_rest(keymap, result.held)
  claim @events.is_prefix_of(result.events)

  kept = Reading { ..self, discarded: @held.size, pauses: [] }
  if @held.is_empty() or first_item(@held).is_open { return kept }
  rest = @stepped(keymap).cut_off(keymap)
  if not @held.has(0x1b) or not starts_longer_row(keymap.rows, @held) { return rest }
  Reading { ..kept, events: rest.events, context: rest.context }
}

// True if the last `count` bytes that are held are a sequence that has only begun.
pub spec fn Reading.ends_in_begun(self, count: Int) -> Bool {
  0 < count <= @held.size and is_begun(@held[@held.size - count..])
}
