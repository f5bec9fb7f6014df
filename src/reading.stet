// Says for the claims what comes of the bytes that aren't pasted. reader.stet is proved to agree.

import ./events { DetailedEvent, escape_key, pastes_and_replies }
import ./grammar {
  begun_is_unfinished, closed_item_stays, ends_in_half_terminator, ends_in_string_text, first_item,
  has_unfinished_item, is_begun, is_sequence, is_string_up_to, item_ends_before,
  sequence_is_one_item, escape_closes_item, rest_is_open,
}
import ./interpreter { Context, escape_is_a_key, first_step, is_key_already }
import ./keymap { Keymap }
import ./reader { Pending }
import ./rows {
  is_in_table, key_of, longest_row_stays, row_ends_before, row_stops_short, starts_longer_row,
}

pub spec data Reading {
  // The events that are ready.
  events: [DetailedEvent],
  // The bytes that haven't been reported yet.
  held: [u8],
  // How many of those were discarded. They're only kept to recognize the rest of their item.
  discarded: Int = 0,
  context: Context,
}

// Discarded bytes are the start of an item that's still open.
pub spec fn Reading.is_valid(self) -> Bool {
  0 <= @discarded <= @held.size and (@discarded == 0 or first_item(@held).is_open)
}

pub spec fn Reading.without_discarded(self) -> Reading {
  if @discarded == 0 { return self }
  Reading { ..self, held: @held[@discarded.clamp(0, @held.size)..], discarded: 0 }
}

pub spec fn Reading.holding(self, more: [u8]) -> Reading { Reading { ..self, held: @held + more } }

pub spec fn Reading.with_earlier(self, events: [DetailedEvent]) -> Reading {
  Reading { ..self, events: events + @events }
}

pub spec fn Reading.without_last(self, count: Int) -> Reading {
  require count >= 0

  kept = @without_discarded()
  Reading { ..kept, held: kept.held[..max(kept.held.size - count, 0)] }
}

// Reports the first item.
pub spec fn Reading.stepped(self, keymap: Keymap) -> Reading {
  require not @held.is_empty()

  step = first_step(keymap, @context, @held)
  Reading { events: @events + [step.detailed], held: @held[step.size..], context: step.context }
}

// True if there's a first item, and no more input could change it.
pub spec fn Reading.can_step(self, keymap: Keymap) -> Bool {
  not @held.is_empty()
    and not first_item(@held).is_open
    and not starts_longer_row(keymap.rows, @held)
}

// What's held is unfinished if it's no key as it stands, and doesn't end in ESC.
pub spec fn pending_of(keymap: Keymap, held: [u8]) -> Pending {
  if ends_in_half_terminator(held) { return :half_terminator }
  if held.last() == 0x1b or key_of(keymap.rows, held) is not none { return :possible_key }
  if has_unfinished_item(held) { :unfinished } else { :possible_key }
}

// Reports each item that more input couldn't change.
pub spec fn Reading.settled(self, keymap: Keymap) -> Reading {
  decreases @held.size
  claim result.held.size <= @held.size and result.held == @held[@held.size - result.held.size..]
  claim @events.is_prefix_of(result.events)
  claim if @is_valid() { result.is_valid() and result.discarded == @discarded }

  if @can_step(keymap) { @stepped(keymap).settled(keymap) } else { self }
}

// Reports all that's held and wasn't discarded.
pub spec fn Reading.flushed(self, keymap: Keymap) -> Reading {
  decreases @held.size + Int(@discarded != 0)
  claim result.held.is_empty() and result.discarded == 0 and @events.is_prefix_of(result.events)

  if @discarded != 0 { return @without_discarded().flushed(keymap) }
  if @held.is_empty() { self } else { @stepped(keymap).flushed(keymap) }
}

// Reports each item up to one that's open, and discards the rest.
pub spec fn Reading.cut_off(self, keymap: Keymap) -> Reading {
  decreases @held.size
  claim result.held.size <= @held.size and result.held == @held[@held.size - result.held.size..]
  claim result.is_valid() and result.discarded == result.held.size
  claim @events.is_prefix_of(result.events)

  if @held.is_empty() or first_item(@held).is_open {
    return Reading { ..self, discarded: @held.size }
  }

  @stepped(keymap).cut_off(keymap)
}

// Ends the discarded item, if the last byte that's held has closed it.
pub spec fn Reading.followed(self, keymap: Keymap) -> Reading {
  decreases @held.size
  claim result.held.size <= @held.size and result.held == @held[@held.size - result.held.size..]
  claim if 0 <= @discarded <= @held.size { result.is_valid() }
  claim @events.is_prefix_of(result.events)

  if not (0 < @discarded <= @held.size) or first_item(@held).is_open { return self }
  @past_discarded_item(keymap).followed(keymap)
}

// An item that was finished goes whole, and is reported only if it's a reply. Of one that wasn't,
// or that would join new typing to old, just the discarded bytes go.
pub spec fn Reading.past_discarded_item(self, keymap: Keymap) -> Reading {
  require 0 < @discarded <= @held.size

  item = first_item(@held)
  if item.size < @held.size or item.shape is :broken {
    size = min(item.size, @discarded)
    return Reading { ..self, held: @held[size..], discarded: @discarded - size }
  }

  step = first_step(keymap, @context, @held)
  is_typing = item.shape is :escaped and @discarded == 1
    or step.detailed.event is :key(_) and is_key_already(keymap, @context, @held[..@discarded])
  Reading {
    events: if step.detailed.event is :reply(_) { @events + [step.detailed] } else { @events },
    held: if is_typing { @held[@discarded..] } else { [] },
    context: step.context,
  }
}

// To report what's complete before more input comes makes no difference afterward.
pub proof fn settling_early(keymap: Keymap, reading: Reading, more: [u8]) {
  decreases reading.held.size
  claim reading.settled(keymap).holding(more).settled(keymap)
    == reading.holding(more).settled(keymap)

  if reading.can_step(keymap) {
    closed_item_stays(reading.held, more)
    longest_row_stays(keymap.rows, reading.held, more)
    prove reading.holding(more).stepped(keymap) == reading.stepped(keymap).holding(more)
    settling_early(keymap, reading.stepped(keymap), more)
  }
}

// A sequence that has only begun doesn't change how the bytes before it are read.
proof fn step_before(keymap: Keymap, reading: Reading, next: [u8]) {
  require not reading.held.is_empty(), is_begun(next)
  claim reading.holding(next).stepped(keymap) == reading.stepped(keymap).holding(next)

  item_ends_before(reading.held, next)
  row_ends_before(keymap.rows, reading.held, next)
}

// It stays held, so it can be taken back as if it had never come.
pub proof fn begun_stays_held(keymap: Keymap, reading: Reading, next: [u8]) {
  require reading.discarded == 0, is_begun(next)
  decreases reading.held.size

  spec after = reading.holding(next).settled(keymap)
  claim after.held.size >= next.size
  claim after.without_last(next.size).flushed(keymap) == reading.flushed(keymap)

  if not reading.held.is_empty() and reading.holding(next).can_step(keymap) {
    step_before(keymap, reading, next)
    begun_stays_held(keymap, reading.stepped(keymap), next)
  }
}

// Once it can't be a key, it gets the longer wait.
pub proof fn begun_is_no_key(keymap: Keymap, reading: Reading, next: [u8]) {
  require reading.discarded == 0
  require is_begun(next), next.size > 2, next.last() != 0x1b, key_of(keymap.rows, next) is none

  spec held = reading.holding(next).settled(keymap).held
  claim pending_of(keymap, held) is :unfinished

  begun_stays_held(keymap, reading, next)
  before = held[..held.size - next.size]
  begun_is_unfinished(before, next)
  if not before.is_empty() { row_ends_before(keymap.rows, before, next) }
}

// An ESC may be half of a terminator exactly when it follows a string's text that's held.
pub proof fn escape_after_text(keymap: Keymap, reading: Reading) {
  require reading.discarded == 0

  spec held = reading.holding([0x1b]).settled(keymap).held
  claim ends_in_half_terminator(held) == ends_in_string_text(reading.held)

  prove every start in 0..reading.held.size - 2 {
    if is_string_up_to(reading.held[start..], reading.held.size - start) {
      ends_in_half_terminator(held)
    }
  } by {
    string_stays_held(
      keymap,
      Reading { ..reading, held: reading.held[..start] },
      reading.held[start..],
    )
  }
}

// A string that has some text stays held with the ESC after it, whatever is before it.
pub proof fn string_stays_held(keymap: Keymap, reading: Reading, string: [u8]) {
  require reading.discarded == 0, string.size > 2, is_string_up_to(string, string.size)

  spec held = reading.holding(string + [0x1b]).settled(keymap).held
  claim ends_in_half_terminator(held)

  begun_stays_held(keymap, reading, string + [0x1b])
}

// What's read doesn't depend on the events before it.
pub proof fn earlier_events_are_ignored(keymap: Keymap, reading: Reading, events: [DetailedEvent]) {
  decreases reading.held.size + Int(reading.discarded != 0)
  claim reading.with_earlier(events).settled(keymap) == reading.settled(keymap).with_earlier(events)
  claim reading.with_earlier(events).flushed(keymap) == reading.flushed(keymap).with_earlier(events)

  if reading.discarded != 0 {
    earlier_events_are_ignored(keymap, reading.without_discarded(), events)
  }

  if not reading.held.is_empty() {
    prove reading.with_earlier(events).stepped(keymap)
      == reading.stepped(keymap).with_earlier(events)
    earlier_events_are_ignored(keymap, reading.stepped(keymap), events)
  }
}

// An ESC that's held last comes out as one Escape, after what would have come without it.
pub proof fn escape_comes_last(keymap: Keymap, reading: Reading) {
  require reading.discarded == 0
  decreases reading.held.size
  claim reading.holding([0x1b]).flushed(keymap).events
    == reading.flushed(keymap).events + [escape_key]

  if reading.held.is_empty() {
    escape_is_a_key(keymap, reading.context)  // Only the ESC is left.
  } else {
    step_before(keymap, reading, [0x1b])
    escape_comes_last(keymap, reading.stepped(keymap))
  }
}

// A sequence releases all that was held, and is then one event, unless the table knows it.
pub proof fn sequence_is_one_step(keymap: Keymap, reading: Reading, bytes: [u8]) {
  require reading.discarded == 0, is_sequence(bytes), not is_in_table(keymap.rows, bytes)
  decreases reading.held.size

  spec before = reading.flushed(keymap)
  spec step = first_step(keymap, before.context, bytes)
  claim reading.holding(bytes).settled(keymap)
    == Reading { events: before.events + [step.detailed], held: [], context: step.context }

  sequence_is_one_item(bytes)
  row_stops_short(keymap.rows, reading.held, bytes)
  if not reading.held.is_empty() {
    item_ends_before(reading.held, bytes)
    row_ends_before(keymap.rows, reading.held, bytes[..bytes.size - 1])
    prove reading.holding(bytes).stepped(keymap) == reading.stepped(keymap).holding(bytes)
    sequence_is_one_step(keymap, reading.stepped(keymap), bytes)
  }
}

pub proof fn following_ignores_events(keymap: Keymap, reading: Reading, events: [DetailedEvent]) {
  decreases reading.held.size
  claim reading.with_earlier(events).followed(keymap)
    == reading.followed(keymap).with_earlier(events)

  if 0 < reading.discarded <= reading.held.size {
    following_ignores_events(keymap, reading.past_discarded_item(keymap), events)
  }
}

// An ESC ends a discarded item, unless it may be half of a string's terminator.
pub proof fn escape_ends_discarded(keymap: Keymap, reading: Reading) {
  require reading.is_valid(), reading.discarded > 0
  claim reading.holding([0x1b]).followed(keymap)
    == if is_string_up_to(reading.held, reading.held.size) {
      reading.holding([0x1b])
    } else {
      reading.without_discarded().holding([0x1b])
    }

  escape_closes_item(reading.held)
  size = first_item(reading.held).size
  if size < reading.discarded {
    rest_is_open(reading.held)
    escape_closes_item(reading.held[size..])
    next = reading.holding([0x1b]).past_discarded_item(keymap)
    prove next.held == reading.held[size..] + [0x1b]
    prove next.followed(keymap) == reading.without_discarded().holding([0x1b])
  }
}

// Then any byte but a backslash ends it.
pub proof fn byte_ends_discarded_string(keymap: Keymap, reading: Reading, byte: u8) {
  require reading.is_valid(), is_string_up_to(reading.held, reading.held.size), byte != '\\'
  claim reading.holding([0x1b]).holding([byte]).followed(keymap)
    == reading.without_discarded().holding([0x1b]).holding([byte])
}

pub proof fn cutting_off_keeps_answers(keymap: Keymap, reading: Reading) {
  decreases reading.held.size

  spec before = pastes_and_replies(reading.events)
  spec after = pastes_and_replies(reading.cut_off(keymap).events)
  claim before.is_prefix_of(after)
  claim after.size > before.size or reading.cut_off(keymap).context == reading.context

  if not reading.held.is_empty() { cutting_off_keeps_answers(keymap, reading.stepped(keymap)) }
}
