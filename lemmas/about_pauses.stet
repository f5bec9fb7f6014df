// Lemmas about which pauses among held bytes make a difference.

import /model/decoding { Decoding }
import /model/grammar { is_sequence }
import /model/pasting { open_paste }
import /model/pausing { agree, are_alike, end_same_waits, ends_own_wait, give_the_same }
import /model/reading { Reading, expires }
import /src/keymap { Keymap }
import /src/reader { Pause }
import ./about_decoding { after_typing }
import ./about_grammar { item_ends_before, sequence_is_one_item }
import ./about_reading { begun_stays_held, same_expiry, step_before }
import ./about_rows { row_ends_before }

pub proof fn alike_through(keymap: Keymap, one: Decoding, middle: Decoding, other: Decoding) {
  require are_alike(keymap, one, middle, 0), are_alike(keymap, other, middle, 0)
  claim are_alike(keymap, one, other, 0) and give_the_same(keymap, one, other)

  flushing_agrees(keymap, one.reading, middle.reading, 0, 0)
}

// True if `tail` is 0, or the last `tail` bytes are a sequence or its start, unless that's been
// read.
spec fn is_sequence_last(reading: Reading, tail: Int) -> Bool {
  held = reading.held
  tail == 0
    or tail > 0 and held.is_empty()
    or reading.ends_in_begun(tail)
    or 0 < tail <= held.size and is_sequence(held[held.size - tail..])
}

proof fn sequence_stays_last(keymap: Keymap, reading: Reading, tail: Int) {
  require reading.is_valid(), not reading.held.is_empty(), is_sequence_last(reading, tail)
  claim is_sequence_last(reading.stepped(keymap), tail)
    or tail == reading.held.size and reading.ends_in_begun(tail)

  held = reading.held
  if reading.ends_in_begun(tail) {
    if tail < held.size { step_before(keymap, reading, tail) }
  } else if tail > 0 {
    before = held[..held.size - tail]
    bytes = held[held.size - tail..]
    if not before.is_empty() {
      item_ends_before(before, bytes)
      row_ends_before(keymap.rows, before, bytes[..tail - 1])
    }

    left = reading.stepped(keymap).held
    prove left.is_empty() or left.size >= tail by { step_is_outside(keymap, reading, before.size) }
  }
}

proof fn step_is_outside(keymap: Keymap, reading: Reading, at: Int) {
  require 0 <= at < reading.held.size, reading.held[at] == 0x1b
  claim if reading.first_expiry(keymap) is some(end) { end <= at }
}

// Two lists of pauses that end the same waits in some bytes do so in any part of them.
proof fn part_agrees(
  keymap: Keymap,
  bytes: [u8],
  one: [Pause],
  other: [Pause],
  tail: Int,
  slack: Int,
  from: Int,
) {
  require end_same_waits(keymap, bytes, one, other, tail, slack), 0 <= from <= bytes.size

  spec one_part = one[min(from, one.size)..]
  spec other_part = other[min(from, other.size)..]
  claim end_same_waits(keymap, bytes[from..], one_part, other_part, tail, slack)

  prove every start in 0..bytes.size - from - tail {
    every end in 0..=bytes.size - from - slack {
      expires(keymap, bytes[from..], one_part, start, end)
        == expires(keymap, bytes[from..], other_part, start, end)
    }
  }
}

proof fn past_agrees(
  keymap: Keymap,
  one: Reading,
  other: Reading,
  tail: Int,
  slack: Int,
  size: Int,
) {
  require agree(keymap, one, other, tail, slack), 0 <= size <= one.held.size
  claim agree(keymap, one.past(size), other.past(size), tail, slack)

  from = max(size - one.discarded, 0)
  part_agrees(keymap, one.held[one.discarded..], one.pauses, other.pauses, tail, slack, from)
}

proof fn expiry_agrees(keymap: Keymap, one: Reading, other: Reading, tail: Int, slack: Int) {
  require agree(keymap, one, other, tail, slack), 0 <= slack <= 1, tail < one.held.size
  claim (one.first_expiry(keymap) else one.held.size)
    == (other.first_expiry(keymap) else one.held.size)
}

// The reading, once it has marked where its first wait expired.
spec fn marked(keymap: Keymap, reading: Reading) -> Reading {
  if reading.first_expiry(keymap) is some(end) { reading.expired_at(end) } else { reading }
}

proof fn marking_agrees(keymap: Keymap, one: Reading, other: Reading, tail: Int, slack: Int) {
  require agree(keymap, one, other, tail, slack), 0 <= slack <= 1, tail < one.held.size
  claim agree(keymap, marked(keymap, one), marked(keymap, other), tail, slack)
}

proof fn step_agrees(keymap: Keymap, one: Reading, other: Reading, tail: Int, slack: Int) {
  require agree(keymap, one, other, tail, slack), 0 <= slack <= 1, not one.held.is_empty()
  require tail < one.held.size or one.held[0] == 0x1b
  claim agree(keymap, one.stepped(keymap), other.stepped(keymap), tail, slack)

  if tail < one.held.size {
    expiry_agrees(keymap, one, other, tail, slack)
    marking_agrees(keymap, one, other, tail, slack)
  }

  next = one.stepped(keymap)
  size = one.held.size - next.held.size
  past_agrees(keymap, marked(keymap, one), marked(keymap, other), tail, slack, size)
}

proof fn flushing_agrees(keymap: Keymap, one: Reading, other: Reading, tail: Int, slack: Int) {
  require agree(keymap, one, other, tail, slack), 0 <= slack <= 1
  require is_sequence_last(one, tail), not one.ends_in_begun(tail)
  decreases one.held.size
  claim one.flushed(keymap) == other.flushed(keymap)

  if not one.held.is_empty() {
    step_agrees(keymap, one, other, tail, slack)
    sequence_stays_last(keymap, one, tail)
    flushing_agrees(keymap, one.stepped(keymap), other.stepped(keymap), tail, slack)
  }
}

proof fn settling_agrees(keymap: Keymap, one: Reading, other: Reading, tail: Int) {
  require agree(keymap, one, other, tail, 0), is_sequence_last(one, tail)
  decreases one.held.size
  claim agree(keymap, one.settled(keymap), other.settled(keymap), tail, 0)
  claim is_sequence_last(one.settled(keymap), tail)

  if tail < one.held.size { same_expiry(keymap, one, other) }

  if one.can_step(keymap) {
    step_agrees(keymap, one, other, tail, 0)
    sequence_stays_last(keymap, one, tail)
    settling_agrees(keymap, one.stepped(keymap), other.stepped(keymap), tail)
  }
}

proof fn holding_agrees(keymap: Keymap, one: Reading, other: Reading, tail: Int, byte: u8) {
  require agree(keymap, one, other, tail, 0)

  spec longer = if tail == 0 { 0 } else { tail + 1 }
  claim agree(keymap, one.holding([byte]), other.holding([byte]), longer, 0)
}

// A paste's start marker takes its pauses with it.
proof fn marker_agrees(keymap: Keymap, one: Reading, other: Reading, tail: Int) {
  require agree(keymap, one, other, tail, 0), tail <= 5
  claim one.without_last(5).flushed(keymap) == other.without_last(5).flushed(keymap)

  flushing_agrees(keymap, one.without_last(5), other.without_last(5), 0, 0)
}

// Decoders that are alike stay so, whatever comes.
pub proof fn alike_after(keymap: Keymap, one: Decoding, other: Decoding, bytes: [u8]) {
  require are_alike(keymap, one, other, 0)
  decreases bytes.size
  claim are_alike(keymap, one.after(keymap, bytes), other.after(keymap, bytes), 0)

  if bytes.last() is some(last) {
    earlier = bytes[..bytes.size - 1]
    alike_after(keymap, one, other, earlier)
    alike_after_byte(keymap, one.after(keymap, earlier), other.after(keymap, earlier), last)
  }
}

proof fn alike_after_byte(keymap: Keymap, one: Decoding, other: Decoding, byte: u8) {
  require are_alike(keymap, one, other, 0)
  claim are_alike(
    keymap,
    one.adding(keymap, byte).settled(keymap),
    other.adding(keymap, byte).settled(keymap),
    0,
  )

  holding_agrees(keymap, one.reading, other.reading, 0, byte)
  marker_agrees(keymap, one.reading, other.reading, 0)
  settling_agrees(keymap, one.adding(keymap, byte).reading, other.adding(keymap, byte).reading, 0)
}

// A pause makes no difference if it ends no wait, or if it's inside the sequence that's held last.
pub proof fn alike_after_pause(
  keymap: Keymap,
  one: Decoding,
  other: Decoding,
  tail: Int,
  pause: Pause,
) {
  require are_alike(keymap, one, other, tail), tail >= 0
  require not ends_own_wait(keymap, one.reading, pause) or one.reading.ends_in_begun(tail)
  claim are_alike(keymap, one.pausing(pause), other, tail)
}

// Nor does it if all that's held is released before more comes.
pub proof fn last_pause_is_ignored(keymap: Keymap, reading: Reading, pause: Pause) {
  require reading.is_valid()
  claim reading.pausing(pause).flushed(keymap) == reading.flushed(keymap)

  flushing_agrees(keymap, reading.pausing(pause), reading, 0, 1)
}

// So the last byte may as well be taken back and held again.
pub proof fn last_byte_has_no_pause(keymap: Keymap, reading: Reading) {
  require reading.is_valid(), reading.discarded < reading.held.size

  spec again = reading.without_last(1).holding([reading.held[reading.held.size - 1]])
  claim again.flushed(keymap) == reading.flushed(keymap)

  flushing_agrees(keymap, again, reading, 0, 1)
}

// Wherever a sequence is cut, all that has come of it is still held.
pub proof fn part_is_held(keymap: Keymap, state: Decoding, bytes: [u8], size: Int) {
  require state.is_valid(), open_paste(state.input) is none, is_sequence(bytes)
  require 0 < size < bytes.size

  spec after = state.after(keymap, bytes[..size]).reading
  claim after.held.size >= size and after.held[after.held.size - size..] == bytes[..size]
  claim after.ends_in_begun(size) and after.held.has(0x1b)

  after_typing(keymap, state, bytes[..size])
  begun_stays_held(keymap, state.reading, bytes[..size])
}

// `stalled` has had the first `cut` bytes of a sequence, with pauses, and then gets those up to
// `size`.
pub proof fn alike_in_sequence(
  keymap: Keymap,
  state: Decoding,
  stalled: Decoding,
  bytes: [u8],
  cut: Int,
  size: Int,
) {
  require state.is_valid(), open_paste(state.input) is none, is_sequence(bytes)
  require 0 < cut <= size <= bytes.size
  require are_alike(keymap, stalled, state.after(keymap, bytes[..cut]), cut)
  decreases size
  claim are_alike(
    keymap,
    stalled.after(keymap, bytes[cut..size]),
    state.after(keymap, bytes[..size]),
    size,
  )
  claim if cut < size == bytes.size {
    give_the_same(
      keymap,
      stalled.after(keymap, bytes[cut..size]),
      state.after(keymap, bytes[..size]),
    )
  }

  if size > cut {
    alike_in_sequence(keymap, state, stalled, bytes, cut, size - 1)
    one = stalled.after(keymap, bytes[cut..size - 1])
    other = state.after(keymap, bytes[..size - 1])
    byte = bytes[size - 1]
    next_of_sequence(keymap, state, bytes, size)
    alike_in_tail(keymap, one, other, size - 1, byte)
  }
}

proof fn next_of_sequence(keymap: Keymap, state: Decoding, bytes: [u8], size: Int) {
  require state.is_valid(), open_paste(state.input) is none, is_sequence(bytes)
  require 1 < size <= bytes.size

  spec before = state.after(keymap, bytes[..size - 1])
  spec longer = before.reading.holding([bytes[size - 1]])
  claim open_paste(before.input) is none
  claim open_paste(before.input + [bytes[size - 1]]) is none or size <= 6
  claim is_sequence_last(longer, size) and (size < bytes.size or not longer.ends_in_begun(size))

  part_is_held(keymap, state, bytes, size - 1)
  if size < bytes.size {
    part_is_held(keymap, state, bytes, size)
  } else {
    sequence_is_one_item(bytes)
  }
}

proof fn alike_in_tail(keymap: Keymap, one: Decoding, other: Decoding, tail: Int, byte: u8) {
  require are_alike(keymap, one, other, tail), tail > 0, open_paste(one.input) is none
  require open_paste(one.input + [byte]) is none or tail <= 5
  require is_sequence_last(other.reading.holding([byte]), tail + 1)

  spec one_after = one.adding(keymap, byte).settled(keymap)
  spec other_after = other.adding(keymap, byte).settled(keymap)
  claim are_alike(keymap, one_after, other_after, tail + 1)
  claim other.reading.holding([byte]).ends_in_begun(tail + 1)
    or give_the_same(keymap, one_after, other_after)

  if open_paste(one.input + [byte]) is none {
    longer = one.reading.holding([byte])
    holding_agrees(keymap, one.reading, other.reading, tail, byte)
    settling_agrees(keymap, longer, other.reading.holding([byte]), tail + 1)
    if not longer.ends_in_begun(tail + 1) {
      flushing_agrees(keymap, one_after.reading, other_after.reading, tail + 1, 0)
    }
  } else {
    marker_agrees(keymap, one.reading, other.reading, tail)
  }
}
