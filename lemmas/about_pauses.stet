// Lemmas about which pauses among held bytes make a difference.

import /model/decoding { Decoding }
import /model/grammar { is_sequence }
import /model/pasting { open_paste }
import /model/pausing {
  Ignored, ends_own_wait, expire_alike, have_same_events, pauses_expire_alike,
  readings_expire_alike,
}
import /model/reading { Reading }
import /src/keymap { Keymap }
import /src/reader { Pause }
import ./about_decoding { after_typing }
import ./about_grammar { item_ends_before, sequence_is_one_item }
import ./about_reading { begun_stays_held, same_expiry, step_before }
import ./about_rows { row_ends_before }

pub proof fn alike_through(keymap: Keymap, one: Decoding, middle: Decoding, other: Decoding) {
  require expire_alike(keymap, one, middle, Ignored {}),
    expire_alike(keymap, other, middle, Ignored {})
  claim expire_alike(keymap, one, other, Ignored {}) and have_same_events(keymap, one, other)

  flushing_is_alike(keymap, one.reading, middle.reading, Ignored {})
}

// True if `tail_size` is 0, or the last `tail_size` bytes are a sequence or its start, unless
// that's been read.
spec fn is_sequence_last(reading: Reading, tail_size: Int) -> Bool {
  held = reading.held
  tail_size == 0
    or tail_size > 0 and held.is_empty()
    or reading.ends_in_begun(tail_size)
    or 0 < tail_size <= held.size and is_sequence(held[held.size - tail_size..])
}

proof fn sequence_stays_last(keymap: Keymap, reading: Reading, tail_size: Int) {
  require reading.is_valid(), not reading.held.is_empty(), is_sequence_last(reading, tail_size)
  claim is_sequence_last(reading.stepped(keymap), tail_size)
    or tail_size == reading.held.size and reading.ends_in_begun(tail_size)

  held = reading.held
  if reading.ends_in_begun(tail_size) {
    if tail_size < held.size { step_before(keymap, reading, tail_size) }
  } else if tail_size > 0 {
    before = held[..held.size - tail_size]
    bytes = held[held.size - tail_size..]
    if not before.is_empty() {
      item_ends_before(before, bytes)
      row_ends_before(keymap.rows, before, bytes[..tail_size - 1])
    }

    left = reading.stepped(keymap).held
    prove left.is_empty() or left.size >= tail_size by {
      step_is_outside(keymap, reading, before.size)
    }
  }
}

proof fn step_is_outside(keymap: Keymap, reading: Reading, at: Int) {
  require 0 <= at < reading.held.size, reading.held[at] == 0x1b
  claim if reading.first_expiry(keymap) is some(end) { end <= at }
}

// Two lists of pauses that end the same waits in some bytes do so in any part of them.
proof fn part_is_alike(
  keymap: Keymap,
  bytes: [u8],
  one: [Pause],
  other: [Pause],
  ignored: Ignored,
  from: Int,
) {
  require pauses_expire_alike(keymap, bytes, one, other, ignored), 0 <= from <= bytes.size

  spec one_part = one[min(from, one.size)..]
  spec other_part = other[min(from, other.size)..]
  claim pauses_expire_alike(keymap, bytes[from..], one_part, other_part, ignored)
}

proof fn past_is_alike(keymap: Keymap, one: Reading, other: Reading, ignored: Ignored, size: Int) {
  require readings_expire_alike(keymap, one, other, ignored), 0 <= size <= one.held.size
  claim readings_expire_alike(keymap, one.past(size), other.past(size), ignored)

  from = max(size - one.discarded, 0)
  part_is_alike(keymap, one.held[one.discarded..], one.pauses, other.pauses, ignored, from)
}

proof fn expiry_is_alike(keymap: Keymap, one: Reading, other: Reading, ignored: Ignored) {
  require readings_expire_alike(keymap, one, other, ignored), ignored.tail_size < one.held.size
  claim (one.first_expiry(keymap) else one.held.size)
    == (other.first_expiry(keymap) else one.held.size)
}

// The reading, once it has marked where its first wait expired.
spec fn marked(keymap: Keymap, reading: Reading) -> Reading {
  if reading.first_expiry(keymap) is some(end) { reading.expired_at(end) } else { reading }
}

proof fn marking_is_alike(keymap: Keymap, one: Reading, other: Reading, ignored: Ignored) {
  require readings_expire_alike(keymap, one, other, ignored), ignored.tail_size < one.held.size
  claim readings_expire_alike(keymap, marked(keymap, one), marked(keymap, other), ignored)
}

proof fn step_is_alike(keymap: Keymap, one: Reading, other: Reading, ignored: Ignored) {
  require readings_expire_alike(keymap, one, other, ignored), not one.held.is_empty()
  require ignored.tail_size < one.held.size or one.held[0] == 0x1b
  claim readings_expire_alike(keymap, one.stepped(keymap), other.stepped(keymap), ignored)

  if ignored.tail_size < one.held.size {
    expiry_is_alike(keymap, one, other, ignored)
    marking_is_alike(keymap, one, other, ignored)
  }

  next = one.stepped(keymap)
  size = one.held.size - next.held.size
  past_is_alike(keymap, marked(keymap, one), marked(keymap, other), ignored, size)
}

proof fn flushing_is_alike(keymap: Keymap, one: Reading, other: Reading, ignored: Ignored) {
  require readings_expire_alike(keymap, one, other, ignored)
  require is_sequence_last(one, ignored.tail_size), not one.ends_in_begun(ignored.tail_size)
  decreases one.held.size
  claim one.flushed(keymap) == other.flushed(keymap)

  if not one.held.is_empty() {
    step_is_alike(keymap, one, other, ignored)
    sequence_stays_last(keymap, one, ignored.tail_size)
    flushing_is_alike(keymap, one.stepped(keymap), other.stepped(keymap), ignored)
  }
}

proof fn settling_is_alike(keymap: Keymap, one: Reading, other: Reading, tail_size: Int) {
  require readings_expire_alike(keymap, one, other, Ignored { tail_size }),
    is_sequence_last(one, tail_size)
  decreases one.held.size
  claim readings_expire_alike(keymap, one.settled(keymap), other.settled(keymap), Ignored {
    tail_size,
  })

  claim is_sequence_last(one.settled(keymap), tail_size)

  if tail_size < one.held.size { same_expiry(keymap, one, other) }

  if one.can_step(keymap) {
    step_is_alike(keymap, one, other, Ignored { tail_size })
    sequence_stays_last(keymap, one, tail_size)
    settling_is_alike(keymap, one.stepped(keymap), other.stepped(keymap), tail_size)
  }
}

proof fn holding_is_alike(keymap: Keymap, one: Reading, other: Reading, tail_size: Int, byte: u8) {
  require readings_expire_alike(keymap, one, other, Ignored { tail_size })

  spec longer = if tail_size == 0 { 0 } else { tail_size + 1 }
  claim readings_expire_alike(keymap, one.holding([byte]), other.holding([byte]), Ignored {
    tail_size: longer,
  })
}

// A paste's start marker takes its pauses with it.
proof fn marker_is_alike(keymap: Keymap, one: Reading, other: Reading, tail_size: Int) {
  require readings_expire_alike(keymap, one, other, Ignored { tail_size }), tail_size <= 5
  claim one.without_last(5).flushed(keymap) == other.without_last(5).flushed(keymap)

  flushing_is_alike(keymap, one.without_last(5), other.without_last(5), Ignored {})
}

// Decoders that expire alike go on doing so, whatever comes.
pub proof fn alike_after(keymap: Keymap, one: Decoding, other: Decoding, bytes: [u8]) {
  require expire_alike(keymap, one, other, Ignored {})
  decreases bytes.size
  claim expire_alike(keymap, one.after(keymap, bytes), other.after(keymap, bytes), Ignored {})

  if bytes.last() is some(last) {
    earlier = bytes[..bytes.size - 1]
    alike_after(keymap, one, other, earlier)
    alike_after_byte(keymap, one.after(keymap, earlier), other.after(keymap, earlier), last)
  }
}

proof fn alike_after_byte(keymap: Keymap, one: Decoding, other: Decoding, byte: u8) {
  require expire_alike(keymap, one, other, Ignored {})
  claim expire_alike(
    keymap,
    one.adding(keymap, byte).settled(keymap),
    other.adding(keymap, byte).settled(keymap),
    Ignored {},
  )

  holding_is_alike(keymap, one.reading, other.reading, tail_size: 0, byte: byte)
  marker_is_alike(keymap, one.reading, other.reading, tail_size: 0)
  settling_is_alike(
    keymap,
    one.adding(keymap, byte).reading,
    other.adding(keymap, byte).reading,
    tail_size: 0,
  )
}

// A pause makes no difference if it ends no wait, or if it's inside the sequence that's held last.
pub proof fn alike_after_pause(
  keymap: Keymap,
  one: Decoding,
  other: Decoding,
  pause: Pause,
  tail_size: Int,
) {
  require expire_alike(keymap, one, other, Ignored { tail_size }), tail_size >= 0
  require not ends_own_wait(keymap, one.reading, pause) or one.reading.ends_in_begun(tail_size)
  claim expire_alike(keymap, one.pausing(pause), other, Ignored { tail_size })
}

// Nor does it if all that's held is released before more comes.
pub proof fn last_pause_is_ignored(keymap: Keymap, reading: Reading, pause: Pause) {
  require reading.is_valid()
  claim reading.pausing(pause).flushed(keymap) == reading.flushed(keymap)

  flushing_is_alike(keymap, reading.pausing(pause), reading, Ignored { last_pause: true })
}

// So the last byte may as well be taken back and held again.
pub proof fn last_byte_has_no_pause(keymap: Keymap, reading: Reading) {
  require reading.is_valid(), reading.discarded < reading.held.size

  spec again = reading.without_last(1).holding([reading.held[reading.held.size - 1]])
  claim again.flushed(keymap) == reading.flushed(keymap)

  flushing_is_alike(keymap, again, reading, Ignored { last_pause: true })
}

// Wherever a sequence is cut, all that has come of it is still held.
pub proof fn part_is_held(keymap: Keymap, state: Decoding, bytes: [u8], size: Int) {
  require state.is_valid(), open_paste(state.input) is none, is_sequence(bytes)
  require 0 < size < bytes.size

  spec after = state.after(keymap, bytes[..size]).reading
  claim after.held.size >= size and after.held[after.held.size - size..] == bytes[..size]
  claim after.ends_in_begun(size) and after.held.has(0x1b)

  after_typing(keymap, state, bytes[..size])
  begun_stays_held(keymap, state.reading, bytes[..size])
}

// `stalled` has had the first `cut` bytes of a sequence, with pauses, and then gets those up to
// `size`.
pub proof fn alike_in_sequence(
  keymap: Keymap,
  state: Decoding,
  stalled: Decoding,
  bytes: [u8],
  cut: Int,
  size: Int,
) {
  require state.is_valid(), open_paste(state.input) is none, is_sequence(bytes)
  require 0 < cut <= size <= bytes.size
  require expire_alike(keymap, stalled, state.after(keymap, bytes[..cut]), Ignored {
    tail_size: cut,
  })

  decreases size
  claim expire_alike(
    keymap,
    stalled.after(keymap, bytes[cut..size]),
    state.after(keymap, bytes[..size]),
    Ignored { tail_size: size },
  )
  claim if cut < size == bytes.size {
    have_same_events(
      keymap,
      stalled.after(keymap, bytes[cut..size]),
      state.after(keymap, bytes[..size]),
    )
  }

  if size > cut {
    alike_in_sequence(keymap, state, stalled, bytes, cut, size - 1)
    one = stalled.after(keymap, bytes[cut..size - 1])
    other = state.after(keymap, bytes[..size - 1])
    byte = bytes[size - 1]
    next_of_sequence(keymap, state, bytes, size)
    alike_in_tail(keymap, one, other, size - 1, byte)
  }
}

proof fn next_of_sequence(keymap: Keymap, state: Decoding, bytes: [u8], size: Int) {
  require state.is_valid(), open_paste(state.input) is none, is_sequence(bytes)
  require 1 < size <= bytes.size

  spec before = state.after(keymap, bytes[..size - 1])
  spec longer = before.reading.holding([bytes[size - 1]])
  claim open_paste(before.input) is none
  claim open_paste(before.input + [bytes[size - 1]]) is none or size <= 6
  claim is_sequence_last(longer, size) and (size < bytes.size or not longer.ends_in_begun(size))

  part_is_held(keymap, state, bytes, size - 1)
  if size < bytes.size {
    part_is_held(keymap, state, bytes, size)
  } else {
    sequence_is_one_item(bytes)
  }
}

proof fn alike_in_tail(keymap: Keymap, one: Decoding, other: Decoding, tail_size: Int, byte: u8) {
  require expire_alike(keymap, one, other, Ignored { tail_size }),
    tail_size > 0,
    open_paste(one.input) is none
  require open_paste(one.input + [byte]) is none or tail_size <= 5
  require is_sequence_last(other.reading.holding([byte]), tail_size + 1)

  spec one_after = one.adding(keymap, byte).settled(keymap)
  spec other_after = other.adding(keymap, byte).settled(keymap)
  claim expire_alike(keymap, one_after, other_after, Ignored { tail_size: tail_size + 1 })
  claim other.reading.holding([byte]).ends_in_begun(tail_size + 1)
    or have_same_events(keymap, one_after, other_after)

  if open_paste(one.input + [byte]) is none {
    longer = one.reading.holding([byte])
    holding_is_alike(keymap, one.reading, other.reading, tail_size, byte)
    settling_is_alike(keymap, longer, other.reading.holding([byte]), tail_size + 1)
    if not longer.ends_in_begun(tail_size + 1) {
      flushing_is_alike(keymap, one_after.reading, other_after.reading, Ignored {
        tail_size: tail_size + 1,
      })
    }
  } else {
    marker_is_alike(keymap, one.reading, other.reading, tail_size)
  }
}
