// The terms in which the laws compare decoders that have had the same bytes, with different pauses.

import /src/keymap { Keymap }
import /src/reader { Pause }
import ./decoding { Decoding }
import ./reading { Reading, ends_wait, expires }

// True if the two differ at most in pauses that end no wait, or that are in the last `tail` bytes.
pub spec fn are_alike(keymap: Keymap, one: Decoding, other: Decoding, tail: Int) -> Bool {
  one.input == other.input
    and one.reported == other.reported
    and agree(keymap, one.reading, other.reading, tail, 0)
}

// True if the two differ only in their pauses, and those end the same waits. That leaves out the
// waits that start in the last `tail` bytes, or that end in the last `slack`.
pub spec fn agree(keymap: Keymap, one: Reading, other: Reading, tail: Int, slack: Int) -> Bool {
  one.is_valid()
    and other.is_valid()
    and one == Reading { ..other, pauses: one.pauses }
    and end_same_waits(keymap, one.held[one.discarded..], one.pauses, other.pauses, tail, slack)
}

pub spec fn end_same_waits(
  keymap: Keymap,
  bytes: [u8],
  one: [Pause],
  other: [Pause],
  tail: Int,
  slack: Int,
) -> Bool {
  opaque

  claim if one == other { result }

  every start in 0..bytes.size - tail {
    every end in 0..=bytes.size - slack {
      expires(keymap, bytes, one, start, end) == expires(keymap, bytes, other, start, end)
    }
  }
}

// True if the two have the same events and held bytes, and would release the same events.
pub spec fn give_the_same(keymap: Keymap, one: Decoding, other: Decoding) -> Bool {
  one.reading == Reading { ..other.reading, pauses: one.reading.pauses }
    and one.flushed(keymap) == other.flushed(keymap)
}

// True if some last bytes of those that are held would have waited for less than this by
// themselves.
pub spec fn ends_own_wait(keymap: Keymap, reading: Reading, pause: Pause) -> Bool {
  any start in max(reading.discarded, 0)..reading.held.size {
    ends_wait(keymap, reading.held[start..], pause)
  }
}
