// The terms in which the laws compare decoders that have had the same bytes, with different pauses.

import /src/keymap { Keymap }
import /src/reader { Pause }
import ./decoding { Decoding }
import ./reading { Reading, ends_wait, expires }

// The waits that a comparison leaves out. `Ignored {}` leaves out none.
pub spec data Ignored {
  // Those that start in this many last bytes.
  tail_size: Int = 0,
  // If true, those that the pause after the very last byte would end.
  last_pause: Bool = false,
}

// True if the two differ at most in their pauses, and those end the same waits.
pub spec fn expire_alike(keymap: Keymap, one: Decoding, other: Decoding, ignored: Ignored) -> Bool {
  one.input == other.input
    and one.reported == other.reported
    and readings_expire_alike(keymap, one.reading, other.reading, ignored)
}

pub spec fn readings_expire_alike(
  keymap: Keymap,
  one: Reading,
  other: Reading,
  ignored: Ignored,
) -> Bool {
  one.is_valid()
    and other.is_valid()
    and one == Reading { ..other, pauses: one.pauses }
    and pauses_expire_alike(keymap, one.held[one.discarded..], one.pauses, other.pauses, ignored)
}

pub spec fn pauses_expire_alike(
  keymap: Keymap,
  bytes: [u8],
  one: [Pause],
  other: [Pause],
  ignored: Ignored,
) -> Bool {
  opaque

  claim if one == other { result }

  every start in 0..bytes.size - ignored.tail_size {
    every end in 0..=bytes.size - Int(ignored.last_pause) {
      expires(keymap, bytes, one, start, end) == expires(keymap, bytes, other, start, end)
    }
  }
}

// True if the two have the same events and held bytes, and would release the same events if their
// waits expired now. Unlike `expire_alike`, it says nothing about bytes that come later.
pub spec fn have_same_events(keymap: Keymap, one: Decoding, other: Decoding) -> Bool {
  one.reading == Reading { ..other.reading, pauses: one.reading.pauses }
    and one.flushed(keymap) == other.flushed(keymap)
}

// True if some last bytes of those that are held would have waited for less than this by
// themselves.
pub spec fn ends_own_wait(keymap: Keymap, reading: Reading, pause: Pause) -> Bool {
  any start in max(reading.discarded, 0)..reading.held.size {
    ends_wait(keymap, reading.held[start..], pause)
  }
}
