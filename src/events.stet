// What the library reports.

import ./keys { Key }
import ./mouse { Mouse }
import ./replies { Reply }

pub type Event =
  | key(Key)
  | mouse(Mouse)
  // All the bytes between a pair of paste markers, unchanged. They needn't be UTF-8.
  | paste(List<u8>)
  | reply(Reply)
  // A whole sequence that has no known meaning or was cut short, or bytes that aren't UTF-8.
  | unknown(List<u8>)

pub const escape_key: Event = :key(Key { code: :escape })

// A proof's lists have no size limit, but an event's do. This changes no list that code can hold.
pub spec fn in_memory(bytes: [u8]) -> [u8] { bytes[..min(bytes.size, 1 << 48)] }

// The texts of the pastes among some events, in order.
pub spec fn pastes_among(events: [Event]) -> [[u8]] {
  last = events.last() else return []
  pastes_among(events[..events.size - 1]) + if last is :paste(text) { [text] } else { [] }
}
