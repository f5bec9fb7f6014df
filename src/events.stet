// What the library reports.

import ./keys { Key, KeyDetails }
import ./mouse { Mouse }
import ./replies { Reply }

pub type Event =
  | key(Key)
  | mouse(Mouse)
  // The bytes between a pair of paste markers, unchanged. They needn't be UTF-8. They're all in one
  // event, unless `finish` reported some of them early.
  | paste(List<u8>)
  | reply(Reply)
  // A whole sequence that has no known meaning or was cut short, or bytes that aren't UTF-8.
  | unknown(List<u8>)
  // A key was let go. Only kitty's protocol says so.
  | key_release(Key)

// The details are empty, unless the event is a key or a key release in kitty's protocol.
pub data DetailedEvent { event: Event, details: KeyDetails }

pub fn plain(take event: Event) -> DetailedEvent {
  claim result.event == event and result.details == KeyDetails {}  // The model calls this too.

  DetailedEvent { event, details: KeyDetails {} }
}

pub const escape_key = plain(:key(Key { code: :escape }))
