// What the library reports.

import ./keys { Key }
import ./mouse { Mouse }
import ./replies { Reply }

pub type Event =
  | key(Key)
  | mouse(Mouse)
  // All the bytes between a pair of paste markers, unchanged. They needn't be UTF-8.
  | paste(List<u8>)
  | reply(Reply)
  // A whole sequence that has no known meaning or was cut short, or bytes that aren't UTF-8.
  | unknown(List<u8>)
