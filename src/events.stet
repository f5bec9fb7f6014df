// What the library reports.

import ./keys { Key }

pub type Event =
  | key(Key)
  // A whole sequence that has no known meaning or was cut short, or bytes that aren't UTF-8.
  | unknown(List<u8>)
