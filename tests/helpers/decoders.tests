// Makes decoders for tests, and takes their events.

import /keystroke { Decoder, Waits }
import /src/events { Event }
import /src/keymap { Binding }

pub const escape_ms = 50
pub const sequence_ms = 500
pub const usual_waits = Waits { escape_ms, sequence_ms }
pub const swapped_waits = Waits { escape_ms: sequence_ms, sequence_ms: escape_ms }

pub fn new_decoder(
  rows: [Binding] = [],
  waits: Waits = usual_waits,
  is_enhanced: Bool = false,
) -> Decoder {
  var decoder = Decoder.new(rows, waits) catch _ { panic("the table and the waits are valid") }
  if is_enhanced { decoder.set_enhanced(true) }
  decoder
}

// Takes every event that's ready by `now_ms`.
pub fn drain(edit decoder: Decoder, now_ms: Int) -> List<Event> {
  var events = List<Event>()
  while decoder.next(now_ms) is some(event) { events.push(event) }
  events
}

// Returns the events that a new decoder gives at once for one read.
pub fn events_of(input: [u8]) -> List<Event> {
  var decoder = new_decoder()
  decoder.push(input, 0)
  drain(edit decoder, 0)
}
