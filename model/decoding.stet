// Says for the claims what the decoder does with its input. It goes one byte at a time, so it
// can't depend on how the bytes were split among reads. keystroke.stet is proved to agree.

import /src/events { DetailedEvent, plain }
import /src/keymap { Keymap }
import /src/reader { Pause }
import ./event_lists { in_memory, pastes_and_replies }
import ./grammar { is_key_release, is_sequence }
import ./interpreting { Context }
import ./pasting {
  ended_paste, is_start_marker, marker_begun, open_paste, stays_in_paste, unreported,
}
import ./reading { Reading }
import ./rows { is_in_table, starts_row }

pub spec data Decoding {
  // Every byte since the decoder was made.
  input: [u8],
  // The start of the open paste, which `finish` has reported.
  reported: [u8],
  reading: Reading,
}

pub spec fn Decoding.after(self, keymap: Keymap, bytes: [u8]) -> Decoding {
  claim result.input == @input + bytes
  claim if @is_valid() { result.is_valid() }
  claim @reading.events.is_prefix_of(result.reading.events)

  last = bytes.last() else return self
  @after(keymap, bytes[..bytes.size - 1]).adding(keymap, last).settled(keymap)
}

// A pasted byte is never held, so it can only come out in a paste.
pub spec fn Decoding.adding(self, keymap: Keymap, byte: u8) -> Decoding {
  input = @input + [byte]
  reading = if ended_paste(@input, byte) is some(text) {
    Reading { ..@reading, events: @reading.events + [@last_of_paste(text)] }
  } else if open_paste(@input) is not none {
    @reading
  } else if open_paste(input) is not none {
    @reading.without_last(5).flushed(keymap)
  } else {
    @reading.holding([byte])
  }

  Decoding { input, reported: if open_paste(input) is none { [] } else { @reported }, reading }
}

// The event that an end marker gives, if the whole paste is `text`.
pub spec fn Decoding.last_of_paste(self, text: [u8]) -> DetailedEvent {
  plain(:paste(in_memory(unreported(text, @reported))))
}

// Reports what's complete, unless it may be the rest of a start marker that stalled.
pub spec fn Decoding.settled(self, keymap: Keymap) -> Decoding {
  if @reading.held.size < marker_begun(@input) { return self }
  Decoding { ..self, reading: @reading.settled(keymap) }
}

pub spec fn Decoding.flushed(self, keymap: Keymap) -> Decoding {
  Decoding { ..self, reading: @reading.flushed(keymap) }
}

pub spec fn Decoding.pausing(self, pause: Pause) -> Decoding {
  Decoding { ..self, reading: @reading.pausing(pause) }
}

pub spec fn Decoding.without_type_ahead(self, keymap: Keymap) -> Decoding {
  cut = @reading.cut_off(keymap)
  Decoding { ..self, reading: Reading { ..cut, events: pastes_and_replies(cut.events) } }
}

pub spec fn Decoding.with_earlier(self, events: [DetailedEvent]) -> Decoding {
  Decoding { ..self, reading: @reading.with_earlier(events) }
}

pub spec fn Decoding.in_context(self, context: Context) -> Decoding {
  Decoding { ..self, reading: Reading { ..@reading, context } }
}

// What's held is the end of the input, and isn't part of a paste.
pub spec fn Decoding.is_valid(self) -> Bool {
  held = @reading.held
  @reading.is_valid()
    and held.size <= @input.size
    and held == @input[@input.size - held.size..]
    and (held.is_empty() or open_paste(@input) is none)
    and (@reported.is_empty() or open_paste(@input) is not none)
}

// Nothing is left over that could join the next byte.
pub spec fn Decoding.is_clear(self) -> Bool {
  @reading.held.is_empty()
    and @reading.is_valid()
    and open_paste(@input) is none
    and marker_begun(@input) == 0
    and @reported.is_empty()
}

// True if `bytes` is one sequence that comes outside a paste, doesn't start one, and is in no row.
pub spec fn Decoding.is_plain_sequence(self, keymap: Keymap, bytes: [u8]) -> Bool {
  open_paste(@input) is none
    and is_sequence(bytes)
    and not is_start_marker(bytes)
    and not is_in_table(keymap.rows, bytes)
}

// True if `events` is `before` and then one event, which has all of `bytes` if it's unknown, and
// is no key if they're a release.
pub spec fn adds_one_event(events: [DetailedEvent], before: [DetailedEvent], bytes: [u8]) -> Bool {
  events.size == before.size + 1
    and before.is_prefix_of(events)
    and match events[before.size].event {
      :unknown(reported) => reported == in_memory(bytes)
      :paste(_) => false
      :key(_) => not is_key_release(in_memory(bytes))
      :key_release(_) | :mouse(_) | :reply(_) => true
    }
}

// True if `byte` is a printable ASCII character that starts no row.
pub spec fn is_plain_character(keymap: Keymap, byte: u8) -> Bool {
  0x20 <= byte <= 0x7e and not starts_row(keymap.rows, [byte])
}

// The events that a new decoder gives for `bytes`, in that mode and with that many answers due.
pub spec fn events_anew(keymap: Keymap, context: Context, bytes: [u8]) -> [DetailedEvent] {
  Decoding { input: [], reported: [], reading: Reading { events: [], held: [], context } }.after(
    keymap, bytes,
  ).reading.events
}

// The events from the rest of a paste, whose last byte is at `end`, and from the bytes after it.
pub spec fn Decoding.paste_and_rest(
  self,
  keymap: Keymap,
  bytes: [u8],
  end: Int,
) -> [DetailedEvent]? {
  require 0 <= end < bytes.size

  if not stays_in_paste(@input, bytes[..end]) { return none }
  text = try ended_paste(@input + bytes[..end], bytes[end])
  [@last_of_paste(text)] + events_anew(keymap, @reading.context, bytes[end + 1..])
}
