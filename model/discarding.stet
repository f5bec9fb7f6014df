// The terms in which the laws speak of what follows a discard.

import /src/keymap { Keymap }
import ./decoding { Decoding }
import ./event_lists { has_no_typing }
import ./grammar { first_item, is_sequence }
import ./interpreting { first_step }
import ./pasting { has_start_marker, open_paste }
import ./rows { key_of }

// Nothing is held, and nothing is ready but pastes and replies.
pub spec fn is_blank(state: Decoding) -> Bool {
  state.reading.is_valid() and state.reading.held.is_empty() and has_no_typing(state.reading.events)
}

// True if all that comes of `bytes` is what a blank decoder gives for those from `at` on. That's
// the decoder which `state` becomes once the bytes before `at` have come and their wait has
// expired, so it has the mode and the answers due that they leave.
pub spec fn restarts_at(keymap: Keymap, state: Decoding, bytes: [u8], at: Int) -> Bool {
  opaque

  require 0 <= at <= bytes.size

  blank = state.after(keymap, bytes[..at]).flushed(keymap)
  is_blank(blank)
    and state.after(keymap, bytes).flushed(keymap)
      == blank.after(keymap, bytes[at..]).flushed(keymap)
}

// True if `bytes` comes outside a paste and is one key that begins with an ESC: a sequence, a key
// with Alt or a row.
pub spec fn is_escaped_key(keymap: Keymap, state: Decoding, bytes: [u8]) -> Bool {
  if bytes.first() != 0x1b { return false }
  item = first_item(bytes)
  step = first_step(keymap, state.reading.context, bytes)
  open_paste(state.input) is none
    and not has_start_marker(bytes)
    and step.detailed.event is :key(_)
    and step.size == bytes.size
    and (is_sequence(bytes) or item.shape is :escaped or key_of(keymap.rows, bytes) is not none)
}
