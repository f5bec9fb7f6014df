// Proves what comes of the bytes that follow a discard, for the laws about it.

import ./decoding { Decoding, after_in_two, after_typing, settling_later }
import ./events { has_no_typing, pastes_and_replies }
import ./grammar { is_begun, sequence_is_one_item }
import ./keymap { Keymap }
import ./paste { part_opens_no_paste, sequence_opens_no_paste }
import ./reading { Reading, sequence_is_one_step }

// The decoder after `bytes`, if its wait then expires.
spec fn restart(keymap: Keymap, state: Decoding, bytes: [u8]) -> Decoding {
  state.after(keymap, bytes).flushed(keymap)
}

// Nothing is held, and nothing is ready but pastes and replies.
spec fn is_blank(state: Decoding) -> Bool {
  state.reading.held.is_empty() and has_no_typing(state.reading.events)
}

// True if all that comes of `bytes` is what a blank decoder gives for those from `at` on.
pub spec fn restarts_at(keymap: Keymap, state: Decoding, bytes: [u8], at: Int) -> Bool {
  require 0 <= at <= bytes.size

  blank = restart(keymap, state, bytes[..at])
  is_blank(blank)
    and state.after(keymap, bytes).flushed(keymap)
      == blank.after(keymap, bytes[at..]).flushed(keymap)
}

pub proof fn after_discard(keymap: Keymap, state: Decoding, bytes: [u8]) {
  require state.is_valid(), has_no_typing(state.reading.events)
  require state.reading.discarded == state.reading.held.size
  claim any at in 0..=bytes.size { restarts_at(keymap, state, bytes, at) }

  prove every at in 0..=bytes.size {
    if is_blank(state.after(keymap, bytes[..at])) { restarts_at(keymap, state, bytes, at) }
  } by {
    after_in_two(keymap, state, bytes[..at], bytes[at..])
  }
}

// The decoder that holds the first `size` bytes of a sequence, and has discarded `cut` of them.
spec fn partway(state: Decoding, bytes: [u8], cut: Int, size: Int) -> Decoding {
  require 0 <= size <= bytes.size

  reading = Reading {
    events: pastes_and_replies(state.reading.events),
    held: bytes[..size],
    discarded: cut,
    context: state.reading.context,
  }

  Decoding { ..state, input: state.input + bytes[..size], reading }
}

proof fn cut_sequence_stays_held(
  keymap: Keymap,
  state: Decoding,
  bytes: [u8],
  cut: Int,
  size: Int,
) {
  require state.is_valid(), state.reading.held.is_empty(), state.is_plain_sequence(keymap, bytes)
  require 0 < cut <= size < bytes.size
  decreases size
  claim state.after(keymap, bytes[..cut]).without_type_ahead(keymap).after(keymap, bytes[cut..size])
    == partway(state, bytes, cut, size)

  part_opens_no_paste(state.input, bytes, size)
  prove is_begun(bytes[..size])
  if size == cut {
    after_typing(keymap, state, bytes[..cut])
    prove state.reading.holding(bytes[..cut]).held == bytes[..cut]
  } else {
    cut_sequence_stays_held(keymap, state, bytes, cut, size - 1)
    prove bytes[cut..size][..size - cut - 1] == bytes[cut..size - 1]
    prove bytes[..size - 1] + [bytes[size - 1]] == bytes[..size]
    prove partway(state, bytes, cut, size - 1).adding(keymap, bytes[size - 1])
      == partway(state, bytes, cut, size)
  }
}

pub proof fn after_cut_sequence(keymap: Keymap, state: Decoding, bytes: [u8], cut: Int) {
  require state.is_valid(), state.reading.held.is_empty(), state.is_plain_sequence(keymap, bytes)
  require 0 < cut < bytes.size
  claim state.after(keymap, bytes[..cut]).without_type_ahead(keymap).after(keymap, bytes[cut..])
    == state.after(keymap, bytes).without_type_ahead(keymap)

  // The discard leaves the same bytes held, so their wait is the same.
  spec begun = state.after(keymap, bytes[..cut]).reading
  claim begun.cut_off(keymap).held == begun.held by {
    part_opens_no_paste(state.input, bytes, cut)
    after_typing(keymap, state, bytes[..cut])
    prove is_begun(bytes[..cut])
    prove state.reading.holding(bytes[..cut]).held == bytes[..cut]
  }

  most = bytes.size - 1
  sequence_opens_no_paste(state.input, bytes)
  sequence_is_one_item(bytes)
  after_typing(keymap, state, bytes)
  sequence_is_one_step(keymap, state.reading, bytes)
  cut_sequence_stays_held(keymap, state, bytes, cut, most)
  prove bytes[cut..][..most - cut] == bytes[cut..most]
  prove bytes[..most] + [bytes[most]] == bytes
}
