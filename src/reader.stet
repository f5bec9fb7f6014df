// Turns bytes into events, holding back those that may be the start of something longer. It has no
// clock, so its owner says when to stop waiting.

import ./events { Event }
import ./framing { Frame, Shape }
import ./keymap { Keymap }
import ./keys { Key }
import ./mouse
import ./replies
import ./sequence { Sequence }

pub type Reader {
  keymap: Keymap,
  // The bytes that haven't been reported yet.
  pub readonly held: List<u8> = [],
  // How much of `held` is known to be in one open frame.
  scanned: Int = 0,
  // True if what's held can only be part of something, as opposed to a key that might be complete.
  pub readonly is_mid_sequence: Bool = false,
}
  claim @scanned <= @held.size

pub fn Reader.new(take keymap: Keymap) -> Reader { Reader { keymap } }

pub fn Reader.hold(edit self, byte: u8) { @held.push(byte) }

// Takes back the last `count` bytes, or as many of them as haven't been reported.
pub fn Reader.take_back(edit self, count: Size) {
  @held.truncate(max(@held.size - count, 0))
  @scanned = 0
}

// Reports each item that more input couldn't change.
pub fn Reader.read_complete(edit self, edit events: Deque<Event>) {
  var at = 0
  while at < @held.size {
    rest = @held[at..]
    frame = framing.frame(rest, if at == 0 { @scanned } else { 0 })
    lookup = @keymap.look_up(rest)
    is_frame_open = frame.is_open and lookup.longest is none
    if is_frame_open or lookup.is_open {
      @scanned = if frame.is_open { frame.size } else { 0 }
      @is_mid_sequence = is_frame_open and (frame.shape is :broken or frame.size < rest.size)

      // This test keeps a long sequence from being moved each time that it grows.
      if at > 0 { @held.remove_range(0, at) }
      return
    }

    (event, size) = first_event(@keymap, rest, frame)
    events.push_back(event)
    at += size
  }

  @forget_held()
}

// Reports all that's held, taking it that nothing more belongs to it.
pub fn Reader.read_all(edit self, edit events: Deque<Event>) {
  var at = 0
  while at < @held.size {
    rest = @held[at..]
    (event, size) = first_event(@keymap, rest, framing.frame(rest))
    events.push_back(event)
    at += size
  }

  @forget_held()
}

fn Reader.forget_held(edit self) {
  @held.clear()
  @scanned = 0
  @is_mid_sequence = false
}

// Returns the event that `bytes` starts with, and its size. The caller's table comes first.
fn first_event(keymap: Keymap, bytes: [u8], frame: Frame) -> (Event, Int) {
  require 1 <= frame.size <= bytes.size
  claim 1 <= result.1 <= bytes.size

  if keymap.look_up(bytes).longest is some((key, size)) { return (:key(key), size) }
  item = bytes[..frame.size]
  (meaning(keymap, item, frame.shape) else :unknown(item), frame.size)
}

fn meaning(keymap: Keymap, item: [u8], shape: Shape) -> Event? {
  require not item.is_empty()

  match shape {
    :character => :key(try character_key(keymap, item))
    :escaped => :key((try character_key(keymap, item[1..])).with_alt())
    :control_sequence => control_sequence_meaning(try sequence.parse(item))
    :single_shift => :key(try keys.from_single_shift(try sequence.parse(item)))
    :legacy_mouse => :mouse(try mouse.from_legacy(item))
    :control_string => :reply(try replies.from_control_string(item))
    :broken => none
  }
}

fn control_sequence_meaning(parts: Sequence) -> Event? {
  if keys.from_control_sequence(parts) is some(key) { return :key(key) }
  if mouse.from_control_sequence(parts) is some(report) { return :mouse(report) }
  :reply(try replies.from_control_sequence(parts))
}

// The table applies after an ESC too, so that if it makes ^H Backspace, ESC ^H is Alt+Backspace.
fn character_key(keymap: Keymap, bytes: [u8]) -> Key? {
  if keymap.look_up(bytes).longest is some((key, size)) and size == bytes.size { return key }
  (character, _) = try bytes.decode_char(0)
  keys.from_character(character)
}
