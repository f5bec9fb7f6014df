// Says what a framed item means.

import /model/grammar { first_item, is_key_release }
import /model/interpreting { Context, Step, first_step, is_enhanced_after, lost_size }
import ./cursor
import ./events { DetailedEvent, Event, escape_key, plain }
import ./framing { Frame, Shape, escape }
import ./keymap { Keymap }
import ./keys { Key }
import ./kitty
import ./mouse
import ./replies
import ./sequence

pub data Interpreter {
  keymap: Keymap,
  // How many queries for the cursor's position haven't been answered yet.
  cursor_queries: Int = 0,
  // True while the terminal is taken to be using kitty's protocol.
  is_enhanced: Bool = false,
}

pub spec fn Interpreter.context(self) -> Context {
  Context { queries: @cursor_queries, is_enhanced: @is_enhanced }
}

// Returns the event that `bytes` starts with, and its size. A reply may change the context.
pub fn Interpreter.first_event(edit self, bytes: [u8], frame: Frame) -> (DetailedEvent, Int) {
  require 1 <= frame.size <= bytes.size
  claim 1 <= result.1 <= bytes.size
  claim result.0.event is not :paste(_)
  claim identical(@keymap, old @keymap)
  claim if frame.item() == first_item(bytes) {
    first_step(@keymap, (old self).context(), bytes)
      == Step { detailed: result.0, size: result.1, context: @context() }
  }

  claim if bytes == [escape] and frame.shape is :character { result.0 == escape_key }

  // Only a cursor position uses up an answer that's due, and it uses just one.
  claim @cursor_queries == old @cursor_queries
    or @cursor_queries == old @cursor_queries - 1 and result.0.event is :reply(:cursor_position(_))

  // Only a keyboard flags reply switches the mode.
  claim @is_enhanced == is_enhanced_after(old @is_enhanced, result.0.event)

  Peeked { detailed, size, is_answer } = @peek(bytes, frame)
  if is_answer { @cursor_queries -= 1 }
  if detailed.event is :reply(:keyboard_flags(flags)) { @is_enhanced = kitty.encodes_escape(flags) }

  (detailed, size)
}

// Returns how much of `bytes` to throw away with its first item, if a discard came after
// `discarded` of them. Returns none if that item is a reply which is still to be reported.
pub fn Interpreter.size_to_drop(self, bytes: [u8], frame: Frame, discarded: Int) -> Int? {
  require 1 <= frame.size <= bytes.size, discarded > 0
  claim if result is some(size) { 1 <= size <= bytes.size }
  claim if frame.item() == first_item(bytes) {
    result == lost_size(@keymap, @context(), bytes, discarded)
  }

  // Later bytes didn't finish a fragment, so they're taken for typing, unless they end a row.
  if frame.is_fragment() {
    size = min(frame.size, discarded)
    if bytes[0] == escape and @keymap.look_up(bytes).longest is some((_, row_size)) {
      return max(row_size, size)
    }

    return size
  }

  // A character goes whole, but joins no row.
  if bytes[0] != escape { return frame.size }

  // A reply that was whole at the discard was reported then.
  Peeked { detailed, size, .. } = @peek(bytes, frame)
  if detailed.event is :reply(_) and size > discarded { none } else { size }
}

// An event that hasn't been taken yet, and how many bytes it has.
data Peeked {
  detailed: DetailedEvent,
  size: Int,
  // True if it uses up an answer that's due.
  is_answer: Bool = false,
}

// Some cursor positions come first, then the caller's table, and then the usual meanings.
inline fn Interpreter.peek(self, bytes: [u8], frame: Frame) -> Peeked {
  require 1 <= frame.size <= bytes.size

  item = bytes[..frame.size]
  is_due = @cursor_queries > 0
  if frame.shape is :control_sequence
      and cursor.before_table(item, is_due, @is_enhanced) is some(position) {
    detailed = plain(:reply(:cursor_position(position)))
    return Peeked { detailed, size: frame.size, is_answer: is_due }
  }

  // A row may not cut a whole sequence in two, since the rest would be read as keys. But what never
  // became one is that row's key and then typing, as when F1 on a VT52 is ESC P.
  lookup = @keymap.look_up(bytes)
  if lookup.longest is some((key, size)) and (lookup.covers(frame) or frame.shape is :broken) {
    return Peeked { detailed: plain(:key(key)), size }
  }

  if @is_enhanced and frame.shape is :escaped { return Peeked { detailed: escape_key, size: 1 } }

  detailed = detailed_meaning(@keymap, item, frame.shape) else plain(:unknown(item))
  Peeked { detailed, size: frame.size }
}

// kitty's protocol comes last, so it only gives a meaning to what would be unknown.
pub fn detailed_meaning(keymap: Keymap, item: [u8], shape: Shape) -> DetailedEvent? {
  require not item.is_empty()
  claim result?.event is not some(:paste(_) | :unknown(_))
  claim if is_key_release(item) and shape is :control_sequence {
    result?.event is not some(:key(_))
  }

  if meaning(keymap, item, shape) is some(event) { return plain(event) }
  if shape is :control_sequence { kitty.from_control_sequence(item) } else { none }
}

fn meaning(keymap: Keymap, item: [u8], shape: Shape) -> Event? {
  require not item.is_empty()

  match shape {
    :character => :key(try usual_key(item))
    :escaped => :key((try character_key(keymap, item[1..])).with_alt())
    :control_sequence => control_sequence_meaning(item)
    :single_shift => :key(try keys.from_single_shift(try sequence.parse(item)))
    :legacy_mouse => :mouse(try mouse.from_legacy(item))
    :control_string => :reply(try replies.from_control_string(item))
    :linux_prefix | :broken => none
  }
}

fn control_sequence_meaning(item: [u8]) -> Event? {
  if mouse.from_control_sequence(item) is some(report) { return :mouse(report) }
  parts = try sequence.parse(item)
  if cursor.by_default(parts) is some(position) { return :reply(:cursor_position(position)) }
  if keys.from_control_sequence(parts) is some(key) { return :key(key) }
  :reply(try replies.from_control_sequence(parts))
}

// The table applies after an ESC too, so that if it makes ^H Backspace, ESC ^H is Alt+Backspace.
fn character_key(keymap: Keymap, bytes: [u8]) -> Key? {
  if keymap.look_up(bytes).longest is some((key, size)) and size == bytes.size { return key }
  usual_key(bytes)
}

fn usual_key(bytes: [u8]) -> Key? {
  (character, _) = try bytes.decode_char(0)
  keys.from_character(character)
}
