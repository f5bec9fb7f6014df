// Says for the claims which event an item is, and what a discard takes with it. interpreter.stet is
// proved to agree. What a sequence usually means is left to the code, and so is only tested.

import /src/cursor
import /src/events { DetailedEvent, Event, escape_key, plain }
import /src/framing { Shape }
import /src/interpreter { detailed_meaning }
import /src/keymap { Keymap }
import ./event_lists { in_memory }
import ./grammar { first_item, is_key_release }
import ./rows { key_of, longest_row }

// All that the meaning of an item depends on, apart from the table.
pub spec data Context {
  // How many answers about the cursor's position are due.
  queries: Int,
  is_enhanced: Bool,
}

// A keyboard flags reply switches the mode on if it includes flag 1 or 8, and otherwise off.
pub spec fn is_enhanced_after(was_enhanced: Bool, event: Event) -> Bool {
  :reply(:keyboard_flags(flags)) = event else return was_enhanced
  flags.floor_mod(2) == 1 or flags.floor_mod(16) >= 8
}

// One event, the number of bytes that it takes, and the context after it.
pub spec data Step { detailed: DetailedEvent, size: Int, context: Context }

// Says what `bytes` starts with, if nothing more is to come.
pub spec fn first_step(keymap: Keymap, context: Context, bytes: [u8]) -> Step {
  require not bytes.is_empty()
  claim 1 <= result.size <= bytes.size
  claim result.detailed.event is not :paste(_)

  item = first_item(bytes)
  step_for(
    keymap,
    context,
    bytes[..item.size],
    item.shape,
    bytes[..longest_row(keymap.rows, bytes)],
  )
}

// `row` is the longest that matched, and may be empty.
pub spec fn step_for(
  keymap: Keymap,
  context: Context,
  item: [u8],
  shape: Shape,
  row: [u8],
) -> Step {
  opaque

  require not item.is_empty()

  spec is_escape = context.is_enhanced and shape is :escaped
  claim result.size == item.size or result.size == row.size > 0 or is_escape and result.size == 1
  claim result.size >= item.size or shape is :broken or is_escape
  claim result.detailed.event is not :paste(_)
  claim if result.detailed.event is :reply(_) {
    shape is not :escaped
  } else {
    result.context == context
  }

  claim if result.detailed.event is :unknown(bytes) { bytes == in_memory(item) }

  // **No command twice.** Only a row that has all of a release can make it a key.
  claim if is_key_release(in_memory(item)) and shape is :control_sequence and row.size < item.size {
    result.detailed.event is not :key(_)
  }

  if shape is :control_sequence and cursor.parse(in_memory(item)) is some(report) {
    position = plain(:reply(:cursor_position(report.position)))
    if context.queries > 0 and report.form is not :private {
      answered = Context { ..context, queries: context.queries - 1 }
      return Step { detailed: position, size: item.size, context: answered }
    }

    if context.is_enhanced and report.form is :like_f3 | :first_row {
      return Step { detailed: position, size: item.size, context }
    }
  }

  if (row.size >= item.size or shape is :broken)
      and not row.is_empty()
      and key_of(keymap.rows, row) is some(key) {
    return Step { detailed: plain(:key(key)), size: row.size, context }
  }

  if context.is_enhanced and shape is :escaped {
    return Step { detailed: escape_key, size: 1, context }
  }

  detailed = detailed_meaning(keymap, in_memory(item), shape) else plain(:unknown(in_memory(item)))
  is_enhanced = is_enhanced_after(context.is_enhanced, detailed.event)
  Step { detailed, size: item.size, context: Context { ..context, is_enhanced } }
}

// Says how much of `bytes` goes with its first item, if a discard came after
// `discarded` of them. That's none if the item is a reply which ended after the discard.
pub spec fn lost_size(keymap: Keymap, context: Context, bytes: [u8], discarded: Int) -> Int? {
  require not bytes.is_empty(), discarded > 0
  claim if result is some(size) { 1 <= size <= bytes.size }

  item = first_item(bytes)
  if item.shape is :broken or bytes[..item.size] is [0x1b, '[', '['] {
    row_size = if bytes[0] == 0x1b { longest_row(keymap.rows, bytes) } else { 0 }
    return max(row_size, min(item.size, discarded))
  }

  if bytes[0] != 0x1b { return item.size }
  step = first_step(keymap, context, bytes)
  if step.detailed.event is :reply(_) and step.size > discarded { none } else { step.size }
}
