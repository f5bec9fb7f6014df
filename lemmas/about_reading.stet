// Lemmas about what comes of the bytes that are held.

import /model/interpreting { Context, Step, first_step }
import /model/rows { longest_row }
import /src/events { escape_key, plain }
import /src/keymap { Keymap }
import /src/keys { Key }

// No table can take the Escape key.
pub proof fn escape_is_a_key(keymap: Keymap, context: Context) {
  claim first_step(keymap, context, [0x1b]) == Step { detailed: escape_key, size: 1, context }
}

pub proof fn character_is_a_key(keymap: Keymap, context: Context, byte: u8) {
  require 0x20 <= byte <= 0x7e, longest_row(keymap.rows, [byte]) == 0
  claim first_step(keymap, context, [byte])
    == Step { detailed: plain(:key(Key { code: :character(Char(byte)) })), size: 1, context }
}
