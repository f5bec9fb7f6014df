// Says for the claims what comes of the bytes that aren't pasted. reader.stet is proved to agree.

import ./events { Event }
import ./grammar { first_item }
import ./interpreter { first_step }
import ./keymap { Keymap }
import ./rows { starts_longer_row }

pub spec data Reading {
  // The events that are ready.
  events: [Event],
  // The bytes that haven't been reported yet.
  held: [u8],
  // How many answers about the cursor's position are due.
  queries: Int,
}

pub spec fn Reading.holding(self, more: [u8]) -> Reading { Reading { ..self, held: @held + more } }

// Reports the first item.
pub spec fn Reading.stepped(self, keymap: Keymap) -> Reading {
  require not @held.is_empty()

  step = first_step(keymap, @queries, @held)
  Reading { events: @events + [step.event], held: @held[step.size..], queries: step.queries }
}

// True if there's a first item, and no more input could change it.
pub spec fn Reading.can_step(self, keymap: Keymap) -> Bool {
  not @held.is_empty()
    and not first_item(@held).is_open
    and not starts_longer_row(keymap.rows, @held)
}

// Reports each item that more input couldn't change.
pub spec fn Reading.settled(self, keymap: Keymap) -> Reading {
  decreases @held.size

  if @can_step(keymap) { @stepped(keymap).settled(keymap) } else { self }
}

// Reports all that's held.
pub spec fn Reading.flushed(self, keymap: Keymap) -> Reading {
  decreases @held.size
  claim result.held.is_empty()

  if @held.is_empty() { self } else { @stepped(keymap).flushed(keymap) }
}
