// Lemmas about the pastes in lists of events.

import /model/event_lists { joined, pasted_text, pastes_among, pastes_and_replies }
import /src/events { DetailedEvent }

pub proof fn joined_in_two(first: [[u8]], second: [[u8]]) {
  decreases second.size
  claim joined(first + second) == joined(first) + joined(second)

  if not second.is_empty() { joined_in_two(first, second[..second.size - 1]) }
}

pub proof fn pasted_text_in_two(first: [DetailedEvent], second: [DetailedEvent]) {
  decreases second.size
  claim pasted_text(first + second) == pasted_text(first) + pasted_text(second)

  if not second.is_empty() { pasted_text_in_two(first, second[..second.size - 1]) }
}

pub proof fn no_paste_is_filtered_out(events: [DetailedEvent]) {
  decreases events.size
  claim pastes_among(pastes_and_replies(events)) == pastes_among(events)

  if not events.is_empty() { no_paste_is_filtered_out(events[..events.size - 1]) }
}
