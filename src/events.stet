// What the library reports.

import /model/event_lists { joined, pasted_text, pastes_among, pastes_and_replies }
import ./keys { Key, KeyDetails }
import ./mouse { Mouse }
import ./replies { Reply }

pub type Event =
  | key(Key)
  | mouse(Mouse)
  // The bytes between a pair of paste markers, unchanged. They needn't be UTF-8. They're all in one
  // event, unless `finish` reported some of them early.
  | paste(List<u8>)
  | reply(Reply)
  // A whole sequence that has no known meaning or was cut short, or bytes that aren't UTF-8.
  | unknown(List<u8>)
  // A key was let go. Only kitty's protocol says so.
  | key_release(Key)

// The details are empty, unless the event is a key or a key release in kitty's protocol.
pub data DetailedEvent { event: Event, details: KeyDetails }

pub fn plain(take event: Event) -> DetailedEvent {
  claim result.event == event and result.details == KeyDetails {}  // The model calls this too.

  DetailedEvent { event, details: KeyDetails {} }
}

pub const escape_key = plain(:key(Key { code: :escape }))

pub proof fn joined_in_two(first: [[u8]], second: [[u8]]) {
  decreases second.size
  claim joined(first + second) == joined(first) + joined(second)

  if not second.is_empty() { joined_in_two(first, second[..second.size - 1]) }
}

pub proof fn pasted_text_in_two(first: [DetailedEvent], second: [DetailedEvent]) {
  decreases second.size
  claim pasted_text(first + second) == pasted_text(first) + pasted_text(second)

  if not second.is_empty() { pasted_text_in_two(first, second[..second.size - 1]) }
}

pub proof fn no_paste_is_filtered_out(events: [DetailedEvent]) {
  decreases events.size
  claim pastes_among(pastes_and_replies(events)) == pastes_among(events)

  if not events.is_empty() { no_paste_is_filtered_out(events[..events.size - 1]) }
}
