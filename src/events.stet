// What the library reports.

import ./keys { Key, KeyDetails }
import ./mouse { Mouse }
import ./replies { Reply }

pub type Event =
  | key(Key)
  | mouse(Mouse)
  // The bytes between a pair of paste markers, unchanged. They needn't be UTF-8. They're all in one
  // event, unless `finish` reported some of them early.
  | paste(List<u8>)
  | reply(Reply)
  // A whole sequence that has no known meaning or was cut short, or bytes that aren't UTF-8.
  | unknown(List<u8>)
  // A key was let go. Only kitty's protocol says so.
  | key_release(Key)

// The details are empty, unless the event is a key or a key release in kitty's protocol.
pub data DetailedEvent { event: Event, details: KeyDetails }

pub fn plain(take event: Event) -> DetailedEvent {
  claim result.event == event and result.details == KeyDetails {}  // The model calls this too.

  DetailedEvent { event, details: KeyDetails {} }
}

pub const escape_key = plain(:key(Key { code: :escape }))

// A proof's lists have no size limit, but an event's do. This changes no list that code can hold.
pub spec fn in_memory(bytes: [u8]) -> [u8] { bytes[..min(bytes.size, 1 << 48)] }

pub spec fn pastes_and_replies(events: [DetailedEvent]) -> [DetailedEvent] {
  events.filter(detailed => detailed.event is :paste(_) | :reply(_))
}

pub spec fn has_no_typing(events: [DetailedEvent]) -> Bool {
  every detailed in events {
    detailed.event is not :key(_) | :key_release(_) | :mouse(_) | :unknown(_)
  }
}

// The texts of the pastes among some events, in order.
pub spec fn pastes_among(events: [DetailedEvent]) -> [[u8]] {
  last = events.last() else return []
  pastes_among(events[..events.size - 1]) + if last.event is :paste(text) { [text] } else { [] }
}

// The texts of those pastes, joined.
pub spec fn pasted_text(events: [DetailedEvent]) -> [u8] { joined(pastes_among(events)) }

pub spec fn joined(texts: [[u8]]) -> [u8] {
  last = texts.last() else return []
  joined(texts[..texts.size - 1]) + last
}

// True if `events` is `before`, and then nothing but pastes.
pub spec fn adds_only_pastes(events: [DetailedEvent], before: [DetailedEvent]) -> Bool {
  before.is_prefix_of(events)
    and every at in before.size..events.size { events[at].event is :paste(_) }
}

// True if each of `events` is a paste, or is one of `before`.
pub spec fn only_pastes_are_new(events: [DetailedEvent], before: [DetailedEvent]) -> Bool {
  every detailed in events { detailed.event is :paste(_) or before.has(detailed) }
}

pub proof fn joined_in_two(first: [[u8]], second: [[u8]]) {
  decreases second.size
  claim joined(first + second) == joined(first) + joined(second)

  if not second.is_empty() { joined_in_two(first, second[..second.size - 1]) }
}

pub proof fn pasted_text_in_two(first: [DetailedEvent], second: [DetailedEvent]) {
  decreases second.size
  claim pasted_text(first + second) == pasted_text(first) + pasted_text(second)

  if not second.is_empty() { pasted_text_in_two(first, second[..second.size - 1]) }
}

pub proof fn no_paste_is_filtered_out(events: [DetailedEvent]) {
  decreases events.size
  claim pastes_among(pastes_and_replies(events)) == pastes_among(events)

  if not events.is_empty() { no_paste_is_filtered_out(events[..events.size - 1]) }
}
