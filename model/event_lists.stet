// The terms in which the claims speak of lists of events.

import /src/events { DetailedEvent }

// A proof's lists have no size limit, but an event's do. This changes no list that code can hold.
pub spec fn in_memory(bytes: [u8]) -> [u8] { bytes[..min(bytes.size, 1 << 48)] }

pub spec fn pastes_and_replies(events: [DetailedEvent]) -> [DetailedEvent] {
  events.filter(detailed => detailed.event is :paste(_) | :reply(_))
}

pub spec fn has_no_typing(events: [DetailedEvent]) -> Bool {
  every detailed in events {
    detailed.event is not :key(_) | :key_release(_) | :mouse(_) | :unknown(_)
  }
}

// The texts of the pastes among some events, in order.
pub spec fn pastes_among(events: [DetailedEvent]) -> [[u8]] {
  last = events.last() else return []
  pastes_among(events[..events.size - 1]) + if last.event is :paste(text) { [text] } else { [] }
}

// The texts of those pastes, joined.
pub spec fn pasted_text(events: [DetailedEvent]) -> [u8] { joined(pastes_among(events)) }

pub spec fn joined(texts: [[u8]]) -> [u8] {
  last = texts.last() else return []
  joined(texts[..texts.size - 1]) + last
}

// True if `events` is `before`, and then nothing but pastes.
pub spec fn adds_only_pastes(events: [DetailedEvent], before: [DetailedEvent]) -> Bool {
  before.is_prefix_of(events)
    and every at in before.size..events.size { events[at].event is :paste(_) }
}

// True if each of `events` is a paste, or is one of `before`.
pub spec fn only_pastes_are_new(events: [DetailedEvent], before: [DetailedEvent]) -> Bool {
  every detailed in events { detailed.event is :paste(_) or before.has(detailed) }
}
