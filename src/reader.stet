// Turns bytes into events, holding back those that may be the start of something longer. It has no
// clock, so its owner says when to stop waiting.

import ./events { DetailedEvent, escape_key, pastes_among }
import ./framing { escape }
import ./grammar { can_skip, first_item }
import ./interpreter { Interpreter }
import ./keymap { Keymap }
import ./reading { Reading, pending_of }

// What the bytes that are held may be, which decides how long they should wait.
pub type Pending =
  | possible_key     // They may be complete as they stand.
  | unfinished       // They can only be part of something.
  | half_terminator  // They end in an ESC that's either Escape, or half of a string's terminator.

pub type Reader {
  pub interpreter: Interpreter,
  // Every byte that it was given.
  pub readonly input: ProofOnly<List<u8>> = proof_only([]),
  // The bytes that haven't been reported yet.
  pub readonly held: List<u8> = [],
  // How many of those came before `cut_off`. They're only kept to recognize the rest of their item.
  pub readonly discarded: Size = 0,
  // How much of `held` is known to be in one open frame.
  scanned: Int = 0,
  // What `read_complete` found `held` to be.
  pub readonly pending: Pending = :possible_key,
}
  claim @discarded <= @held.size and (@discarded == 0 or first_item(@held).is_open)
  claim @scanned <= @held.size
  claim can_skip(@held, @scanned)
  claim if @pending is :unfinished { @held.any(byte => byte == 0x1b or byte >= 0x80) }
  claim if @pending is :half_terminator { @held.last() == 0x1b }

pub fn Reader.new(take keymap: Keymap) -> Reader { Reader { interpreter: Interpreter { keymap } } }

pub spec fn Reader.holds_lone_escape(self) -> Bool {
  @held == [escape] and @discarded == 0 and @pending is :possible_key
}

pub spec fn Reader.keymap(self) -> Keymap { @interpreter.keymap }

// The reader as the claims see it, beside the events that it has reported.
pub spec fn Reader.reading(self, events: [DetailedEvent]) -> Reading {
  reading_of(@interpreter, @held, @discarded, events)
}

spec fn reading_of(
  interpreter: Interpreter,
  held: [u8],
  discarded: Int,
  events: [DetailedEvent],
) -> Reading {
  Reading { events, held, discarded, context: interpreter.context() }
}

pub fn Reader.hold(edit self, byte: u8, edit events: Deque<DetailedEvent>) {
  claim @input == old @input + [byte] and identical(@keymap(), old @keymap())
  claim @reading(events.items())
    == (old self).reading(old events.items()).holding([byte]).followed(@keymap())
  claim pastes_among(events.items()) == pastes_among(old events.items())

  @input = proof_only(@input + [byte])
  @held.push(byte)
  @pending = :possible_key
  if @discarded > 0 {
    follow_discarded(edit @interpreter, edit @held, edit @discarded, edit @scanned, edit events)
  }
}

// Takes back the last `count` bytes, or as many of them as haven't been reported. Discarded bytes
// go too, since their item can't be finished now.
pub fn Reader.take_back(edit self, count: Size) {
  @held.remove_range(0, @discarded)
  @discarded = 0
  @held.truncate(max(@held.size - count, 0))
  @scanned = 0
  @pending = :possible_key
}

// Reports each item that more input couldn't change.
pub fn Reader.read_complete(edit self, edit events: Deque<DetailedEvent>) {
  spec settled = (old self).reading(old events.items()).settled(old @keymap())
  claim @reading(events.items()) == settled and identical(@keymap(), old @keymap())
  claim @pending == pending_of(@keymap(), @held)
  claim pastes_among(events.items()) == pastes_among(old events.items())
  claim if old @held.is_empty() { @held.is_empty() and events.items() == old events.items() }
  claim if old @held == [escape] and old @discarded == 0 {
    @holds_lone_escape() and events.items() == old events.items()
  }

  claim events.size >= old events.size and events.items()[..old events.size] == old events.items()

  var at = 0
  while at < @held.size {
    invariant at == 0 or @discarded == 0
    invariant Reading { ..@reading(events.items()), held: @held[at..] }.settled(@keymap())
      == settled

    rest = @held[at..]
    frame = framing.frame(rest, if at == 0 { @scanned } else { 0 })
    lookup = @interpreter.keymap.look_up(rest)
    if frame.is_open or lookup.is_open {
      @scanned = if frame.is_open { frame.size } else { 0 }

      // An ESC may be the Escape key, even where it could also begin a string's terminator.
      may_be_key = rest.last() == escape or lookup.longest is some((_, size)) and size == rest.size
      is_unfinished = not may_be_key
        and (frame.is_unfinished() or framing.has_unfinished_frame(rest[frame.size..]))
      @pending = if is_unfinished {
        :unfinished
      } else if framing.may_end_string(rest) {
        :half_terminator
      } else {
        :possible_key
      }

      // This test keeps a long sequence from being moved each time that it grows.
      if at > 0 { @held.remove_range(0, at) }
      return
    }

    (event, size) = @interpreter.first_event(rest, frame)
    events.push_back(event)
    at += size
  }

  @forget_held()
}

// Reports all that's held, taking it that nothing more belongs to it.
pub fn Reader.read_all(edit self, edit events: Deque<DetailedEvent>) {
  spec flushed = (old self).reading(old events.items()).flushed(old @keymap())
  claim @reading(events.items()) == flushed and identical(@keymap(), old @keymap())
  claim @held.is_empty()
  claim (events.size > old events.size) == (old @held.size > old @discarded)
  claim if old @held == [escape] and old @discarded == 0 {
    events.items() == old events.items() + [escape_key]
  }

  claim events.size >= old events.size and events.items()[..old events.size] == old events.items()
  claim pastes_among(events.items()) == pastes_among(old events.items())

  var at = @discarded
  while at < @held.size {
    invariant Reading { ..@reading(events.items()), held: @held[at..], discarded: 0 }.flushed(
      @keymap()
    ) == flushed

    rest = @held[at..]
    (event, size) = @interpreter.first_event(rest, framing.frame(rest))
    events.push_back(event)
    at += size
  }

  @forget_held()
}

// Reports all that's held, up to an item that more input could extend. That one is discarded, so
// it will be reported only if it turns out to be a reply.
pub fn Reader.cut_off(edit self, edit events: Deque<DetailedEvent>) {
  spec cut = (old self).reading(old events.items()).cut_off(old @keymap())
  claim @reading(events.items()) == cut and identical(@keymap(), old @keymap())
  claim @held.is_empty() or @pending == old @pending
  claim pastes_among(events.items()) == pastes_among(old events.items())

  var at = 0
  while at < @held.size {
    invariant Reading { ..@reading(events.items()), held: @held[at..] }.cut_off(@keymap()) == cut

    rest = @held[at..]
    frame = framing.frame(rest, if at == 0 { @scanned } else { 0 })
    if frame.is_open {
      if at > 0 { @held.remove_range(0, at) }
      @discarded = @held.size
      @scanned = frame.size
      return
    }

    (event, size) = @interpreter.first_event(rest, frame)
    events.push_back(event)
    at += size
  }

  @forget_held()
}

// Ends the discarded item if the last byte that's held has closed it. The reader's own claims don't
// hold until then, so this takes its fields.
fn follow_discarded(
  edit interpreter: Interpreter,
  edit held: List<u8>,
  edit discarded: Size,
  edit scanned: Int,
  edit events: Deque<DetailedEvent>,
) {
  proved require discarded <= held.size, can_skip(held, scanned)
  spec keymap = old interpreter.keymap
  spec followed =
    reading_of(old interpreter, old held, old discarded, old events.items()).followed(keymap)
  claim reading_of(interpreter, held, discarded, events.items()) == followed
  claim identical(interpreter.keymap, keymap) and can_skip(held, scanned)
  claim pastes_among(events.items()) == pastes_among(old events.items())

  while discarded > 0 {
    decreases held.size
    invariant reading_of(interpreter, held, discarded, events.items()).followed(keymap) == followed

    frame = framing.frame(held, scanned)
    if frame.is_open {
      scanned = frame.size
      return
    }

    var size = min(frame.size, discarded)
    if frame.size == held.size and frame.shape is not :broken {
      (detailed, _) = interpreter.first_event(held, frame)
      is_typing = frame.shape is :escaped and discarded == 1
        or detailed.event is :key(_) and interpreter.may_be_typed(held[..discarded])
      if not is_typing { size = held.size }
      if detailed.event is :reply(_) { events.push_back(detailed) }
    }

    held.remove_range(0, size)
    (discarded, scanned) = (max(discarded - size, 0), 0)
  }
}

fn Reader.forget_held(edit self) {
  @held.clear()
  @discarded = 0
  @scanned = 0
  @pending = :possible_key
}
