// Turns bytes into events, holding back those that may be the start of something longer. It has no
// clock, so its owner says when to stop waiting.

import /lemmas/about_reading { complete_bytes_never_wait }
import /model/event_lists { pastes_among }
import /model/grammar { can_skip, first_item }
import /model/reading { Reading, expires, has_event, pending_of }
import /model/rows { key_of }
import ./events { DetailedEvent, escape_key }
import ./framing { Frame, escape }
import ./interpreter { Interpreter }
import ./keymap { Keymap, Lookup }

// What the bytes that are held may be, which decides how long they should wait.
pub type Pending =
  | possible_key     // They may be complete as they stand.
  | unfinished       // They can only be part of something.
  | half_terminator  // They end in an ESC that's either Escape, or half of a string's terminator.

// Which of the two waits a pause in the input outlasted.
pub type PauseLength =
  | brief
  | past_escape    // It may have outlasted `sequence_ms` too.
  | past_sequence  // It outlasted only that, which is then the shorter wait.

// A pause in the input, after a byte that's held.
pub data Pause {
  length: PauseLength = :brief,
  // True once it's found to have ended a wait. That releases all the bytes before it, even those
  // that would have waited longer by themselves.
  has_ended_wait: Bool = false,
}

pub type Reader {
  pub interpreter: Interpreter,
  // Every byte that it was given.
  pub readonly input: ProofOnly<List<u8>> = proof_only([]),
  // The bytes that haven't been reported yet.
  pub readonly held: List<u8> = [],
  // How many of those came before `cut_off`. They're only kept to recognize their rest.
  pub readonly discarded: Size = 0,
  // The pause after each held byte. Those past the end of this list were brief, and those after
  // discarded bytes are never read.
  pauses: List<Pause> = [],
  // How much of `held` is known to be in one open frame.
  scanned: Int = 0,
  // What `read_complete` found `held` to be.
  pub readonly pending: Pending = :possible_key,
}
  claim @discarded <= @held.size and @pauses.size <= @held.size
  claim @scanned <= @held.size
  claim can_skip(@held, @scanned)
  claim may_be(@held, @pending)

// True if `held` has the bytes that `pending` calls for.
spec fn may_be(held: [u8], pending: Pending) -> Bool {
  match pending {
    :possible_key => true
    :unfinished => held.any(byte => byte == 0x1b or byte >= 0x80)
    :half_terminator => held.last() == 0x1b
  }
}

pub fn Reader.new(take keymap: Keymap) -> Reader { Reader { interpreter: Interpreter { keymap } } }

pub spec fn Reader.holds_lone_escape(self) -> Bool {
  @held == [escape] and @discarded == 0 and @pending is :possible_key
}

pub spec fn Reader.keymap(self) -> Keymap { @interpreter.keymap }

// The reader as the claims see it, beside the events that it has reported.
pub spec fn Reader.reading(self, events: [DetailedEvent]) -> Reading {
  Reading {
    events,
    held: @held,
    discarded: @discarded,
    pauses: @pauses[min(@discarded, @pauses.size)..],
    context: @interpreter.context(),
  }
}

pub spec fn Reader.has_event_from(self, at: Int) -> Bool {
  require 0 <= at <= @held.size

  has_event(@keymap(), @interpreter.context(), @held[at..], max(@discarded - at, 0))
}

pub fn Reader.hold(edit self, byte: u8) {
  @input = proof_only(@input + [byte])
  @held.push(byte)
  @pending = :possible_key
}

// Notes a pause that what's held has waited through. Its last bytes may have had a shorter wait, if
// they turn out to be no part of what's before them.
pub fn Reader.note_pause(edit self, length: PauseLength) {
  claim @reading([]) == (old self).reading([]).pausing(Pause { length })

  if length is :brief or @discarded == @held.size or @pauses.size == @held.size { return }
  @pauses.grow_to(@held.size - 1, Pause {})
  @pauses.push(Pause { length })
}

// Takes back the last `count` bytes, or as many of them as haven't been reported.
pub fn Reader.take_back(edit self, count: Size) {
  @held.truncate(max(@held.size - count, 0))
  @discarded = min(@discarded, @held.size)
  @pauses.truncate(@held.size)
  @scanned = 0
  @pending = :possible_key
}

// Returns true if `read_all` would report anything. Bytes that came after a discard may just be the
// rest of a key that it cut.
pub fn Reader.holds_event(self) -> Bool {
  claim result == @has_event_from(0)

  var at = 0
  while at < @discarded {
    invariant @has_event_from(at) == @has_event_from(0)

    at += @size_to_drop(at, @frame_at(at)) else return true
  }

  at < @held.size
}

// Reports each item that more input couldn't change.
pub fn Reader.read_complete(edit self, edit events: Deque<DetailedEvent>) {
  spec settled = (old self).reading(old events.items()).settled(old @keymap())
  claim @reading(events.items()) == settled and identical(@keymap(), old @keymap())
  claim @pending == pending_of(@keymap(), @held)
  claim pastes_among(events.items()) == pastes_among(old events.items())
  claim if old @held.is_empty() { @held.is_empty() and events.items() == old events.items() }
  claim if old @held == [escape] and old @discarded == 0 {
    @holds_lone_escape() and events.items() == old events.items()
  }

  claim events.size >= old events.size and events.items()[..old events.size] == old events.items()

  var at = 0
  while at < @held.size {
    invariant @reading(events.items()).past(at).settled(@keymap()) == settled

    rest = @held[at..]
    frame = @frame_at(at)
    lookup = @interpreter.keymap.look_up(rest)
    is_open = frame.is_open or @waits_for_row(at, lookup, @discarded)
    if is_open and @first_expiry(at) is none {
      scanned = if frame.is_open { frame.size } else { 0 }
      return @keep_from(at, scanned, @classify(rest, frame, lookup))
    }

    at += @read_item(at, frame, edit events)
  }

  @forget_held()
}

// Reports all that's held, taking it that nothing more belongs to it.
pub fn Reader.read_all(edit self, edit events: Deque<DetailedEvent>) {
  spec flushed = (old self).reading(old events.items()).flushed(old @keymap())
  claim @reading(events.items()) == flushed and identical(@keymap(), old @keymap())
  claim @held.is_empty()
  claim (events.size > old events.size) == (old self).has_event_from(0)
  claim if old @held == [escape] and old @discarded == 0 {
    events.items() == old events.items() + [escape_key]
  }

  claim events.size >= old events.size and events.items()[..old events.size] == old events.items()
  claim pastes_among(events.items()) == pastes_among(old events.items())

  var at = 0
  while at < @held.size {
    invariant @reading(events.items()).past(at).flushed(@keymap()) == flushed

    at += @read_item(at, @frame_at(at), edit events)
  }

  @forget_held()
}

// Reports each item up to one that's open. That one stays held, and so does a row that still waits
// for its rest. What stays is discarded, so it can only be reported as part of a reply.
pub fn Reader.cut_off(edit self, edit events: Deque<DetailedEvent>) {
  spec cut = (old self).reading(old events.items()).cut_off(old @keymap())
  claim @reading(events.items()) == cut and identical(@keymap(), old @keymap())
  claim @held.is_empty() or @pending == old @pending
  claim pastes_among(events.items()) == pastes_among(old events.items())

  var at = 0, kept_from = @held.size, scanned = 0
  while at < @held.size {
    invariant 0 <= at <= @held.size and scanned == 0
    invariant 0 <= kept_from < at and @held[kept_from..].has(escape) or kept_from == @held.size
    invariant @reading(events.items()).past(at).cut_off(@keymap()).events == cut.events
    invariant @reading(events.items()).past(at).cut_off(@keymap()).context == cut.context
    invariant cut.held
      == if kept_from < @held.size {
        @held[kept_from..]
      } else {
        @reading(events.items()).past(at).cut_off(@keymap()).held
      }

    frame = @frame_at(at)
    if frame.is_open {
      if at < kept_from { (kept_from, scanned) = (at, frame.size) }
      break
    }

    lookup = @interpreter.keymap.look_up(@held[at..])
    if @waits_for_row(at, lookup, discarded: @held.size) { kept_from = min(kept_from, at) }

    at += @read_item(at, frame, edit events)
  }

  if kept_from == @held.size { return @forget_held() }
  prove @held[kept_from..].any(byte => byte == 0x1b or byte >= 0x80)
  @keep_from(kept_from, scanned, @pending)
  @discarded = @held.size
}

// Returns true if the bytes from `at` on wait for the rest of a row, given their `lookup` and how
// many held bytes are discarded. A row that starts before a discard only waits if an ESC in it came
// before the discard too. Otherwise it's just typing, and mustn't swallow what's typed next.
inline fn Reader.waits_for_row(self, at: Int, lookup: Lookup, discarded: Int) -> Bool {
  proved require 0 <= at, discarded <= @held.size

  lookup.is_open and (at >= discarded or @held[at..discarded].has(escape))
}

inline fn Reader.frame_at(self, at: Int) -> Frame {
  require 0 <= at < @held.size

  framing.frame(@held[at..], if at == 0 { @scanned } else { 0 })
}

// Reports the item at `at`, unless a discard took it, and returns its size.
inline fn Reader.read_item(
  edit self,
  at: Int,
  frame: Frame,
  edit events: Deque<DetailedEvent>,
) -> Int {
  proved require 0 <= at < @held.size, frame.item() == first_item(@held[at..])
  claim identical(self, Reader { ..old self, interpreter: @interpreter, pauses: @pauses })
  claim identical(@keymap(), old @keymap()) and 1 <= result <= @held.size - at
  claim @reading(events.items()).past(at + result)
    == (old self).reading(old events.items()).past(at).stepped(@keymap())
  claim pastes_among(events.items()) == pastes_among(old events.items())

  if @size_to_drop(at, frame) is some(size) { return size }
  if @first_expiry(at) is some(end) {
    @end_wait(end)
    return @report(at, end, framing.frame(@held[at..end]), edit events)
  }

  @report(at, @held.size, frame, edit events)
}

// Returns how many bytes go with the item at `at`, if a discard took it.
inline fn Reader.size_to_drop(self, at: Int, frame: Frame) -> Int? {
  proved require 0 <= at, 1 <= frame.size <= @held.size - at

  if at >= @discarded { return none }
  @interpreter.size_to_drop(@held[at..], frame, @discarded - at)
}

// Notes that the wait is over for all the bytes before `end`.
inline fn Reader.end_wait(edit self, end: Int) {
  proved require 0 < end <= @pauses.size

  @pauses[end - 1].has_ended_wait = true
}

// Reports the first item of the bytes from `at` to `end`, and returns its size.
inline fn Reader.report(
  edit self,
  at: Int,
  end: Int,
  frame: Frame,
  edit events: Deque<DetailedEvent>,
) -> Int {
  proved require 0 <= at, end <= @held.size, 1 <= frame.size <= end - at

  (event, size) = @interpreter.first_event(@held[at..end], frame)
  events.push_back(event)
  size
}

// Returns where a wait would have expired, had the bytes from `at` on come by themselves. This runs
// for each key, and seldom has a pause to look at.
inline fn Reader.first_expiry(self, at: Int) -> Int? {
  proved require 0 <= at <= @held.size

  if @discarded <= at < @pauses.size { @find_expiry(at) } else { none }
}

// Looks for the first pause that ends the wait of the bytes from `at` up to it. It stops at an ESC,
// since from there on they've come in time for the waits that they were given.
fn Reader.find_expiry(self, at: Int) -> Int? {
  proved require @discarded <= at <= @held.size
  spec rest = @reading([]).past(at)
  claim rest.first_expiry(@keymap()) == if result is some(end) { end - at } else { none }

  for last in at..@pauses.size {
    invariant every end in 1..=last - at { not expires(@keymap(), rest.held, rest.pauses, 0, end) }

    part = @held[at..last + 1]
    frame = framing.frame(part)
    lookup = @interpreter.keymap.look_up(part)
    prove part == rest.held[0..part.size] and @pauses[last] == rest.pauses[last - at]
    if @held[last] == escape or not (frame.is_open or lookup.is_open) {
      prove every end in part.size..=rest.pauses.size {
        not expires(@keymap(), rest.held, rest.pauses, 0, end)
      } by {
        complete_bytes_never_wait(@keymap(), rest.held[0..end], part.size, rest.pauses[end - 1])
      }

      break
    }

    prove not part.has(escape)
    if @pauses[last].ends_wait_of(@classify(part, frame, lookup)) { return last + 1 }
  }

  none
}

fn Pause.ends_wait_of(self, pending: Pending) -> Bool {
  @has_ended_wait
    or (@length, pending) is (:past_escape, :possible_key) | (:past_sequence, :unfinished)
}

// `frame` and `lookup` are those of `bytes`.
inline fn Reader.classify(self, bytes: [u8], frame: Frame, lookup: Lookup) -> Pending {
  proved require not bytes.is_empty(), frame.item() == first_item(bytes)
  proved require (lookup.longest is some((_, size)) and size == bytes.size)
    == (key_of(@keymap().rows, bytes) is not none)
  claim result == pending_of(@keymap(), bytes)

  // An ESC may be the Escape key, even where it could also begin a string's terminator.
  may_be_key = bytes.last() == escape or lookup.longest is some((_, size)) and size == bytes.size
  is_unfinished =
    not may_be_key and (frame.is_unfinished() or framing.has_unfinished_frame(bytes[frame.size..]))
  if is_unfinished { return :unfinished }
  if framing.may_end_string(bytes) { :half_terminator } else { :possible_key }
}

// Forgets the bytes before `at`. `scanned` and `pending` describe those that are left.
inline fn Reader.keep_from(edit self, at: Int, scanned: Int, pending: Pending) {
  proved require 0 <= at < @held.size, can_skip(@held[at..], scanned), may_be(@held[at..], pending)

  // This test keeps a long sequence from being moved each time that it grows.
  if at > 0 {
    @held.remove_range(0, at)
    @pauses.remove_range(0, min(at, @pauses.size))
    @discarded = max(@discarded - at, 0)
  }

  (@scanned, @pending) = (scanned, pending)
}

inline fn Reader.forget_held(edit self) {
  @held.clear()
  @pauses.clear()
  @discarded = 0
  @scanned = 0
  @pending = :possible_key
}
