// Turns raw terminal input into keys, mouse actions, pastes and status replies.
//
// Every `now_ms` is a reading in milliseconds of one clock that doesn't go back, such as
// CLOCK_MONOTONIC. The library never reads a clock or a file itself.

must only panic explicitly

part laws, model/timing, lemmas/about_escape

import ./lemmas/about_decoding {
  after_character, after_in_two, after_part_of_sequence, after_paste_ends, after_paste_opens,
  after_pasting, after_sequence, after_start_marker, clear_is_like_new, earlier_events_stay,
  escape_is_held, settling_later,
}
import ./lemmas/about_discards {
  after_cut_key, after_cut_sequence, after_discard, cutting_off_again, cutting_off_keeps_answers,
}
import ./lemmas/about_events { joined_in_two, no_paste_is_filtered_out, pasted_text_in_two }
import ./lemmas/about_pastes { marker_ends_paste, pastes_in_two, stays_in_two }
import ./lemmas/about_pauses {
  alike_after, alike_after_pause, alike_in_sequence, alike_through, last_byte_has_no_pause,
  last_pause_is_ignored, part_is_held,
}
import ./lemmas/about_reading { escape_comes_last }
import ./model/decoding { Decoding, adds_one_event, events_anew, is_plain_character }
import ./model/discarding { is_escaped_key, restarts_at }
import ./model/event_lists {
  adds_only_pastes, has_no_typing, in_memory, joined, only_pastes_are_new, pasted_text,
  pastes_among, pastes_and_replies,
}
import ./model/grammar { ends_in_string_text, is_sequence }
import ./model/interpreting { Context }
import ./model/pasting {
  certain_text, ended_paste, ended_pastes, has_end_marker, marker_begun, open_paste, outside_pastes,
  stays_in_paste, unreported,
}
import ./model/pausing { Ignored, ends_own_wait, expire_alike, have_same_events }
import ./model/reading { Reading, awaits_rest, expires, pending_of }
import ./model/rows { is_refused, key_of, rows_of, starts_longer_row }
import ./src/events { DetailedEvent, Event, escape_key, plain }
import ./src/keymap { BadBinding, Binding, Keymap }
import ./src/keys { Key }
import ./src/paste { Splitter }
import ./src/reader { Pause, Reader }

// How long to wait for the next byte, in milliseconds. An ESC that follows some of a control
// string's text gets the longer of the two, though after `escape_ms` only a backslash can join it.
// In enhanced mode, any held bytes that include an ESC get the longer, whatever comes next.
pub data Waits {
  // After Escape, or anything else that's a key but may also start a sequence. 50 suits most links.
  escape_ms: i32,
  // Partway through a sequence or a character, before it's reported as unknown. 500 suits most.
  sequence_ms: i32,
}

pub type Problem = negative_wait | bad_binding(BadBinding)

// Decodes the input of one terminal.
pub type Decoder {
  splitter: Splitter = Splitter.new(),
  reader: Reader,
  waits: Waits,
  last_input_ms: Int = 0,
  ready: Deque<DetailedEvent> = Deque(),
}
  claim @waits.escape_ms >= 0 and @waits.sequence_ms >= 0
  // **No commands from a paste.** Keys come only from the reader, and it never sees pasted bytes.
  claim @reader.input == outside_pastes(@splitter.input)
  claim if @splitter.is_pasting { @reader.held.is_empty() }
  claim @decoding().is_valid()
  claim if @reader.discarded == @reader.held.size { awaits_rest(@keymap(), @reader.held) }

// `bindings` is a table of this terminal's sequences, which is copied. It may be empty, since it
// only adds to xterm's sequences, or overrides them. Of two rows with the same bytes, the first
// wins. Leave out rows that are no key, such as terminfo's kmous.
export fn Decoder.new(bindings: [Binding], waits: Waits) -> Decoder fails Problem {
  claim if succeeds {
    result.is_fresh() and result.ready.is_empty() and result.waits == waits
  }

  claim if succeeds { result.keymap().rows == rows_of(bindings) }
  claim fails
    == (waits.escape_ms < 0
      or waits.sequence_ms < 0
      or any row in bindings { is_refused(row.bytes) })

  if waits.escape_ms < 0 or waits.sequence_ms < 0 { fail :negative_wait }
  keymap = Keymap.new(bindings) catch bad { fail :bad_binding(bad) }
  Decoder { reader: Reader.new(keymap), waits }
}

// Takes bytes that arrived at `now_ms`. If a wait had expired by then, what was held is reported
// first, whether or not `next` was called in time.
export fn Decoder.push(edit self, bytes: [u8], now_ms: Int) {
  // **No crash or hang.**
  claim never panics
  claim terminates
  claim @has_settings_of(old self)
  claim @splitter.input == old @splitter.input + bytes

  // **Any splitting.** The events are those that the bytes would give one at a time.
  spec start = (old self).decoding_at(now_ms, bytes)
  claim @decoding() == start.after(@keymap(), bytes)

  // **True waits.** Bytes start a new wait, whose length depends only on what's then held.
  claim if bytes.is_empty() {
    @reader.held.is_empty() or @has_wait_of(old self)
  } else {
    @last_input_ms == now_ms and @reader.pending == pending_of(@keymap(), @reader.held)
  }

  // **Exact pastes.** Each paste that ends gives one event, with the bytes between its markers that
  // `finish` hasn't reported.
  claim @has_pastes_since(old self, ended_pastes(old @splitter.input, bytes))

  // **No commands from a paste.** Until one ends, nothing at all is reported.
  claim if stays_in_paste(old @splitter.input, bytes) { @ready.items() == old @ready.items() } by {
    after_pasting(@keymap(), start, bytes)
  }

  // If this push leaves one open, its only events are those of the bytes before that paste's text.
  claim every at in 0..=bytes.size {
    if stays_in_paste(start.input + bytes[..at], bytes[at..]) {
      @ready.items() == start.after(@keymap(), bytes[..at]).reading.events
    }
  } by {
    after_paste_opens(@keymap(), start, bytes, at)
  }

  // If it ends one, they're the paste, and those that a new decoder gives for the bytes after it.
  claim every end in 0..bytes.size {
    if start.paste_and_rest(@keymap(), bytes, end) is some(events) {
      @ready.items() == old @ready.items() + events
    }
  } by {
    after_paste_ends(@keymap(), start, bytes, end)
  }

  // **Lone Escape.** An ESC that ends a read is held and starts a wait, whatever came before it.
  claim if bytes.last() == 0x1b and not @is_pasting() {
    @holds_escape() and @last_input_ms == now_ms
  } by {
    escape_is_held(@keymap(), start, bytes)
  }

  // By itself, it reports nothing.
  claim if bytes == [0x1b] and old @reader.held.is_empty() { @ready.items() == old @ready.items() }

  // Once that wait has expired, the Escape comes before anything that's pushed.
  claim if (old self).is_escape_due(now_ms, bytes) {
    (old self).events_up_to_escape().is_prefix_of(@ready.items())
  } by {
    escape_is_released(old self)
  }

  // **Next key intact.** A sequence is one event, after what was held, and leaves nothing behind.
  // **No command twice.** If it's a key's release, that event is no key.
  claim if start.is_plain_sequence(@keymap(), bytes) {
    adds_one_event(@ready.items(), (old self).decoding().reading.flushed(@keymap()).events, bytes)
      and @decoding().is_clear()
  } by {
    after_sequence(@keymap(), start, bytes)
    last_pause_is_ignored(@keymap(), (old self).decoding().reading, (old self).pause(now_ms))
  }

  // Then the next bytes are read just as a new decoder would read them.
  claim if start.is_clear() {
    @ready.items() == start.reading.events + events_anew(@keymap(), start.reading.context, bytes)
  } by {
    clear_is_like_new(@keymap(), start, bytes)
  }

  @expire(now_ms, bytes)
  if bytes.is_empty() { return }

  @last_input_ms = now_ms
  for at, byte in bytes {
    invariant @has_settings_of(old self)
    invariant if at == 0 {
      @decoding() == start
    } else {
      @decoding().settled(@keymap()) == start.after(@keymap(), bytes[..at])
    }

    invariant @splitter.input == old @splitter.input + bytes[..at]
    invariant @has_pastes_since(old self, ended_pastes(old @splitter.input, bytes[..at]))

    proof settling_later(@keymap(), @decoding(), byte)
    @add(byte)
  }

  // If a wait expired partway through a start marker, its remaining bytes would read as keys. So
  // what may be those is held too.
  prove @splitter.is_pasting or @splitter.matched == marker_begun(@splitter.input)
  if @reader.held.size >= @splitter.matched { @reader.read_complete(edit @ready) }
}

// Returns the next event, if one is ready by `now_ms`. The caller has to drop it.
export fn Decoder.next(edit self, now_ms: Int) -> Event? {
  // **No crash or hang.**
  claim never panics
  claim terminates
  claim @has_settings_of(old self) and (@reader.held.is_empty() or @has_wait_of(old self))

  // It takes the first event that's ready by now, and loses nothing but that event's details.
  spec due = (old self).decoding_at(now_ms, [])
  claim if due.reading.events.first() is some(first) {
    result == first.event and @decoding().with_earlier([first]) == due
  } else {
    result is none and @decoding() == due
  }

  // **True waits.** There's an event exactly when `wait_ms` says so.
  claim (result is not none) == ((old self).wait_ms(now_ms) == 0)

  @expire(now_ms)
  (try @ready.pop_front()).event
}

// Call this in place of `next`, to get a key's details too. The caller has to drop the result.
export fn Decoder.next_detailed(edit self, now_ms: Int) -> DetailedEvent? {
  // **No crash or hang.**
  claim never panics
  claim terminates
  claim @has_settings_of(old self)
  claim @splitter.input == old @splitter.input

  // It takes the first event that's ready by now, and loses nothing else.
  claim if result is some(event) {
    @decoding().with_earlier([event]) == (old self).decoding_at(now_ms, [])
  } else {
    @ready.is_empty() and @decoding() == (old self).decoding_at(now_ms, [])
  }

  claim @reader.held.is_empty() or @has_wait_of(old self)

  // **Exact pastes.** It neither adds one nor loses one.
  claim pastes_among(if result is some(event) { [event] + @ready.items() } else { [] })
    == pastes_among(old @ready.items())

  // Events leave in order, each once, and time adds none during a paste.
  claim if old @ready.items().first() is some(first) {
    result == first and @ready.items()[..old @ready.size - 1] == old @ready.items()[1..]
  }

  claim if open_paste(old @splitter.input) is not none {
    @ready.size == max(old @ready.size - 1, 0) and (result is none) == old @ready.is_empty()
  }

  // **Lone Escape.** It comes when its wait has expired and not before, and is then gone.
  claim if (old self).is_escape_due(now_ms, []) {
    result is some(event)
      and [event] + @ready.items() == (old self).events_up_to_escape()
      and @reader.held.is_empty()
  } by {
    escape_is_released(old self)
  }

  claim if old @holds_escape() and not (old self).is_escape_due(now_ms, []) {
    result == old @ready.items().first() and @reader.held == old @reader.held and @holds_escape()
  }

  claim if old @reader.holds_lone_escape() and old @ready.is_empty() {
    if (old self).is_escape_due(now_ms, []) {
      result == escape_key and @is_idle()
    } else {
      result is none and identical(self, old self)
    }
  }

  claim if (old self).is_idle() { result is none and @is_idle() }

  // **True waits.** There's an event exactly when `wait_ms` says so.
  claim (result is not none) == ((old self).wait_ms(now_ms) == 0)

  @expire(now_ms)
  @ready.pop_front()
}

// Returns how long to wait for input before calling `next`, in the form that poll takes. It's 0 if
// an event is ready, and -1 if there will be none until more input comes.
export fn Decoder.wait_ms(self, now_ms: Int) -> i32 {
  // **No crash or hang.**
  claim never panics
  claim terminates

  // **True waits.** The editor sleeps for good only if nothing is held, and never for too long.
  claim (result == -1) == @is_idle()
  claim if @ready.is_empty() and not @is_idle() { result == max(@wait([]) - @waited(now_ms), 0) }
  claim -1 <= result <= max(@waits.escape_ms, @waits.sequence_ms)

  if not @ready.is_empty() { return 0 }
  if not @reader.holds_event() { return -1 }
  @time_left(now_ms) else -1
}

// Call this each time that you send ESC [ 6 n. A position in the first row has the same bytes as F3
// with modifiers, and is taken for that key unless an answer is due.
export fn Decoder.expect_cursor_position(edit self) {
  claim @has_settings_of(old self) and @has_wait_of(old self)
  spec before = (old self).decoding()
  spec context = before.reading.context
  claim @decoding() == before.in_context(Context { ..context, queries: context.queries + 1 })

  @reader.interpreter.cursor_queries += 1
}

// Returns true if enhanced mode is on. The terminal is then taken to send Escape and Alt by kitty's
// protocol, so an ESC gets the longer of the two waits and never means Alt. The mode starts off. A
// keyboard flags reply switches it on if it includes flag 1 or 8, and otherwise off.
export fn Decoder.is_enhanced(self) -> Bool {
  claim result == @is_mode_on()

  @reader.interpreter.is_enhanced
}

// Switches enhanced mode by hand. That applies at once to any bytes that are held.
export fn Decoder.set_enhanced(edit self, is_enhanced: Bool) {
  // It loses no bytes, restarts no wait, and changes no event that's ready.
  claim @has_settings_of(old self) and @has_wait_of(old self)
  spec before = (old self).decoding()
  claim @decoding() == before.in_context(Context { ..before.reading.context, is_enhanced })

  @reader.interpreter.is_enhanced = is_enhanced
}

// Returns true if a paste has started and not yet ended. Only its end marker ends one.
export fn Decoder.is_pasting(self) -> Bool {
  claim result == (open_paste(@splitter.input) is not none)

  @splitter.is_pasting
}

// Call this when the input has ended or stalled. What was held becomes ready for `next`, as if its
// wait had expired, and no answers about the cursor are due any more. An open paste is reported as
// far as it has come, apart from last bytes that may begin its end marker, and it stays open.
export fn Decoder.finish(edit self) {
  // **No crash or hang.**
  claim never panics
  claim terminates
  claim @has_settings_of(old self)

  // **No commands from a paste.** No marker is forgotten, or any part of one.
  claim @splitter.input == old @splitter.input

  // **Exact pastes.** An open one's new text is reported, if there's any, and nothing else is.
  claim if open_paste(@splitter.input) is some(text) {
    piece = unreported(certain_text(text), old @splitter.reported)
    @splitter.reported == certain_text(text)
      and @splitter.reported == old @splitter.reported + piece
      and @ready.items()
        == old @ready.items()
          + if piece.is_empty() { [] } else { [plain(:paste(in_memory(piece)))] }
  } else {
    pastes_among(@ready.items()) == pastes_among(old @ready.items())
  }

  // Otherwise it reports what would have come when the wait expired.
  claim if not old @is_pasting() {
    @ready.items() == (old self).decoding().flushed(@keymap()).reading.events
  }

  claim @reader.held.is_empty() and @reader.interpreter.cursor_queries == 0
  claim @is_mode_on() == (old self).decoding().flushed(@keymap()).reading.context.is_enhanced

  @reader.read_all(edit @ready)
  @reader.interpreter.cursor_queries = 0
  text = @splitter.take_text()
  if not text.is_empty() { @ready.push_back(plain(:paste(text))) }
}

// Call this before you ask a question, once you've pushed all that you have read. It throws away
// the keys, key releases, mouse actions and unknown events that you haven't taken, and typing
// that's still held. If only part of a key that begins with an ESC has come, its rest will go too.
// Pastes and replies stay, even if only part of one has come.
export inline fn Decoder.discard_type_ahead(edit self) {
  // **No crash or hang.**
  claim never panics
  claim terminates
  claim @has_settings_of(old self) and (@reader.held.is_empty() or @has_wait_of(old self))
  claim @decoding() == (old self).decoding().without_type_ahead(@keymap())

  // **No type-ahead.** Only pastes and replies are ready, and once they're taken there's no wait.
  claim has_no_typing(@ready.items()) and @is_idle() == @ready.is_empty()

  // **Pastes and replies stay.** Those that were ready stay as they were, and so does an open
  // paste.
  spec kept = pastes_and_replies(old @ready.items())
  claim kept.is_prefix_of(@ready.items())
  claim pastes_among(@ready.items()) == pastes_among(old @ready.items())
  claim identical(@splitter, old @splitter)

  // The mode and the answers that are due stay too, unless a reply that was held becomes ready.
  claim @ready.size > kept.size
    or @reader.interpreter.context() == old @reader.interpreter.context()

  // With nothing to throw away, it changes nothing.
  claim if has_no_typing(old @ready.items()) and old @reader.held.size == old @reader.discarded {
    @decoding() == (old self).decoding()
  }

  proof cutting_off_keeps_answers(@keymap(), @decoding().reading)
  proof if @reader.discarded == @reader.held.size {
    cutting_off_again(@keymap(), @decoding().reading)
  }

  @reader.cut_off(edit @ready)
  proof no_paste_is_filtered_out(@ready.items())
  @ready.retain(detailed => detailed.event is :paste(_) | :reply(_))
}

// This runs for each byte, and a call would slow a paste down.
inline fn Decoder.add(edit self, byte: u8) {
  claim @has_settings_of(old self)
  claim @decoding() == (old self).decoding().adding(@keymap(), byte)
  claim @splitter.input == old @splitter.input + [byte]
  spec ended = ended_paste(old @splitter.input, byte)
  claim @has_pastes_since(old self, if ended is some(text) { [text] } else { [] })

  // **No commands from a paste.** A byte that comes during one can give only the paste itself.
  claim if open_paste(old @splitter.input) is not none {
    if ended is none {
      @ready.items() == old @ready.items()
    } else {
      @ready.items().last()?.event is some(:paste(_))
        and @ready.items()[..@ready.size - 1] == old @ready.items()
    }
  }

  match @splitter.add(byte) {
    :typed => @reader.hold(byte)
    :starts_paste => {
      @reader.take_back(paste.marker_size - 1)
      @reader.read_all(edit @ready)
    }
    :pasted => {}
    :ends_paste(text) => @ready.push_back(plain(:paste(text)))
  }
}

// `coming` is the bytes that arrived at `now_ms`, if any. If they're in time, the pause before them
// is noted, since it may yet count as an expired wait for the last of the held bytes.
inline fn Decoder.expire(edit self, now_ms: Int, coming: [u8] = []) {
  claim @has_settings_of(old self) and @decoding() == (old self).decoding_at(now_ms, coming)
  claim @reader.held.is_empty() or @has_wait_of(old self)

  if @reader.held.is_empty() { return }
  if @time_left(now_ms, coming) == 0 { return @reader.read_all(edit @ready) }
  if coming.is_empty() { return }

  waited = max(i128(now_ms) - i128(@last_input_ms), 0)
  if waited >= @waits.escape_ms {
    @reader.note_pause(:past_escape)
  } else if waited >= @waits.sequence_ms {
    @reader.note_pause(:past_sequence)
  }
}

// Returns the time until the held bytes have waited long enough, or none if nothing is held.
fn Decoder.time_left(self, now_ms: Int, coming: [u8] = []) -> i32? {
  if @reader.held.is_empty() { return none }
  wait = match (@reader.pending, coming) {
    _ if @is_enhanced() and @reader.held.has(0x1b) => max(@waits.escape_ms, @waits.sequence_ms)
    (:unfinished, _) => @waits.sequence_ms
    (:half_terminator, [] | ['\\', ..]) => max(@waits.escape_ms, @waits.sequence_ms)
    (:half_terminator | :possible_key, _) => @waits.escape_ms
  }

  waited = i128(now_ms) - i128(@last_input_ms)

  // A caller's reading may be older than its last push, and then no time has passed.
  if waited <= 0 { return wait }
  if waited >= wait { 0 } else { wait - i32(waited) }
}
