// Says for the claims what a Decoder is in the model's terms, and when its waits expire.

part of keystroke

spec fn Decoder.is_idle(self) -> Bool { @ready.is_empty() and not @reader.has_event_from(0) }

spec fn Decoder.is_mode_on(self) -> Bool { @reader.interpreter.is_enhanced }

spec fn Decoder.keymap(self) -> Keymap { @reader.keymap() }

spec fn Decoder.decoding(self) -> Decoding {
  Decoding {
    input: @splitter.input,
    reported: @splitter.reported,
    reading: @reader.reading(@ready.items()),
  }
}

// If the wait has expired by `now_ms`, all that's held has been reported. Here and below, `coming`
// is the bytes that are pushed then, if any.
spec fn Decoder.decoding_at(self, now_ms: Int, coming: [u8]) -> Decoding {
  if @is_due(now_ms, coming) { return @decoding().flushed(@keymap()) }
  if coming.is_empty() { @decoding() } else { @decoding().pausing(@pause(now_ms)) }
}

spec fn Decoder.pause(self, now_ms: Int) -> Pause {
  if @waited(now_ms) >= @waits.escape_ms { return Pause { length: :past_escape } }
  Pause { length: if @waited(now_ms) >= @waits.sequence_ms { :past_sequence } else { :brief } }
}

spec fn Decoder.is_due(self, now_ms: Int, coming: [u8]) -> Bool {
  not @reader.held.is_empty() and @waited(now_ms) >= @wait(coming)
}

// True if that's so, or if the last of the held bytes would by themselves have stopped waiting.
spec fn Decoder.is_any_wait_over(self, now_ms: Int, coming: [u8]) -> Bool {
  @is_due(now_ms, coming)
    or not coming.is_empty() and ends_own_wait(@keymap(), @decoding().reading, @pause(now_ms))
}

spec fn Decoder.wait(self, coming: [u8]) -> Int {
  longer = max(@waits.escape_ms, @waits.sequence_ms)
  if @is_mode_on() and @reader.held.has(0x1b) { return longer }
  if @reader.pending is :unfinished { return @waits.sequence_ms }
  may_end_string = @reader.pending is :half_terminator and (coming.is_empty() or coming[0] == '\\')
  if may_end_string { longer } else { @waits.escape_ms }
}

spec fn Decoder.waited(self, now_ms: Int) -> Int { max(now_ms - @last_input_ms, 0) }

spec fn Decoder.has_wait_of(self, other: Decoder) -> Bool {
  @last_input_ms == other.last_input_ms and @reader.pending == other.reader.pending
}

spec fn Decoder.has_settings_of(self, other: Decoder) -> Bool {
  @waits == other.waits and identical(@keymap(), other.keymap())
}

// True if the pastes among the ready events are those of `before`, and one for each text in
// `ended`. The first of those leaves out just what had been reported of it.
spec fn Decoder.has_pastes_since(self, before: Decoder, ended: [[u8]]) -> Bool {
  earlier = pastes_among(before.ready.items())
  reported = before.splitter.reported
  first = ended.first()
    else return pastes_among(@ready.items()) == earlier and @splitter.reported == reported

  reported.is_prefix_of(first)
    and pastes_among(@ready.items()) == earlier + [first[reported.size..]] + ended[1..]
    and @splitter.reported.is_empty()
}

spec fn Decoder.is_fresh(self) -> Bool {
  @splitter.input.is_empty()
    and @reader.held.is_empty()
    and @reader.interpreter.cursor_queries == 0
    and not @is_mode_on()
}

spec fn Decoder.holds_escape(self) -> Bool {
  @reader.held.last() == 0x1b
    and @reader.discarded < @reader.held.size
    and @reader.pending is not :unfinished
}

spec fn Decoder.is_escape_due(self, now_ms: Int, coming: [u8]) -> Bool {
  @holds_escape() and @waited(now_ms) >= @wait(coming)
}

// The events that would come without the last byte that's held, and then Escape.
spec fn Decoder.events_up_to_escape(self) -> [DetailedEvent] {
  @decoding().reading.without_last(1).flushed(@keymap()).events + [escape_key]
}
