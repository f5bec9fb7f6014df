// The rules in NOTES.md that take several calls to state, in the same order. Each law begins with
// the name of the rule that it proves. Most make the calls that an editor would, on any decoder,
// and are proved to find that the rule held. None is ever run. The claims about one call are on
// that call, in keystroke.stet, under the same names.

part of keystroke

// The calls that change a decoder.
pub type Call =
  | push(List<u8>)
  | next
  | finish
  | expect_cursor_position
  | set_enhanced(Bool)
  | discard_type_ahead

fn Call.bytes(self) -> [u8] {
  if self is :push(bytes) { bytes } else { [] }
}

// **No commands from a paste.** A read with a paste in it gives the events of the bytes before it,
// the paste, and the events of the bytes after it. So only that one event depends on its text.
pub fn paste_is_only_a_paste(
  start: Decoder,
  before: [u8],
  text: [u8],
  after: [u8],
  now_ms: Int,
) -> ProofOnly<Bool> {
  claim result

  var without = copy start
  without.push(before, now_ms)
  spec keymap = start.keymap()
  spec applies = not without.is_pasting() and not has_end_marker(text)
  without.finish()

  var decoder = copy start
  opening: [u8; 6] = [0x1b, '[', '2', '0', '0', '~']
  rest = concat([text, [0x1b, '[', '2', '0', '1', '~'], after])
  input = concat([before, opening, rest])
  decoder.push(input, now_ms)
  spec due = start.decoding_at(now_ms, input)
  spec middle = due.after(keymap, before)
  proof if applies {
    last_pause_is_ignored(keymap, start.decoding().reading, start.pause(now_ms))
    after_in_two(keymap, due, before + opening, rest)
    after_in_two(keymap, due, before, opening)
    after_start_marker(keymap, middle, opening)
    marker_ends_paste(middle.input + opening, text)
    prove rest[..text.size + 5] == text + [0x1b, '[', '2', '0', '1']
    prove rest[text.size + 5] == '~' and rest[text.size + 6..] == after
    after_paste_ends(keymap, middle.after(keymap, opening), rest, text.size + 5)
  }

  spec later = events_anew(keymap, middle.reading.flushed(keymap).context, after)
  proof_only(
    not applies or decoder.ready.items() == without.ready.items() + [plain(:paste(text))] + later
  )
}

// **No commands from a paste.** **Exact pastes.** Whatever is called and whenever, only the bytes
// that were pushed say where a paste starts and ends, and what its events add up to.
pub fn paste_outlasts_any_calls(start: Decoder, calls: [(Call, Int)]) -> ProofOnly<Bool> {
  claim result

  var decoder = copy start, input = List<u8>(), taken = List<DetailedEvent>()
  spec earlier = start.splitter.input
  spec var has_discarded = false
  for (call, now_ms) in calls {
    invariant decoder.splitter.input == earlier + input
    invariant not stays_in_paste(earlier, input)
      or only_pastes_are_new(taken + decoder.ready.items(), start.ready.items())
    invariant not stays_in_paste(earlier, input)
      or has_discarded
      or adds_only_pastes(taken + decoder.ready.items(), start.ready.items())
    invariant start.is_pasting()
      or pasted_text(taken + decoder.ready.items())
        == pasted_text(start.ready.items())
          + joined(ended_pastes(earlier, input))
          + decoder.splitter.reported

    spec before = decoder.ready.items()
    spec has_discarded = has_discarded or call is :discard_type_ahead
    bytes = call.bytes()
    events = decoder.make(call, now_ms)
    proof pastes_in_two(earlier, input, bytes)
    proof stays_in_two(earlier, input, bytes)
    proof joined_in_two(ended_pastes(earlier, input), ended_pastes(earlier + input, bytes))
    proof pasted_text_in_two(taken, before)
    proof pasted_text_in_two(taken, events + decoder.ready.items())
    taken.extend(events)
    input.extend(bytes)
  }

  spec events = taken + decoder.ready.items()
  spec is_open = open_paste(earlier + input) is not none
  spec ended = joined(ended_pastes(earlier, input))
  proof_only(
    decoder.is_pasting() == is_open
      and decoder.reader.input == outside_pastes(earlier + input)
      and (not stays_in_paste(earlier, input) or only_pastes_are_new(events, start.ready.items()))
      and (not stays_in_paste(earlier, input)
        or has_discarded
        or adds_only_pastes(events, start.ready.items()))
      and (start.is_pasting()
        or is_open
        or pasted_text(events) == pasted_text(start.ready.items()) + ended)
  )
}

// Makes one call, and returns the event that it took, if any.
fn Decoder.make(edit self, call: Call, now_ms: Int) -> List<DetailedEvent> {
  spec input = old @splitter.input
  spec before = old @ready.items()
  spec ended = ended_pastes(input, call.bytes())
  claim @splitter.input == input + call.bytes()
  claim if stays_in_paste(input, call.bytes()) {
    only_pastes_are_new(result + @ready.items(), before)
      and (call is :discard_type_ahead or adds_only_pastes(result + @ready.items(), before))
  }

  // Its paste events carry on from what had been reported.
  spec reported = old @splitter.reported
  claim reported.is_prefix_of(joined(ended) + @splitter.reported)
  claim pasted_text(result + @ready.items())
    == pasted_text(before) + unreported(joined(ended) + @splitter.reported, reported)

  match call {
    :push(bytes) => {
      @push(bytes, now_ms)
      proof if ended.first() is some(first) {
        rest = unreported(first, reported)
        joined_in_two([first], ended[1..])
        joined_in_two(pastes_among(before) + [rest], ended[1..])
        prove [first] + ended[1..] == ended
      }
    }
    :next => if @next_detailed(now_ms) is some(event) { return [event] }
    :finish => @finish()
    :expect_cursor_position => @expect_cursor_position()
    :set_enhanced(is_on) => @set_enhanced(is_on)
    :discard_type_ahead => @discard_type_ahead()
  }

  []
}

// **Lone Escape.** An ESC at the end of any read, outside a paste, adds exactly one event to those
// that would have come without it. That's an Escape, which comes last, once its wait has expired.
// The wait is `escape_ms`, or the longer of the two after a string's text or in enhanced mode.
pub fn escape_comes_once(
  start: Decoder,
  bytes: [u8],
  now_ms: Int,
  later_ms: Int,
) -> ProofOnly<Bool> {
  require now_ms <= later_ms
  claim result

  var without = copy start
  without.push(bytes, now_ms)
  if without.is_pasting() { return proof_only(true) }
  spec is_in_string = ends_in_string_text(without.reader.held)
  without.finish()
  spec others = without.ready.items()

  var decoder = copy start
  input = concat([bytes, [0x1b]])
  proof last_pause_is_ignored(start.keymap(), start.decoding().reading, start.pause(now_ms))
  proof escape_is_held(start.keymap(), start.decoding_at(now_ms, input), input)
  decoder.push(input, now_ms)
  prove (decoder.reader.pending is :half_terminator) == is_in_string
  prove decoder.events_up_to_escape() == others + [escape_key]
  proof escape_is_released(decoder)
  spec is_longer = is_in_string or decoder.is_mode_on()
  events = decoder.take_events(later_ms)

  spec wait = max(start.waits.escape_ms, if is_longer { start.waits.sequence_ms } else { 0 })
  spec left = now_ms + wait - later_ms
  proof_only(
    if left > 0 {
      events.is_prefix_of(others) and decoder.wait_ms(later_ms) == left
    } else {
      events == others + [escape_key] and decoder.wait_ms(later_ms) == -1
    }
  )
}

// **Lone Escape.** However long its wait, an ESC is neither lost nor taken for Alt if the next byte
// comes `escape_ms` or more after it, and is no backslash. In enhanced mode, that byte has to be
// `sequence_ms` late too.
pub fn late_byte_leaves_escape_alone(
  start: Decoder,
  bytes: [u8],
  more: [u8],
  now_ms: Int,
  later_ms: Int,
) -> ProofOnly<Bool> {
  require now_ms + start.waits.escape_ms <= later_ms, not more.is_empty(), more[0] != '\\'
  claim result

  var decoder = copy start
  decoder.push(concat([bytes, [0x1b]]), now_ms)
  if decoder.is_pasting() { return proof_only(true) }
  spec may_join = decoder.is_mode_on() and later_ms < now_ms + start.waits.sequence_ms

  var released = copy decoder
  released.finish()
  proof escape_is_released(decoder)
  decoder.push(more, later_ms)
  spec events = released.ready.items()
  proof_only(may_join or events.last() == escape_key and events.is_prefix_of(decoder.ready.items()))
}

// Calls `next_detailed` until it has nothing more.
fn Decoder.take_events(edit self, now_ms: Int) -> List<DetailedEvent> {
  spec due = (old self).decoding_at(now_ms, [])
  claim @ready.is_empty() and @decoding().with_earlier(result) == due
  claim @has_settings_of(old self) and (@reader.held.is_empty() or @has_wait_of(old self))

  var events = List<DetailedEvent>()
  loop {
    invariant @decoding_at(now_ms, []).with_earlier(events) == due
    invariant @has_settings_of(old self) and (@reader.held.is_empty() or @has_wait_of(old self))

    events.push(@next_detailed(now_ms) else return events)
  }
}

// **Next key intact.** Whatever a read has before a sequence, the events are those that would have
// come of that alone, then one for the sequence, and then the character that's typed after it.
// **No command twice.** If the sequence is a key's release, its event is no key.
pub fn next_key_is_intact(
  start: Decoder,
  before: [u8],
  sequence: [u8],
  typed: u8,
  now_ms: Int,
) -> ProofOnly<Bool> {
  claim result

  var without = copy start
  without.push(before, now_ms)
  spec keymap = start.keymap()
  spec applies =
    without.decoding().is_plain_sequence(keymap, sequence) and is_plain_character(keymap, typed)
  without.finish()

  var decoder = copy start
  input = concat([before, sequence, [typed]])
  decoder.push(input, now_ms)
  spec events = decoder.ready.items()
  proof if applies {
    due = start.decoding_at(now_ms, input)
    middle = due.after(keymap, before)
    last_pause_is_ignored(keymap, start.decoding().reading, start.pause(now_ms))
    after_in_two(keymap, due, before + sequence, [typed])
    after_in_two(keymap, due, before, sequence)
    after_sequence(keymap, middle, sequence)
    after_character(keymap, middle.after(keymap, sequence), typed)
  }

  proof_only(
    if applies {
      events.last() == plain(:key(Key { code: :character(Char(typed)) }))
        and adds_one_event(events[..events.size - 1], without.ready.items(), sequence)
    } else {
      true
    }
  )
}

// **True waits.** An event is ready at the end of the wait, and not before.
pub proof fn wait_is_exact(decoder: Decoder, now_ms: Int, later_ms: Int) {
  require decoder.last_input_ms <= now_ms <= later_ms, not decoder.is_idle()
  claim (decoder.wait_ms(later_ms) == 0) == (later_ms >= now_ms + decoder.wait_ms(now_ms))
}

// **Any splitting.** As long as no wait expires, any pushes give the same events as one push of all
// their bytes, whenever the events are taken. They leave the same bytes held, too. Outside
// enhanced mode, an ESC in a string has only Escape's wait for a byte that's no backslash. Bytes
// that are held behind others have their own waits too.
pub fn splitting_changes_nothing(
  start: Decoder,
  calls: [(Call, Int)],
  whole_ms: Int,
) -> ProofOnly<Bool> {
  require every (call, _) in calls { call is :push(_) | :next }
  claim result

  var split = copy start, input = List<u8>(), taken = List<DetailedEvent>()
  spec keymap = start.keymap()
  spec var has_expired = false
  for (call, now_ms) in calls {
    invariant has_expired
      or expire_alike(
        keymap,
        split.decoding().with_earlier(taken),
        start.decoding().after(keymap, input),
        Ignored {},
      )

    spec has_expired = has_expired or split.is_any_wait_over(now_ms, call.bytes())
    if call is :push(bytes) {
      proof if not has_expired {
        before = start.decoding().after(keymap, input)
        due = split.decoding_at(now_ms, bytes)
        if not bytes.is_empty() {
          alike_after_pause(
            keymap,
            split.decoding().with_earlier(taken),
            before,
            split.pause(now_ms),
            tail_size: 0,
          )
        }

        alike_after(keymap, due.with_earlier(taken), before, bytes)
        after_in_two(keymap, start.decoding(), input, bytes)
        earlier_events_stay(keymap, due, taken, bytes)
      }

      split.push(bytes, now_ms)
      input.extend(bytes)
    } else if split.next_detailed(now_ms) is some(event) {
      taken.push(event)
    }
  }

  var whole = copy start
  whole.push(input, whole_ms)
  spec applies = not has_expired and not start.is_any_wait_over(whole_ms, input)
  spec pieces = split.decoding().with_earlier(taken)
  proof if applies {
    first = start.decoding()
    if not input.is_empty() {
      alike_after_pause(keymap, first, first, start.pause(whole_ms), tail_size: 0)
    }

    alike_after(keymap, start.decoding_at(whole_ms, input), first, input)
    alike_through(keymap, pieces, first.after(keymap, input), whole.decoding())
  }

  proof_only(
    not applies
      or have_same_events(keymap, pieces, whole.decoding())
        and expire_alike(keymap, pieces, whole.decoding(), Ignored {})
  )
}

// **Any splitting.** A sequence may stall for anything less than `sequence_ms`, whatever came
// before it, unless what has come could be keys: one with Alt and perhaps Escape, or a row of the
// table. That includes a stall between the two bytes of a string's terminator.
pub fn sequence_may_stall(
  start: Decoder,
  before: [u8],
  sequence: [u8],
  cut: Int,
  now_ms: Int,
  later_ms: Int,
) -> ProofOnly<Bool> {
  require 2 < cut < sequence.size, cut > 3 or sequence[2] != 0x1b
  claim result

  var stalled = copy start
  first = concat([before, sequence[..cut]])
  stalled.push(first, now_ms)
  spec keymap = start.keymap()
  spec applies = is_sequence(sequence)
    and open_paste(start.splitter.input + before) is none
    and key_of(keymap.rows, sequence[..cut]) is none
    and now_ms <= later_ms < now_ms + start.waits.sequence_ms
  spec due = start.decoding_at(now_ms, first)
  proof if applies {
    after_in_two(keymap, due, before, sequence[..cut])
    after_part_of_sequence(keymap, due.after(keymap, before), sequence, cut)
  }

  prove not applies or not stalled.is_due(later_ms, sequence[cut..])
  proof if applies {
    origin = due.after(keymap, before)
    begun = stalled.decoding()
    pause = stalled.pause(later_ms)
    part_is_held(keymap, origin, sequence, cut)
    alike_after_pause(keymap, begun, begun, pause, tail_size: cut)
    alike_in_sequence(keymap, origin, begun.pausing(pause), sequence, cut, sequence.size)
  }

  stalled.push(sequence[cut..], later_ms)

  var whole = copy start
  whole.push(concat([before, sequence]), now_ms)
  proof after_in_two(keymap, due, before, sequence)
  proof_only(not applies or have_same_events(keymap, stalled.decoding(), whole.decoding()))
}

// **Safe stalls.** **Any splitting.** While enhanced mode is on, a sequence may stall anywhere and
// any number of times, each for less than the longer wait. In either mode, it may do so within the
// waits that it's given. `times` says when each byte comes, and the editor asks for an event after
// each stall.
pub fn sequence_may_keep_stalling(start: Decoder, sequence: [u8], times: [Int]) -> ProofOnly<Bool> {
  require times.size == sequence.size > 0
  claim result

  spec keymap = start.keymap()
  spec longer = max(start.waits.escape_ms, start.waits.sequence_ms)
  spec due = start.decoding_at(times[0], sequence)
  spec var applies = is_sequence(sequence) and open_paste(start.splitter.input) is none

  var stalled = copy start, taken = List<DetailedEvent>()
  stalled.push(sequence[..1], times[0])
  for at in 1..sequence.size {
    invariant stalled.has_settings_of(start) and stalled.last_input_ms == times[at - 1]
    invariant not applies or is_sequence(sequence) and open_paste(due.input) is none
    invariant not applies
      or expire_alike(
        keymap,
        stalled.decoding().with_earlier(taken),
        due.after(keymap, sequence[..at]),
        Ignored { tail_size: at },
      )
    invariant not applies
      or at < sequence.size
      or have_same_events(
        keymap,
        stalled.decoding().with_earlier(taken),
        due.after(keymap, sequence[..at]),
      )

    byte = sequence[at..at + 1]
    spec is_in_time = stalled.is_mode_on() and times[at - 1] <= times[at] < times[at - 1] + longer
      or not stalled.is_due(times[at], byte)
    spec applies = applies and is_in_time
    spec begun = stalled.decoding().with_earlier(taken)
    proof if applies { part_is_held(keymap, due, sequence, at) }

    // An ESC is held, so in enhanced mode the longer wait applies, and it hasn't expired.
    prove not applies or not stalled.is_due(times[at], byte) and not stalled.is_due(times[at], [])
    if stalled.next_detailed(times[at]) is some(event) { taken.push(event) }
    prove not applies or stalled.decoding().with_earlier(taken) == begun
    prove not applies or not stalled.is_due(times[at], byte)
    proof if applies {
      pause = stalled.pause(times[at])
      alike_after_pause(keymap, begun, due.after(keymap, sequence[..at]), pause, tail_size: at)
      alike_in_sequence(keymap, due, begun.pausing(pause), sequence, at, at + 1)
      prove stalled.decoding().pausing(pause).with_earlier(taken) == begun.pausing(pause)
      earlier_events_stay(keymap, stalled.decoding().pausing(pause), taken, byte)
    }

    stalled.push(byte, times[at])
  }

  var whole = copy start
  whole.push(sequence, times[0])
  proof_only(
    not applies
      or have_same_events(keymap, stalled.decoding().with_earlier(taken), whole.decoding())
  )
}

// **Slow letters.** No event that starts with letters reaches past a pause of `escape_ms` after
// them.
pub proof fn slow_letters_never_join(keymap: Keymap, reading: Reading, count: Int) {
  require reading.is_valid(), reading.discarded == 0, 0 < count <= reading.pauses.size
  require every byte in reading.held[..count] { byte is 'a'..='z' | 'A'..='Z' }
  require reading.pauses[count - 1].length is :past_escape
    or reading.pauses[count - 1].has_ended_wait
  claim reading.stepped(keymap).held.size >= reading.held.size - count

  // Only a longer row could take them further, and the pause ends the wait for that.
  prove if starts_longer_row(keymap.rows, reading.held[..count]) {
    expires(keymap, reading.held, reading.pauses, 0, count)
  }
}

// **No type-ahead.** Whatever is pushed after a discard, the first of those bytes give only pastes
// and replies. The others give what they would with nothing held, in the mode and with the answers
// due that the first ones leave. So no key comes of a byte from before the discard.
pub fn type_ahead_never_returns(start: Decoder, bytes: [u8], now_ms: Int) -> ProofOnly<Bool> {
  claim result

  var decoder = copy start
  decoder.discard_type_ahead()
  spec keymap = start.keymap()
  spec due = decoder.decoding_at(now_ms, bytes)
  proof after_discard(keymap, due, bytes)
  decoder.push(bytes, now_ms)
  proof_only(
    decoder.decoding() == due.after(keymap, bytes)
      and any at in 0..=bytes.size { restarts_at(keymap, due, bytes, at) }
  )
}

// **No type-ahead.** A sequence that a discard cuts is treated as if it had all
// come before it. So a reply stays, and no rest becomes keys.
pub fn discard_may_cut_sequence(
  start: Decoder,
  sequence: [u8],
  cut: Int,
  now_ms: Int,
  later_ms: Int,
) -> ProofOnly<Bool> {
  require 0 < cut < sequence.size
  claim result

  var split = copy start
  split.push(sequence[..cut], now_ms)
  spec keymap = start.keymap()
  spec applies = start.reader.held.is_empty()
    and start.decoding().is_plain_sequence(keymap, sequence)
    and not split.is_due(later_ms, sequence[cut..])
  proof if applies { after_cut_sequence(keymap, start.decoding(), sequence, cut) }
  split.discard_type_ahead()
  prove not applies or not split.is_due(later_ms, sequence[cut..])
  split.push(sequence[cut..], later_ms)

  var whole = copy start
  whole.push(sequence, now_ms)
  whole.discard_type_ahead()
  proof_only(not applies or split.decoding() == whole.decoding())
}

// **No type-ahead.** If a discard cuts a key that begins with an ESC, and its rest comes within the
// wait that it had, nothing comes of that key, and the editor isn't woken for it. This leaves out a
// row with a whole reply in it, which the discard makes ready.
pub fn cut_key_goes_whole(
  start: Decoder,
  key: [u8],
  cut: Int,
  now_ms: Int,
  later_ms: Int,
) -> ProofOnly<Bool> {
  require 0 < cut < key.size
  claim result

  var decoder = copy start
  decoder.push(key[..cut], now_ms)
  spec keymap = start.keymap()
  spec is_cut_in_time = start.reader.held.is_empty()
    and is_escaped_key(keymap, start.decoding(), key)
    and not decoder.is_due(later_ms, key[cut..])
  proof if is_cut_in_time { after_cut_key(keymap, start.decoding(), key, cut) }
  decoder.discard_type_ahead()
  spec kept = pastes_and_replies(start.ready.items())
  spec applies = is_cut_in_time and decoder.ready.size == kept.size
  prove not applies or not decoder.is_due(later_ms, key[cut..])
  decoder.push(key[cut..], later_ms)
  prove not applies or decoder.decoding().reading.flushed(keymap).events == kept
  wait = decoder.wait_ms(later_ms)
  decoder.finish()
  proof_only(not applies or decoder.ready.items() == kept and (wait == -1) == kept.is_empty())
}
