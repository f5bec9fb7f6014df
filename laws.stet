// The rules in NOTES.md that take several calls to state. Each function here makes the calls that
// an editor would, on any decoder, and is proved to find that the rule held. None is ever run.

part of keystroke

pub type Call = push(List<u8>) | next

// **Any splitting.** As long as no wait expires, any pushes give the same events as one push of all
// their bytes, whenever the events are taken. They leave the same bytes held, too.
pub fn splitting_changes_nothing(
  start: Decoder,
  calls: [(Call, Int)],
  whole_ms: Int,
) -> ProofOnly<Bool> {
  claim result

  var split = copy start, input = List<u8>(), taken = List<Event>()
  spec var has_expired = start.is_due(whole_ms)
  for (call, now_ms) in calls {
    invariant split.has_settings_of(start)
    invariant has_expired
      or not start.is_due(whole_ms)
        and split.decoding().with_earlier(taken) == start.decoding().after(start.keymap(), input)

    spec has_expired = has_expired or split.is_due(now_ms)
    match call {
      :push(bytes) => {
        proof after_in_two(start.keymap(), start.decoding(), input, bytes)
        proof earlier_events_stay(start.keymap(), split.decoding(), taken, bytes)
        split.push(bytes, now_ms)
        input.extend(bytes)
      }
      :next => if split.next(now_ms) is some(event) { taken.push(event) }
    }
  }

  var whole = copy start
  whole.push(input, whole_ms)
  proof_only(has_expired or split.decoding().with_earlier(taken) == whole.decoding())
}
