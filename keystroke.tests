import ./src/helpers { alt, esc, key, letter, unknown }
import ./src/keys { Key }

const usual_waits = Waits { escape_ms: 50, sequence_ms: 500 }

fn new_decoder() -> Decoder { Decoder.new([], usual_waits) }

fn Decoder.drain(edit self, now_ms: Int) -> List<Event> {
  var events = List<Event>()
  while @next(now_ms) is some(event) { events.push(event) }
  events
}

test "a lone Escape comes once, when its wait expires" {
  var decoder = new_decoder()
  expect decoder.wait_ms(0) == -1
  decoder.push(esc, 1000)
  expect decoder.wait_ms(1000) == 50 and decoder.wait_ms(1049) == 1
  expect decoder.drain(1049) == []
  expect decoder.wait_ms(1050) == 0
  expect decoder.drain(1050) == [key(:escape)]
  expect decoder.wait_ms(1050) == -1
  expect decoder.drain(9999) == []
}

test "an ESC that's followed in time starts a sequence" {
  var decoder = new_decoder()
  decoder.push(esc, 0)
  decoder.push("[", 49)
  decoder.push("A", 98)
  expect decoder.wait_ms(98) == 0
  expect decoder.drain(9999) == [key(:up)]
}

test "the timestamps decide, even if the editor didn't check in between" {
  var decoder = new_decoder()
  decoder.push(esc, 0)
  decoder.push("j{esc}", 50)
  decoder.push("j", 99)
  expect decoder.drain(99) == [key(:escape), letter('j'), alt(:character('j'))]
}

test "an unfinished sequence gets the longer wait" {
  var decoder = new_decoder()
  decoder.push("{esc}[1;", 0)
  expect decoder.wait_ms(0) == 500
  decoder.push("1A{esc}[1;", 499)
  decoder.push("a", 999)
  expect decoder.drain(999) == [key(:up), unknown("{esc}[1;"), letter('a')]
}

test "an empty read doesn't start the wait again" {
  var decoder = new_decoder()
  decoder.push(esc, 0)
  decoder.push("", 40)
  expect decoder.drain(50) == [key(:escape)]
}

test "with no wait, the bytes of one read still stay together" {
  var decoder = Decoder.new([], Waits { escape_ms: 0, sequence_ms: 0 })
  decoder.push("{esc}[A{esc}", 7)
  expect decoder.drain(7) == [key(:up), key(:escape)]
}

test "any reading of the clock is safe" {
  var decoder = new_decoder()
  decoder.push(esc, Int.max_value())
  expect decoder.wait_ms(Int.min_value()) == 50 and decoder.drain(Int.min_value()) == []

  decoder = new_decoder()
  decoder.push(esc, Int.min_value())
  expect decoder.drain(Int.max_value()) == [key(:escape)]
}

test "the end of the input releases what was held" {
  var decoder = new_decoder()
  decoder.push(esc, 0)
  decoder.finish()
  expect decoder.drain(0) == [key(:escape)]
}

test "bad settings are refused" {
  expect Decoder.new([], Waits { escape_ms: -1, sequence_ms: 0 }) fails :negative_wait
  expect Decoder.new([], Waits { escape_ms: 0, sequence_ms: -1 }) fails :negative_wait
  expect Decoder.new(
    [Binding { bytes: "", key: Key { code: :up } }],
    usual_waits,
  ) fails :bad_binding(BadBinding { index: 0, flaw: :empty })
}
