// Odd arguments, and the end of the input. The other tests of these calls are in tests/, by topic.

import ./src/helpers { bind, esc, key }
import ./tests/helpers/decoders { drain, new_decoder, usual_waits }

test "any reading of the clock is safe" {
  var decoder = new_decoder()
  decoder.push(esc, Int.max_value())
  expect decoder.wait_ms(Int.min_value()) == 50 and drain(edit decoder, Int.min_value()) == []

  decoder = new_decoder()
  decoder.push(esc, Int.min_value())
  expect drain(edit decoder, Int.max_value()) == [key(:escape)]
}

test "the end of the input releases what was held" {
  var decoder = new_decoder()
  decoder.push(esc, 0)
  decoder.finish()
  expect drain(edit decoder, 0) == [key(:escape)]
}

test "bad settings are refused" {
  expect Decoder.new([], Waits { escape_ms: -1, sequence_ms: 0 }) fails :negative_wait
  expect Decoder.new([], Waits { escape_ms: 0, sequence_ms: -1 }) fails :negative_wait
  empty = bind("", :up)
  expect Decoder.new([empty], usual_waits) fails :bad_binding(BadBinding { index: 0, flaw: :empty })
}
