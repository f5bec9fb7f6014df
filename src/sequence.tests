test "a sequence has a marker, numbers and an ending" {
  parts = parse("\u{1b}[?2004;;1$y") else panic("it's well formed")
  expect parts.marker == "?" and parts.numbers == [2004, 0, 1] and parts.ending == "$y"
}

test "the marker and the numbers may be missing" {
  parts = parse("\u{1b}OA") else panic("it's well formed")
  expect parts.marker.is_empty() and parts.numbers.is_empty() and parts.ending == "A"
}

expect parse("\u{1b}[9223372036854775808~") is none
