// Takes a CSI or SS3 sequence apart.

pub data Sequence {
  // The private marker before the numbers, which is one of < = > ?, or else empty.
  marker: [u8],
  // A number that was left out is 0, which stands for its default.
  numbers: List<Int>,
  // All that follows the numbers, which is usually just the final byte.
  ending: [u8],
}

const number_bytes = ascii_set("0123456789;")

// `bytes` is a whole sequence, from its ESC on. Returns none if a number is too large for an Int.
pub fn parse(bytes: [u8]) -> Sequence? {
  body = try bytes.slice(2, bytes.size)
  start = if body is ['<'..='?', ..] { 1 } else { 0 }
  end = body.skip(start, number_bytes)

  var numbers = List<Int>()
  if start < end {
    for digits in body[start..end].split(';') { numbers.push(try parse_number(digits)) }
  }

  Sequence { marker: body[..start], numbers, ending: body[end..] }
}

// A number that was left out is 0.
pub fn parse_number(digits: [u8]) -> Int? {
  if digits.is_empty() { 0 } else { digits.parse_digits(10) }
}
