// Says for the claims where pastes start and end. It spells the markers out again, and shares
// nothing with paste.stet, which is proved to agree.

// The bytes since the start marker, if `input` ends inside a paste.
pub spec fn open_paste(input: [u8]) -> [u8]? {
  last = input.last() else return none
  if open_paste(input[..input.size - 1]) is some(text) {
    return if ends_in_marker(text + [last], '1', 6) { none } else { text + [last] }
  }

  if ends_in_marker(input, '0', 6) { [] } else { none }
}

// The text of the paste that `byte` ends when it comes after `input`, if it ends one.
pub spec fn ended_paste(input: [u8], byte: u8) -> [u8]? {
  text = try open_paste(input)
  if ends_in_marker(text + [byte], '1', 6) { text[..text.size - 5] } else { none }
}

// The texts of the pastes that `bytes` ends when it comes after `input`.
pub spec fn ended_pastes(input: [u8], bytes: [u8]) -> [[u8]] {
  last = bytes.last() else return []
  earlier = bytes[..bytes.size - 1]
  ended_pastes(input, earlier)
    + if ended_paste(input + earlier, last) is some(text) { [text] } else { [] }
}

// What's left of a paste's text after the start of it, which has been reported.
pub spec fn unreported(text: [u8], reported: [u8]) -> [u8] { text[min(reported.size, text.size)..] }

// An open paste's text, without any last bytes that may begin the end marker.
pub spec fn certain_text(text: [u8]) -> [u8] { text[..text.size - begun(text, '1')] }

// The bytes of `input` that came while no paste was open, apart from those that opened one.
pub spec fn outside_pastes(input: [u8]) -> [u8] {
  last = input.last() else return []
  earlier = input[..input.size - 1]
  outside_pastes(earlier)
    + if open_paste(earlier) is none and open_paste(input) is none { [last] } else { [] }
}

pub spec fn has_start_marker(bytes: [u8]) -> Bool {
  any end in 0..=bytes.size { ends_in_marker(bytes[..end], '0', 6) }
}

pub spec fn has_end_marker(bytes: [u8]) -> Bool {
  any end in 0..=bytes.size { ends_in_marker(bytes[..end], '1', 6) }
}

// True if a paste is open after `input`, and `bytes` doesn't end it.
pub spec fn stays_in_paste(input: [u8], bytes: [u8]) -> Bool {
  claim if result { open_paste(input) is not none }

  prove input + bytes[..0] == input

  every size in 0..=bytes.size { open_paste(input + bytes[..size]) is not none }
}

// How many bytes of an unfinished start marker `input` ends with.
pub spec fn marker_begun(input: [u8]) -> Int { begun(input, '0') }

spec fn begun(bytes: [u8], digit: u8) -> Int {
  if ends_in_marker(bytes, digit, 5) { return 5 }
  if ends_in_marker(bytes, digit, 4) { return 4 }
  if ends_in_marker(bytes, digit, 3) { return 3 }
  if ends_in_marker(bytes, digit, 2) { return 2 }
  if ends_in_marker(bytes, digit, 1) { 1 } else { 0 }
}

// True if `bytes` ends with the first `size` bytes of ESC [ 2 0 `digit` ~.
pub spec fn ends_in_marker(bytes: [u8], digit: u8, size: Int) -> Bool {
  at = bytes.size - size
  0 <= size <= 6
    and at >= 0
    and (size < 1 or bytes[at] == 0x1b)
    and (size < 2 or bytes[at + 1] == '[')
    and (size < 3 or bytes[at + 2] == '2')
    and (size < 4 or bytes[at + 3] == '0')
    and (size < 5 or bytes[at + 4] == digit)
    and (size < 6 or bytes[at + 5] == '~')
}

pub spec fn is_start_marker(bytes: [u8]) -> Bool { bytes is [0x1b, '[', '2', '0', '0', '~'] }
