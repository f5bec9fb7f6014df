// Lemmas about where pastes start and end.

import /model/pasting {
  ended_paste, ended_pastes, has_end_marker, has_start_marker, is_start_marker, marker_begun,
  open_paste, stays_in_paste,
}

// Bytes that begin with an ESC add nothing to a marker that had begun before them. So they open no
// paste, unless they have the whole marker in them.
pub proof fn opens_no_paste(input: [u8], bytes: [u8]) {
  require open_paste(input) is none, bytes.first() == 0x1b, not has_start_marker(bytes)
  claim every size in 0..=bytes.size { open_paste(input + bytes[..size]) is none }
  claim marker_begun(input + bytes) == marker_begun(bytes)
}

pub proof fn markers_start_afresh(input: [u8], bytes: [u8]) {
  require open_paste(input) is none, marker_begun(input) == 0
  decreases bytes.size
  claim open_paste(input + bytes) == open_paste(bytes)
  claim marker_begun(input + bytes) == marker_begun(bytes)

  if not bytes.is_empty() { markers_start_afresh(input, bytes[..bytes.size - 1]) }
}

pub proof fn marker_opens_paste(input: [u8], marker: [u8]) {
  require open_paste(input) is none, is_start_marker(marker)
  claim every size in 0..=5 { open_paste(input + marker[..5][..size]) is none }
  claim open_paste(input + marker) is some([])

  opens_no_paste(input, marker[..5])
}

proof fn paste_takes_text(input: [u8], text: [u8]) {
  require open_paste(input) is some([]), not has_end_marker(text)
  decreases text.size
  claim stays_in_paste(input, text) and open_paste(input + text) == text

  if not text.is_empty() { paste_takes_text(input, text[..text.size - 1]) }
}

// A paste ends at the first end marker, even if its text ends with a beginning of one.
pub proof fn marker_ends_paste(input: [u8], text: [u8]) {
  require open_paste(input) is some([]), not has_end_marker(text)

  spec most = text + [0x1b, '[', '2', '0', '1']
  claim stays_in_paste(input, most) and ended_paste(input + most, '~') == text

  paste_takes_text(input, most)
}

pub proof fn pastes_in_two(input: [u8], first: [u8], second: [u8]) {
  decreases second.size
  claim ended_pastes(input, first + second)
    == ended_pastes(input, first) + ended_pastes(input + first, second)

  if not second.is_empty() { pastes_in_two(input, first, second[..second.size - 1]) }
}

pub proof fn stays_in_two(input: [u8], first: [u8], second: [u8]) {
  claim if stays_in_paste(input, first + second) {
    stays_in_paste(input, first) and stays_in_paste(input + first, second)
  }
}
