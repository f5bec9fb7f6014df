// Says for the claims where an item ends. It shares no code with framing.stet, which is proved to
// agree with it.

import /src/framing { Shape }

// A character or a sequence. It's open if more input could extend it.
pub spec data Item { shape: Shape, size: Int, is_open: Bool }

pub spec fn first_item(bytes: [u8]) -> Item {
  require not bytes.is_empty()
  claim 1 <= result.size <= bytes.size

  if bytes[0] != 0x1b { return character_at(bytes, 0) }
  if bytes.size == 1 { return Item { shape: :character, size: 1, is_open: true } }
  if bytes[1] == 0x1b { return whole(:character, 1) }
  if bytes[1] == '[' and irregular_item(bytes) is some(item) { return item }
  if bytes[1] == '[' { return with_final_byte(bytes, :control_sequence) }
  if bytes[1] == 'O' { return with_final_byte(bytes, :single_shift) }
  if bytes[1] is ']' | 'P' | '_' | '^' | 'X' { return with_terminator(bytes) }

  after = character_at(bytes, 1)
  if after.shape is :character { return whole(:escaped, 1 + after.size) }
  Item { shape: :character, size: 1, is_open: after.is_open }
}

spec fn character_at(bytes: [u8], at: Int) -> Item {
  require 0 <= at < bytes.size

  width = utf8_width(bytes[at])
  if utf8_whole(bytes, at) { return whole(:character, width) }
  if bytes[at] is not 0xc2..=0xf4 { return whole(:broken, 1) }
  size = min(1 + continuations(bytes, at + 1), width)
  Item { shape: :broken, size, is_open: size < width and at + size == bytes.size }
}

// Counts up to three.
spec fn continuations(bytes: [u8], at: Int) -> Int {
  if bytes.get(at) is not some(0x80..=0xbf) { return 0 }
  if bytes.get(at + 1) is not some(0x80..=0xbf) { return 1 }
  if bytes.get(at + 2) is not some(0x80..=0xbf) { 2 } else { 3 }
}

// X10's mouse reports, the Linux console's F1 to F5, and rxvt's shifted keys.
spec fn irregular_item(bytes: [u8]) -> Item? {
  match bytes {
    [_, _, 'M', 0 | 0x20..=0xff, 0 | 0x20..=0xff, 0 | 0x20..=0xff, ..] => whole(:legacy_mouse, 6)
    [_, _, 'M', 0 | 0x20..=0xff, 0 | 0x20..=0xff, ..] => unfinished(5, bytes.size == 5)
    [_, _, 'M', 0 | 0x20..=0xff, ..] => unfinished(4, bytes.size == 4)
    [_, _, 'M', ..] => unfinished(3, bytes.size == 3)
    [_, _, '[', 'A'..='E', ..] | [_, _, '0'..='9', '$', ..] => whole(:control_sequence, 4)
    [_, _, '[', ..] => Item { shape: :linux_prefix, size: 3, is_open: bytes.size == 3 }
    [_, _, '0'..='9', '0'..='9', '$', ..] => whole(:control_sequence, 5)
    else => none
  }
}

spec fn with_final_byte(bytes: [u8], shape: Shape) -> Item {
  require bytes.size >= 2

  end = body_end(bytes, 2)
  if end == bytes.size { return unfinished(end, true) }
  if 0x40 <= bytes[end] <= 0x7e { whole(shape, end + 1) } else { unfinished(end, false) }
}

spec fn with_terminator(bytes: [u8]) -> Item {
  require bytes.size >= 2

  end = body_end(bytes, 2)
  if end == bytes.size { return unfinished(end, true) }
  if bytes[end] == 0x07 { return whole(:control_string, end + 1) }
  if bytes[end] == 0x1b and bytes.get(end + 1) == '\\' { return whole(:control_string, end + 2) }
  unfinished(end, bytes[end] == 0x1b and end + 1 == bytes.size)
}

// Where a sequence's parameters or a string's text end.
spec fn body_end(bytes: [u8], from: Int) -> Int {
  require 2 <= from <= bytes.size
  decreases bytes.size - from
  claim from <= result <= bytes.size
  claim every at in from..result { is_body(bytes[1], bytes[at]) }
  claim result == bytes.size or not is_body(bytes[1], bytes[result])

  if from < bytes.size and is_body(bytes[1], bytes[from]) {
    body_end(bytes, from + 1)
  } else {
    from
  }
}

// `opener` is the byte after the ESC.
spec fn is_body(opener: u8, byte: u8) -> Bool {
  match opener {
    '[' => 0x20 <= byte <= 0x3f
    'O' => '0' <= byte <= '9' or byte == ';'
    else => byte >= 0x20 or 0x08 <= byte <= 0x0d
  }
}

spec fn whole(shape: Shape, size: Int) -> Item { Item { shape, size, is_open: false } }

spec fn unfinished(size: Int, is_open: Bool) -> Item {
  Item { shape: if size == 2 { :escaped } else { :broken }, size, is_open }
}

// True if any item in `bytes` is neither a key nor a whole sequence.
pub spec fn has_unfinished_item(bytes: [u8]) -> Bool {
  decreases bytes.size
  claim if result { bytes.any(byte => byte == 0x1b or byte >= 0x80) }

  if bytes.is_empty() { return false }
  item = first_item(bytes)
  item.shape is :broken or bytes is [0x1b, '[', '['] or has_unfinished_item(bytes[item.size..])
}

// True if a scan for the end of the first item may leave out its first `size` bytes.
pub spec fn can_skip(bytes: [u8], size: Int) -> Bool {
  size <= bytes.size
    and (size <= 2
      or bytes[0] != 0x1b
      or bytes[1] == '[' and bytes[2] is 'M' | '['
      or every at in 2..size { is_body(bytes[1], bytes[at]) })
}

// True if the first `size` bytes are a CSI sequence by ECMA-48, and not one of the three kinds that
// terminals end elsewhere.
pub spec fn is_control_sequence(bytes: [u8], size: Int) -> Bool {
  3 <= size <= bytes.size
    and bytes[0] == 0x1b
    and bytes[1] == '['
    and every at in 2..size - 1 { 0x20 <= bytes[at] <= 0x3f }
    and 0x40 <= bytes[size - 1] <= 0x7e
    and bytes[2..] is not ['M' | '[', ..] | ['0'..='9', '$', ..] | ['0'..='9', '0'..='9', '$', ..]
}

// True if the first `end` bytes are the opening and the text of a control string.
pub spec fn is_string_up_to(bytes: [u8], end: Int) -> Bool {
  2 <= end <= bytes.size
    and bytes[0] == 0x1b
    and bytes[1] is ']' | 'P' | '_' | '^' | 'X'
    and every at in 2..end { bytes[at] >= 0x20 or 0x08 <= bytes[at] <= 0x0d }
}

// True if `bytes` ends with the opening of a control string, and at least one byte of its text.
pub spec fn ends_in_string_text(bytes: [u8]) -> Bool {
  any start in 0..bytes.size - 2 { is_string_up_to(bytes[start..], bytes.size - start) }
}

// True if `bytes` ends with that and an ESC.
pub spec fn ends_in_half_terminator(bytes: [u8]) -> Bool {
  bytes.last() == 0x1b and ends_in_string_text(bytes[..bytes.size - 1])
}

// True if `bytes` is exactly one well-formed sequence, of any kind. This is written from ECMA-48
// and the terminals' manuals, and not from `first_item`.
pub spec fn is_sequence(bytes: [u8]) -> Bool {
  size = bytes.size
  is_control_sequence(bytes, size)
    or is_single_shift(bytes)
    or is_string_up_to(bytes, size - 1) and bytes[size - 1] == 0x07
    or is_string_up_to(bytes, size - 2) and bytes[size - 2] == 0x1b and bytes[size - 1] == '\\'
    or bytes is [0x1b, '[', 'M', 0 | 0x20..=0xff, 0 | 0x20..=0xff, 0 | 0x20..=0xff]
    or bytes is [0x1b, '[', '[', 'A'..='E']
    or bytes is [0x1b, '[', '0'..='9', '$'] | [0x1b, '[', '0'..='9', '0'..='9', '$']
}

spec fn is_single_shift(bytes: [u8]) -> Bool {
  bytes is [0x1b, 'O', _, ..]
    and every at in 2..bytes.size - 1 { bytes[at] is '0'..='9' | ';' }
    and 0x40 <= bytes[bytes.size - 1] <= 0x7e
}

// True if `bytes` is a CSI sequence whose second field is any modifiers, a colon and action 3.
pub spec fn is_key_release(bytes: [u8]) -> Bool {
  is_control_sequence(bytes, bytes.size) and any colon in 3..bytes.size - 2 {
    any semicolon in 2..colon { has_release_at(bytes, semicolon, colon) }
  }
}

spec fn has_release_at(bytes: [u8], semicolon: Int, colon: Int) -> Bool {
  2 <= semicolon < colon < bytes.size - 2
    and every at in 2..colon { (bytes[at] == ';') == (at == semicolon) }
    and every at in semicolon..colon { bytes[at] != ':' }
    and bytes[colon] == ':'
    and bytes[colon + 1] == '3'
    and (colon + 3 == bytes.size or bytes[colon + 2] == ';')
}

// True if `bytes` starts with an ESC, which can't be the start of a string's terminator.
pub spec fn starts_anew(bytes: [u8]) -> Bool { bytes is [0x1b, ..] and bytes is not [_, '\\', ..] }

// True if `bytes` is an ESC and perhaps more of a sequence, but not yet all of one.
pub spec fn is_begun(bytes: [u8]) -> Bool { starts_anew(bytes) and first_item(bytes).is_open }
