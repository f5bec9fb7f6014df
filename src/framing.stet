// Finds where each character or escape sequence ends. It goes by shape alone, so that a sequence
// which means nothing to us still ends in the right place.

import /model/grammar {
  Item, can_skip, ends_in_half_terminator, first_item, has_unfinished_item, is_control_sequence,
  is_string_up_to,
}

pub const escape: u8 = 0x1b
pub const bell: u8 = 0x07

pub type Shape =
  | character  // One UTF-8 character, which may be a control character or a lone ESC.
  | escaped  // ESC and one character.
  | control_sequence  // CSI: ESC [, parameters and a final byte.
  | single_shift  // SS3: ESC O, parameters and a final byte.
  | legacy_mouse  // ESC [ M and three raw bytes.
  | control_string  // OSC, DCS, APC, PM or SOS, with its terminator.
  | linux_prefix  // ESC [ [, without the A to E that would make it the Linux console's F1 to F5.
  | broken  // Bytes that aren't UTF-8, or a sequence that was cut short.

// The first item in some input.
pub data Frame {
  shape: Shape,
  size: Int,
  // True if more input could extend the item. The other fields say what it is if no more comes.
  is_open: Bool = false,
}

pub spec fn Frame.item(self) -> Item { Item { shape: @shape, size: @size, is_open: @is_open } }

// True if it's neither a key nor a whole sequence. ESC [ [ is a whole CSI by ECMA-48, but terminals
// only send it as the start of a key.
pub fn Frame.is_fragment(self) -> Bool { @shape is :broken | :linux_prefix }

// True if it's a fragment that calls for `sequence_ms`. They all do but ESC [ [ once some other
// byte has followed it, which then waits as any whole CSI would.
pub fn Frame.is_unfinished(self) -> Bool {
  @is_fragment() and (@is_open or @shape is not :linux_prefix)
}

const sequence_body = ascii_set_where(c => c is 0x20..=0x3f)
const single_shift_body = ascii_set("0123456789;")

// Frames the item at the start of `bytes`. If an earlier call found an open frame there, pass its
// size as `scanned`, so that a long sequence which arrives in pieces is only read once.
pub fn frame(bytes: [u8], scanned: Int = 0) -> Frame {
  require not bytes.is_empty(), scanned <= bytes.size
  claim 1 <= result.size <= bytes.size

  // Resuming a scan gives the same frame as starting again.
  claim if can_skip(bytes, scanned) {
    result.item() == first_item(bytes) and (not result.is_open or can_skip(bytes, result.size))
  }

  // **Next key intact.** A well-formed sequence is framed exactly, whatever comes after it.
  claim every size in max(scanned, 2) + 1..=bytes.size {
    if is_control_sequence(bytes, size) { result == Frame { shape: :control_sequence, size } }
  }

  claim every end in max(scanned, 2)..bytes.size {
    if is_string_up_to(bytes, end) {
      (bytes[end] != 0x07 or result == Frame { shape: :control_string, size: end + 1 })
        and (bytes[end] != 0x1b
          or bytes.get(end + 1) != '\\'
          or result == Frame { shape: :control_string, size: end + 2 })
    }
  }

  // However damaged a sequence is, it doesn't swallow a Ctrl+C, or the start of the next CSI.
  claim if scanned == 0 {
    every at in 1..result.size {
      (bytes[at] != 0x03 or result.shape is :escaped)
        and (bytes[at] != 0x1b or bytes.get(at + 1) == '\\')
    }
  }

  if bytes[0] != escape { return frame_character(bytes) }
  if bytes.size == 1 { return Frame { shape: :character, size: 1, is_open: true } }

  resume = max(scanned, 2)
  match bytes[1] {
    '[' => frame_control_sequence(bytes, resume)
    'O' => ending_at(bytes, bytes.skip(resume, single_shift_body), :single_shift)
    ']' | 'P' | '_' | '^' | 'X' => frame_control_string(bytes, resume)
    framing.escape => Frame { shape: :character, size: 1 }
    else => frame_escaped(bytes)
  }
}

pub fn has_unfinished_frame(bytes: [u8]) -> Bool {
  claim result == has_unfinished_item(bytes)

  var at = 0
  while at < bytes.size {
    next = frame(bytes[at..])
    if next.is_unfinished() { return true }
    at += next.size
  }

  false
}

// Returns true if `bytes` ends with an ESC that follows some of a control string's text.
pub fn may_end_string(bytes: [u8]) -> Bool {
  claim result == ends_in_half_terminator(bytes)

  if bytes.size < 4 or bytes.last() != escape { return false }
  start = bytes[..bytes.size - 1].find_last(escape) else return false

  // Only a string is still open after a second ESC.
  last = frame(bytes[start..])
  last.is_open and last.size > 2
}

fn frame_character(bytes: [u8]) -> Frame {
  require not bytes.is_empty()
  claim 1 <= result.size <= bytes.size

  if bytes.decode_char(0) is some((_, size)) { return Frame { shape: :character, size } }
  if bytes[0] is not 0xc2..=0xf4 { return Frame { shape: :broken, size: 1 } }

  // A lead byte stays together with the continuation bytes that it calls for.
  width = if bytes[0] < 0xe0 { 2 } else if bytes[0] < 0xf0 { 3 } else { 4 }
  var size = 1
  while size < min(width, bytes.size) and bytes[size] is 0x80..=0xbf { size += 1 }
  Frame { shape: :broken, size, is_open: size < width and size == bytes.size }
}

fn frame_escaped(bytes: [u8]) -> Frame {
  require bytes.size >= 2

  after = frame_character(bytes[1..])
  if after.shape is :character { return Frame { shape: :escaped, size: 1 + after.size } }
  Frame { shape: :character, size: 1, is_open: after.is_open }
}

fn frame_control_sequence(bytes: [u8], resume: Int) -> Frame {
  require 2 <= resume <= bytes.size

  // Three kinds of input break ECMA-48's grammar, which would end them in the wrong place: X10's
  // mouse reports, the Linux console's F1 to F5, and rxvt's shifted keys.
  match bytes[2..] {
    ['M', ..] => frame_legacy_mouse(bytes)
    ['[', 'A'..='E', ..] | ['0'..='9', '$', ..] => Frame { shape: :control_sequence, size: 4 }
    ['[', ..] => Frame { shape: :linux_prefix, size: 3, is_open: bytes.size == 3 }
    ['0'..='9', '0'..='9', '$', ..] => Frame { shape: :control_sequence, size: 5 }
    else => ending_at(bytes, bytes.skip(resume, sequence_body), :control_sequence)
  }
}

fn frame_legacy_mouse(bytes: [u8]) -> Frame {
  require bytes.size >= 3

  // Each byte is a number plus 32, or else 0 for a position that doesn't fit.
  for at in 3..6 {
    if at == bytes.size { return cut_short(at, is_open: true) }
    if bytes[at] is 0x01..=0x1f { return cut_short(at, is_open: false) }
  }

  Frame { shape: :legacy_mouse, size: 6 }
}

fn frame_control_string(bytes: [u8], resume: Int) -> Frame {
  require 2 <= resume <= bytes.size

  var at = resume
  while at < bytes.size and is_string_text(bytes[at]) { at += 1 }
  match bytes[at..] {
    [framing.bell, ..] => Frame { shape: :control_string, size: at + 1 }
    [framing.escape, '\\', ..] => Frame { shape: :control_string, size: at + 2 }
    [] | [framing.escape] => cut_short(at, is_open: true)
    else => cut_short(at, is_open: false)
  }
}

// ECMA-48 allows the controls from backspace to carriage return in a string.
fn is_string_text(byte: u8) -> Bool { byte >= 0x20 or byte is 0x08..=0x0d }

// Frames a sequence whose final byte is due at `at`. Any other byte there is left for the next
// item.
fn ending_at(bytes: [u8], at: Int, shape: Shape) -> Frame {
  require 2 <= at <= bytes.size

  if at == bytes.size { return cut_short(at, is_open: true) }
  if bytes[at] is 0x40..=0x7e {
    Frame { shape, size: at + 1 }
  } else {
    cut_short(at, is_open: false)
  }
}

// A sequence that got no further than its first two bytes is a key with Alt, such as Alt+[.
fn cut_short(size: Int, is_open: Bool) -> Frame {
  Frame { shape: if size == 2 { :escaped } else { :broken }, size, is_open }
}
