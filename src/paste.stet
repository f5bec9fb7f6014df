// Separates pastes from the rest of the input. It sees each byte before anything else does, and
// knows nothing of time or of the table, so neither can make it miss a marker.

import /model/grammar { is_sequence }
import /model/pasting {
  certain_text, ended_paste, ended_pastes, ends_in_marker, has_end_marker, has_start_marker,
  is_start_marker, marker_begun, open_paste, stays_in_paste,
}
import ./framing { escape }

pub const marker_size = 6
pub const start_marker: [u8; marker_size] = [escape, '[', '2', '0', '0', '~']
const end_marker: [u8; marker_size] = [escape, '[', '2', '0', '1', '~']

// No other sequence starts a paste, or leaves a marker begun.
pub proof fn sequence_opens_no_paste(input: [u8], bytes: [u8]) {
  require open_paste(input) is none, is_sequence(bytes), not is_start_marker(bytes)
  claim every size in 0..=bytes.size { open_paste(input + bytes[..size]) is none }
  claim marker_begun(input + bytes) == 0

  stays_outside(input, bytes)
}

// Nor does part of any sequence start one, or add to a marker that had begun before it.
pub proof fn part_opens_no_paste(input: [u8], bytes: [u8], cut: Int) {
  require open_paste(input) is none, is_sequence(bytes), 1 <= cut < bytes.size
  claim every size in 0..=cut { open_paste(input + bytes[..cut][..size]) is none }
  claim marker_begun(input + bytes[..cut]) <= cut

  stays_outside(input, bytes[..cut])
}

// Nor do any other bytes that begin with an ESC, unless they have the marker in them.
pub proof fn key_opens_no_paste(input: [u8], bytes: [u8]) {
  require open_paste(input) is none, bytes.first() == 0x1b, not has_start_marker(bytes)
  claim every size in 0..=bytes.size { open_paste(input + bytes[..size]) is none }

  stays_outside(input, bytes)
}

pub proof fn markers_start_afresh(input: [u8], bytes: [u8]) {
  require open_paste(input) is none, marker_begun(input) == 0
  decreases bytes.size
  claim open_paste(input + bytes) == open_paste(bytes)
  claim marker_begun(input + bytes) == marker_begun(bytes)

  if not bytes.is_empty() { markers_start_afresh(input, bytes[..bytes.size - 1]) }
}

pub proof fn marker_opens_paste(input: [u8], marker: [u8]) {
  require open_paste(input) is none, is_start_marker(marker)
  claim every size in 0..=5 { open_paste(input + marker[..5][..size]) is none }
  claim open_paste(input + marker) is some([])

  stays_outside(input, marker[..5])
}

proof fn paste_takes_text(input: [u8], text: [u8]) {
  require open_paste(input) is some([]), not has_end_marker(text)
  decreases text.size
  claim stays_in_paste(input, text) and open_paste(input + text) == text

  if not text.is_empty() { paste_takes_text(input, text[..text.size - 1]) }
}

// A paste ends at the first end marker, even if its text ends with a beginning of one.
pub proof fn marker_ends_paste(input: [u8], text: [u8]) {
  require open_paste(input) is some([]), not has_end_marker(text)

  spec most = text + [0x1b, '[', '2', '0', '1']
  claim stays_in_paste(input, most) and ended_paste(input + most, '~') == text

  paste_takes_text(input, most)
}

pub proof fn pastes_in_two(input: [u8], first: [u8], second: [u8]) {
  decreases second.size
  claim ended_pastes(input, first + second)
    == ended_pastes(input, first) + ended_pastes(input + first, second)

  if not second.is_empty() { pastes_in_two(input, first, second[..second.size - 1]) }
}

pub proof fn stays_in_two(input: [u8], first: [u8], second: [u8]) {
  claim if stays_in_paste(input, first + second) {
    stays_in_paste(input, first) and stays_in_paste(input + first, second)
  }
}

proof fn stays_outside(input: [u8], bytes: [u8]) {
  require open_paste(input) is none
  require every size in 1..=bytes.size { not ends_in_marker(input + bytes[..size], '0', 6) }
  decreases bytes.size
  claim every size in 0..=bytes.size { open_paste(input + bytes[..size]) is none }

  if not bytes.is_empty() { stays_outside(input, bytes[..bytes.size - 1]) }
}

pub type Splitter {
  // Every byte that was added.
  pub readonly input: ProofOnly<List<u8>> = proof_only([]),
  pub readonly is_pasting: Bool = false,
  // The input so far ends with this many bytes of the marker that's due next.
  pub readonly matched: Int = 0,
  // The start of the open paste, which `take_text` has given out.
  pub readonly reported: ProofOnly<List<u8>> = proof_only([]),
  // The rest of what has come since the start marker.
  text: List<u8> = [],
}
  claim 0 <= @matched < marker_size
  claim if @is_pasting { @matched <= @text.size } else { @text.is_empty() and @reported.is_empty() }
  claim if open_paste(@input) is some(text) {
    @is_pasting and @reported + @text == text
  } else {
    not @is_pasting
  }
  claim every size in 1..6 {
    (@matched == size)
      == if @is_pasting {
        ends_in_marker(@reported + @text, '1', size)
      } else {
        ends_in_marker(@input, '0', size)
      }
  }

// The part that a byte plays.
pub type Role =
  | typed
  | starts_paste  // It's the last byte of the start marker. The others were `typed`.
  | pasted
  | ends_paste(List<u8>)  // This has the text that `take_text` hasn't given out.

pub fn Splitter.new() -> Splitter { Splitter {} }

pub fn Splitter.add(edit self, byte: u8) -> Role {
  claim @input == old @input + [byte]
  claim (result is :pasted | :ends_paste(_)) == old @is_pasting
  claim (result is :starts_paste | :pasted) == @is_pasting
  claim if result is :ends_paste(text) {
    ended_paste(old @input, byte) == old @reported + text and @reported.is_empty()
  } else {
    ended_paste(old @input, byte) is none and @reported == old @reported
  }

  @input = proof_only(@input + [byte])
  due = if @is_pasting { end_marker[@matched] } else { start_marker[@matched] }
  if byte == due and @matched == marker_size - 1 {
    if @is_pasting {
      var text = replace(edit @text, [])
      text.truncate(text.size - @matched)
      (@is_pasting, @matched) = (false, 0)
      @reported = proof_only([])
      return :ends_paste(text)
    }

    (@is_pasting, @matched) = (true, 0)
    return :starts_paste
  }

  // ESC is in a marker only as its first byte, so a match can start again nowhere else.
  @matched = if byte == due { @matched + 1 } else if byte == escape { 1 } else { 0 }
  if not @is_pasting { return :typed }
  @text.push(byte)
  :pasted
}

// Gives out what there is of an open paste, which stays open. Last bytes that may begin the end
// marker are kept.
pub fn Splitter.take_text(edit self) -> List<u8> {
  claim @input == old @input and @reported == old @reported + result
  claim @reported == certain_text(open_paste(@input) else [])

  if not @is_pasting { return [] }
  kept = @text.split_off(@text.size - @matched)
  text = replace(edit @text, kept)
  @reported = proof_only(@reported + text)
  text
}

// Returns true if `bytes` has the start marker in it, or ends with a beginning of it.
pub fn overlaps_start_marker(bytes: [u8]) -> Bool {
  claim if bytes == [escape] { result }
  claim if not bytes.has(escape) { not result }
  claim result == (has_start_marker(bytes) or marker_begun(bytes) > 0)

  var splitter = Splitter.new()
  for at, byte in bytes {
    invariant splitter.input == bytes[..at] and not splitter.is_pasting
    invariant not has_start_marker(bytes[..at])

    if splitter.add(byte) is :starts_paste { return true }
  }

  splitter.matched > 0
}
