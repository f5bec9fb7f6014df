// Separates pastes from the rest of the input. It sees each byte before anything else does, and
// knows nothing of time or of the table, so neither can make it miss a marker.

import /model/pasting {
  certain_text, ended_paste, ends_in_marker, has_start_marker, marker_begun, open_paste,
}
import ./framing { escape }

pub const marker_size = 6
pub const start_marker: [u8; marker_size] = [escape, '[', '2', '0', '0', '~']
const end_marker: [u8; marker_size] = [escape, '[', '2', '0', '1', '~']

pub type Splitter {
  // Every byte that was added.
  pub readonly input: ProofOnly<List<u8>> = proof_only([]),
  pub readonly is_pasting: Bool = false,
  // The input so far ends with this many bytes of the marker that's due next.
  pub readonly matched: Int = 0,
  // The start of the open paste, which `take_text` has given out.
  pub readonly reported: ProofOnly<List<u8>> = proof_only([]),
  // The rest of what has come since the start marker.
  text: List<u8> = [],
}
  claim 0 <= @matched < marker_size
  claim if @is_pasting { @matched <= @text.size } else { @text.is_empty() and @reported.is_empty() }
  claim if open_paste(@input) is some(text) {
    @is_pasting and @reported + @text == text
  } else {
    not @is_pasting
  }
  claim every size in 1..6 {
    (@matched == size)
      == if @is_pasting {
        ends_in_marker(@reported + @text, '1', size)
      } else {
        ends_in_marker(@input, '0', size)
      }
  }

// The part that a byte plays.
pub type Role =
  | typed
  | starts_paste  // It's the last byte of the start marker. The others were `typed`.
  | pasted
  | ends_paste(List<u8>)  // This has the text that `take_text` hasn't given out.

pub fn Splitter.new() -> Splitter { Splitter {} }

pub fn Splitter.add(edit self, byte: u8) -> Role {
  claim @input == old @input + [byte]
  claim (result is :pasted | :ends_paste(_)) == old @is_pasting
  claim (result is :starts_paste | :pasted) == @is_pasting
  claim if result is :ends_paste(text) {
    ended_paste(old @input, byte) == old @reported + text and @reported.is_empty()
  } else {
    ended_paste(old @input, byte) is none and @reported == old @reported
  }

  @input = proof_only(@input + [byte])
  due = if @is_pasting { end_marker[@matched] } else { start_marker[@matched] }
  if byte == due and @matched == marker_size - 1 {
    if @is_pasting {
      var text = replace(edit @text, [])
      text.truncate(text.size - @matched)
      (@is_pasting, @matched) = (false, 0)
      @reported = proof_only([])
      return :ends_paste(text)
    }

    (@is_pasting, @matched) = (true, 0)
    return :starts_paste
  }

  // ESC is in a marker only as its first byte, so a match can start again nowhere else.
  @matched = if byte == due { @matched + 1 } else if byte == escape { 1 } else { 0 }
  if not @is_pasting { return :typed }
  @text.push(byte)
  :pasted
}

// Gives out what there is of an open paste, which stays open. Last bytes that may begin the end
// marker are kept.
pub fn Splitter.take_text(edit self) -> List<u8> {
  claim @input == old @input and @reported == old @reported + result
  claim @reported == certain_text(open_paste(@input) else [])

  if not @is_pasting { return [] }
  kept = @text.split_off(@text.size - @matched)
  text = replace(edit @text, kept)
  @reported = proof_only(@reported + text)
  text
}

// Returns true if `bytes` has the start marker in it, or ends with a beginning of it.
pub fn overlaps_start_marker(bytes: [u8]) -> Bool {
  claim if bytes == [escape] { result }
  claim if not bytes.has(escape) { not result }
  claim result == (has_start_marker(bytes) or marker_begun(bytes) > 0)

  var splitter = Splitter.new()
  for at, byte in bytes {
    invariant splitter.input == bytes[..at] and not splitter.is_pasting
    invariant not has_start_marker(bytes[..at])

    if splitter.add(byte) is :starts_paste { return true }
  }

  splitter.matched > 0
}
