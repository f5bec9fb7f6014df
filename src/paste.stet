// Separates pastes from the rest of the input. It sees each byte before anything else does, and
// knows nothing of time or of the table, so neither can make it miss a marker.

import ./framing { escape }

pub const marker_size = 6
pub const start_marker: [u8; marker_size] = [escape, '[', '2', '0', '0', '~']
const end_marker: [u8; marker_size] = [escape, '[', '2', '0', '1', '~']

pub type Splitter {
  pub readonly is_pasting: Bool = false,
  // The input so far ends with this many bytes of the marker that's due next.
  pub readonly matched: Int = 0,
  // What has come since the start marker.
  text: List<u8> = [],
}
  claim 0 <= @matched < marker_size
  claim if @is_pasting { @matched <= @text.size } else { @text.is_empty() }

// The part that a byte plays.
pub type Role =
  | typed
  | starts_paste  // It's the last byte of the start marker. The others were `typed`.
  | pasted
  | ends_paste(List<u8>)

pub fn Splitter.new() -> Splitter { Splitter {} }

pub fn Splitter.add(edit self, byte: u8) -> Role {
  due = if @is_pasting { end_marker[@matched] } else { start_marker[@matched] }
  if byte == due and @matched == marker_size - 1 {
    if @is_pasting {
      text_size = @text.size - @matched
      var text = @reset()
      text.truncate(text_size)
      return :ends_paste(text)
    }

    (@is_pasting, @matched) = (true, 0)
    return :starts_paste
  }

  // ESC is in a marker only as its first byte, so a match can start again nowhere else.
  @matched = if byte == due { @matched + 1 } else if byte == escape { 1 } else { 0 }
  if not @is_pasting { return :typed }
  @text.push(byte)
  :pasted
}

// Starts afresh, and returns what there was of an open paste.
pub fn Splitter.reset(edit self) -> List<u8> {
  (@is_pasting, @matched) = (false, 0)
  replace(edit @text, [])
}

// Returns true if `bytes` has the start marker in it, or ends with a beginning of it.
pub fn overlaps_start_marker(bytes: [u8]) -> Bool {
  var splitter = Splitter.new()
  bytes.any(byte => splitter.add(byte) is :starts_paste) or splitter.matched > 0
}
