// The caller's table of the sequences that its terminal sends.

import ./framing { Frame, escape }
import ./keys { Key }
import ./paste

// A row of the table: the bytes that the terminal sends for a key.
pub data Binding { bytes: [u8], key: Key }

pub type Flaw =
  | empty
  // It has the marker that starts a paste, or ends with a beginning of it, such as ESC or ESC [.
  // It would never match, or else would swallow a lone Escape or the start of another sequence.
  | overlaps_paste_marker
  // It ends partway through a sequence that starts after its first byte, as ESC ESC [ 1 does. It
  // would swallow the start of that sequence, and leave the rest to be read as keys.
  | ends_inside_sequence

// A row that can't be used, counting from 0.
pub data BadBinding { index: Size, flaw: Flaw }

// The bindings are kept as a trie, in which a node is found by its parent's id and a byte.
pub type Keymap { nodes: Map<(Int, u8), Node> }
  claim every _, node in @nodes { node.id != root_id }
  claim @nodes.get((root_id, escape))?.key is none

type Node { id: Int, key: Key? = none, has_children: Bool = false }

const root_id = 0

// What the table says about the start of some input.
pub data Lookup {
  // The key and the size of the longest binding that the input starts with.
  longest: (Key, Int)? = none,
  // True if more input could match a longer one.
  is_open: Bool = false,
}

// Returns the longest binding, unless it stops short of the end of the input's first frame. The
// rest of that sequence would then be read as keys.
pub fn Lookup.covering(self, frame: Frame) -> (Key, Int)? {
  (key, size) = try @longest
  if size >= frame.size { (key, size) } else { none }
}

// If two bindings have the same bytes, as they often do in terminfo, the first is used.
pub fn Keymap.new(bindings: [Binding]) -> Keymap fails BadBinding {
  var keymap = Keymap { nodes: Map() }
  for index, binding in bindings {
    if find_flaw(binding.bytes) is some(flaw) { fail BadBinding { index, flaw } }
    keymap.add(binding)
  }

  keymap
}

fn find_flaw(bytes: [u8]) -> Flaw? {
  if bytes.is_empty() { return :empty }
  if paste.overlaps_start_marker(bytes) { return :overlaps_paste_marker }
  for at in 1..bytes.size {
    if bytes[at] == escape and framing.frame(bytes[at..]).is_open { return :ends_inside_sequence }
  }

  none
}

fn Keymap.add(edit self, binding: Binding) {
  proved require binding.bytes != [escape]

  var parent = root_id
  for at, byte in binding.bytes {
    invariant (parent == root_id) == (at == 0)
    invariant every _, node in @nodes { node.id != root_id }
    invariant @nodes.get((root_id, escape))?.key is none

    id = @nodes.size + 1
    edit node = @nodes.get_or_insert((parent, byte), Node { id })
    if at + 1 < binding.bytes.size {
      node.has_children = true
    } else if node.key is none {
      node.key = binding.key
    }

    parent = node.id
  }
}

pub fn Keymap.look_up(self, bytes: [u8]) -> Lookup {
  claim if result.longest is some((_, size)) { 1 <= size <= bytes.size }
  claim if bytes == [escape] { result.longest is none }  // No table can take the Escape key.

  var lookup = Lookup {}, parent = root_id
  for at, byte in bytes {
    node = @nodes.get((parent, byte)) else break
    if node.key is some(key) { lookup.longest = (key, at + 1) }
    lookup.is_open = node.has_children and at + 1 == bytes.size
    parent = node.id
  }

  lookup
}
