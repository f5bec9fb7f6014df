// The caller's table of the sequences that its terminal sends.

import /model/rows {
  Row, is_refused, is_usable, key_of, longest_row, rows_of, starts_longer_row, starts_row,
}
import ./framing { Frame, escape }
import ./keys { Key }
import ./paste

// A row of the table: the bytes that the terminal sends for a key.
pub data Binding { bytes: [u8], key: Key }

pub type Flaw =
  | empty
  // It has the marker that starts a paste, or ends with a beginning of it, such as ESC or ESC [.
  // It would never match, or else would swallow a lone Escape or the start of another sequence.
  | overlaps_paste_marker
  // It ends partway through a sequence that starts after its first byte, as ESC ESC [ 1 does. It
  // would swallow the start of that sequence, and leave the rest to be read as keys.
  | ends_inside_sequence

// A row that can't be used, counting from 0.
pub data BadBinding { index: Size, flaw: Flaw }

// The bindings are kept as a trie, in which a node is found by its parent's id and a byte.
pub type Keymap {
  nodes: Map<(Int, u8), Node> = Map(),
  // The bindings that were added, in order.
  pub readonly rows: ProofOnly<List<Row>> = proof_only([]),
  // For each id, the bytes that lead to that node.
  paths: ProofOnly<List<List<u8>>> = proof_only([[]]),
}
  claim every row in @rows { is_usable(row.bytes) }
  claim is_tree(@nodes, @paths)
  claim has_paths_of(@nodes, @paths, @rows)
  claim every _, node in @nodes { node.describes(@rows, @paths[node.id]) }

type Node { id: Int, key: Key? = none, has_children: Bool = false }

const root_id = 0

// Each node has a path of its own, which is its parent's and one more byte.
spec fn is_tree(nodes: Map<(Int, u8), Node>, paths: [[u8]]) -> Bool {
  paths.size == nodes.size + 1
    and paths[root_id].is_empty()
    and every a in 0..paths.size {
      every b in 0..paths.size { a == b or paths[a] != paths[b] }
    }
    and every (parent, byte), node in nodes {
      0 <= parent < node.id < paths.size and paths[node.id] == paths[parent] + [byte]
    }
}

// There's a node for each beginning of a row, and for nothing else.
spec fn has_paths_of(nodes: Map<(Int, u8), Node>, paths: [[u8]], rows: [Row]) -> Bool {
  every id in 1..paths.size { starts_row(rows, paths[id]) } and every id in 0..paths.size {
    every row in rows {
      if paths[id].size < row.bytes.size and paths[id].is_prefix_of(row.bytes) {
        nodes.has((id, row.bytes[paths[id].size]))
      }
    }
  }
}

spec fn Node.describes(self, rows: [Row], path: [u8]) -> Bool {
  @key == key_of(rows, path) and @has_children == starts_longer_row(rows, path)
}

// What the table says about the start of some input.
pub data Lookup {
  // The key and the size of the longest binding that the input starts with.
  longest: (Key, Int)? = none,
  // True if more input could match a longer one.
  is_open: Bool = false,
}

// True if a binding matches all of the input's first frame, and perhaps more.
pub fn Lookup.covers(self, frame: Frame) -> Bool {
  @longest is some((_, size)) and size >= frame.size
}

// If two bindings have the same bytes, as they often do in terminfo, the first is used.
pub fn Keymap.new(bindings: [Binding]) -> Keymap fails BadBinding {
  claim fails == any binding in bindings { is_refused(binding.bytes) }
  claim if succeeds { result.rows == rows_of(bindings) }

  var keymap = Keymap {}
  for index, binding in bindings {
    if find_flaw(binding.bytes) is some(flaw) { fail BadBinding { index, flaw } }
    keymap.add(binding)
  }

  keymap
}

fn find_flaw(bytes: [u8]) -> Flaw? {
  claim (result is not none) == is_refused(bytes)

  if bytes.is_empty() { return :empty }
  if paste.overlaps_start_marker(bytes) { return :overlaps_paste_marker }
  for at in 1..bytes.size {
    if bytes[at] == escape and framing.frame(bytes[at..]).is_open { return :ends_inside_sequence }
  }

  none
}

fn Keymap.add(edit self, binding: Binding) {
  proved require is_usable(binding.bytes)
  spec row = Row { bytes: binding.bytes, key: binding.key }
  claim @rows == old @rows + [row]

  var parent = root_id
  for at, byte in binding.bytes {
    invariant is_tree(@nodes, @paths)
    invariant 0 <= parent < @paths.size and @paths[parent] == row.bytes[..at]
    invariant has_paths_of(@nodes, @paths, @rows + [Row { ..row, bytes: row.bytes[..at] }])
    invariant every _, node in @nodes {
      path = @paths[node.id]
      node.describes(if path.is_prefix_of(row.bytes[..at]) { @rows + [row] } else { @rows }, path)
    }

    @paths =
      proof_only(if @nodes.has((parent, byte)) { @paths } else { @paths + [row.bytes[..at + 1]] })
    id = @nodes.size + 1
    edit node = @nodes.get_or_insert((parent, byte), Node { id })
    if at + 1 < binding.bytes.size {
      node.has_children = true
    } else if node.key is none {
      node.key = binding.key
    }

    parent = node.id
  }

  @rows = proof_only(@rows + [row])
}

// This runs twice for each key, and a call would slow typing down.
pub inline fn Keymap.look_up(self, bytes: [u8]) -> Lookup {
  claim if result.longest is some((key, size)) {
    1 <= size <= bytes.size
      and size == longest_row(@rows, bytes)
      and key_of(@rows, bytes[..size]) == key
  } else {
    longest_row(@rows, bytes) == 0
  }

  claim result.is_open == (not bytes.is_empty() and starts_longer_row(@rows, bytes))
  claim if bytes == [escape] { result.longest is none }  // No table can take the Escape key.

  var lookup = Lookup {}, parent = root_id
  for at, byte in bytes {
    invariant 0 <= parent < @paths.size and @paths[parent] == bytes[..at]
    invariant if lookup.longest is some((key, size)) {
      1 <= size <= at
        and size == longest_row(@rows, bytes[..at])
        and key_of(@rows, bytes[..size]) == key
    } else {
      longest_row(@rows, bytes[..at]) == 0
    }

    invariant lookup.is_open == (0 < at == bytes.size and starts_longer_row(@rows, bytes))

    node = @nodes.get((parent, byte)) else break
    if node.key is some(key) { lookup.longest = (key, at + 1) }
    lookup.is_open = node.has_children and at + 1 == bytes.size
    parent = node.id
  }

  lookup
}
