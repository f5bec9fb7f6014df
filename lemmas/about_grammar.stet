// Lemmas about where items end.

import /model/grammar { first_item, has_unfinished_item, is_begun, is_sequence, starts_anew }

// A sequence is one item, which is open until its last byte.
pub proof fn sequence_is_one_item(bytes: [u8]) {
  require is_sequence(bytes)
  claim starts_anew(bytes) and bytes.size >= 3
  claim first_item(bytes).size == bytes.size and not first_item(bytes).is_open
  claim first_item(bytes).shape is not :broken | :linux_prefix | :escaped
  claim is_begun(bytes[..bytes.size - 1])
}

// An item that isn't open is the same whatever comes after it.
pub proof fn closed_item_stays(bytes: [u8], more: [u8]) {
  require not bytes.is_empty(), not first_item(bytes).is_open
  claim first_item(bytes + more) == first_item(bytes)
}

// An item is the same without the bytes after it.
pub proof fn item_needs_no_more(bytes: [u8], size: Int) {
  require not bytes.is_empty(), first_item(bytes).size <= size <= bytes.size
  claim first_item(bytes[..size]).size == first_item(bytes).size
  claim first_item(bytes[..size]).shape == first_item(bytes).shape
}

// No item reaches into a new sequence.
pub proof fn item_ends_before(bytes: [u8], next: [u8]) {
  require not bytes.is_empty(), starts_anew(next)
  claim first_item(bytes + next).size == first_item(bytes).size
  claim first_item(bytes + next).shape == first_item(bytes).shape
  claim next.size == 1 or not first_item(bytes + next).is_open
}

// Past its first two bytes, a sequence that has begun is unfinished, whatever is before it.
pub proof fn begun_is_unfinished(bytes: [u8], next: [u8]) {
  require is_begun(next), next.size > 2, next.last() != 0x1b
  decreases bytes.size
  claim has_unfinished_item(bytes + next)

  if not bytes.is_empty() {
    item_ends_before(bytes, next)
    size = first_item(bytes).size
    begun_is_unfinished(bytes[size..], next)
  }
}
