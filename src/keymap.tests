fn function(number: u8) -> Key { Key { code: :function(number) } }

// The first row is F0, the second is F1, and so on.
fn keymap_of(rows: [Str]) -> Keymap {
  var bindings = List<Binding>()
  for index, row in rows {
    bindings.push(Binding { bytes: row.bytes, key: function(u8(index)) })
  }

  Keymap.new(bindings)
}

test "the longest binding wins, and the first of two that are the same" {
  keymap = keymap_of(["ab", "abcd", "ab"])
  expect keymap.look_up("x") == Lookup {}
  expect keymap.look_up("a") == Lookup { is_open: true }
  expect keymap.look_up("abc") == Lookup { longest: (function(0), 2), is_open: true }
  expect keymap.look_up("abcx") == Lookup { longest: (function(0), 2) }
  expect keymap.look_up("abcd") == Lookup { longest: (function(1), 4) }
}

test "a row that can't be used is named" {
  expect keymap_of(["a", ""]) fails BadBinding { index: 1, flaw: :empty }
  row = each("\u{1b}", "a\u{1b}", "\u{1b}[", "\u{1b}[200", "\u{1b}[200~", "a\u{1b}[200~b")
  expect keymap_of([row]) fails BadBinding { index: 0, flaw: :overlaps_paste_marker }
  expect keymap_of(["\u{1b}[20~", "\u{1b}[2~"]) succeeds
}

test "a row may not end inside a second sequence" {
  row = each("\u{1b}\u{1b}[1", "a\u{1b}O", "\u{1b}[A\u{1b}]0;")
  expect keymap_of([row]) fails BadBinding { index: 0, flaw: :ends_inside_sequence }
  expect keymap_of(["\u{1b}\u{1b}[A", "\u{1b}P", "\u{1b}[1", "\u{1b}_k\u{1b}\\"]) succeeds
}

type Word = List<Bool> where 1 <= it.size <= 4
type Words = List<Word> where it.size <= 12

fn spell(letters: [Bool]) -> Text {
  letters.map(is_a => if is_a { "a" } else { "b" }).join("")
}

test "the trie agrees with a search of the rows" (letters: Words, typed: Word) {
  rows = letters.map(row => spell(row))
  input = spell(typed)

  var expected = Lookup { is_open: rows.any(row => row.starts_with(input) and row != input) }
  for size in 1..=input.size {
    if rows.find_where(row => row == input[..size]) is some(index) {
      expected.longest = (function(u8(index)), size)
    }
  }

  expect keymap_of(rows.map(row => row[..])).look_up(input) == expected
}
