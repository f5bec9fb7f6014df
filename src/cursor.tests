import ./helpers { esc }

fn csi(rest: Str) -> Position? { by_default(try sequence.parse("{esc}[{rest}")) }

test "a position may be private, and then may name a page" {
  expect csi(each("24;80R", "?24;80R", "?24;80;1R")) == Position { row: 24, column: 80 }
}

test "a cursor's row or column that's 0 or left out is the first" {
  expect csi(each("5;R", "5;0R", "?5;;1R")) == Position { row: 5, column: 1 }
  expect csi(each(";40R", "0;40R", "?;40R")) == Position { row: 1, column: 40 }
}

test "a sequence that only resembles a position isn't one" {
  expect csi(each("24R", ">24;80R", "24;80;1R", "?24R", "24;80 R", "24;80H")) is none
}

test "whether a sequence is a position depends on its form, the mode and the answers due" {
  (rest, if_due, if_enhanced, otherwise) = each(
    ("R", true, false, false),
    ("5R", true, false, false),
    ("1;16R", true, true, false),
    (";R", true, true, false),
    ("1;17R", true, true, true),
    ("2;5R", true, false, true),
    ("?1;5R", false, false, true),
  )

  bytes = concat([esc, "[", rest])
  expect before_table(bytes, is_due: false, is_enhanced: false) is none
  expect (before_table(bytes, is_due: true, is_enhanced: each(false, true)) is not none) == if_due
  expect (before_table(bytes, is_due: false, is_enhanced: true) is not none) == if_enhanced
  expect (csi(rest) is not none) == otherwise
}
