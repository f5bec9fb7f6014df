// The terminal's answers, and when a sequence is the cursor's position.

import /src/cursor { Position }
import /src/helpers { bind, ctrl, cursor_at, esc, key, paste_end, paste_start, pasted, unknown }
import /src/replies { Mode, ModeState }
import ./helpers/decoders { drain, events_of, new_decoder }
import ./helpers/editor { play }
import ./helpers/noise { numbered }
import ./helpers/terminal { spell }

test "a reply carries what the terminal said" {
  (code, state) = each(
    (0, ModeState.not_recognized),
    (1, ModeState.set),
    (2, ModeState.reset),
    (3, ModeState.permanently_set),
    (4, ModeState.permanently_reset),
  )
  expect events_of("{esc}[?2026;{code}$y")
    == [:reply(:mode(Mode { number: 2026, is_private: true, state }))]
  expect events_of("{esc}[3n{esc}[?15u") == [:reply(:device_status(3)), :reply(:keyboard_flags(15))]
}

test "a position in the first row is F3, unless an answer is due" {
  var decoder = new_decoder()
  decoder.push("{esc}[1;5R{esc}[2;5R", 0)
  expect drain(edit decoder, 0) == [ctrl(:function(3)), cursor_at(2, 5)]

  decoder.expect_cursor_position()
  decoder.expect_cursor_position()
  decoder.push("{esc}OR{esc}[?1;5R{esc}[9;9R{esc}[1;5R{esc}[1;5R", 0)
  expect drain(edit decoder, 0)
    == [key(:function(3)), cursor_at(1, 5), cursor_at(9, 9), cursor_at(1, 5), ctrl(:function(3))]
}

test "a column that no modifiers would give is a position, even with no answer due" {
  column = each(17, 80, 132)
  var decoder = new_decoder()
  decoder.push("{esc}[1;{column}R", 0)
  expect drain(edit decoder, 0) == [cursor_at(1, column)]
}

test "a cursor answer that's due needs no semicolon" {
  var decoder = new_decoder()
  decoder.expect_cursor_position()
  decoder.expect_cursor_position()
  decoder.push("{esc}[R{esc}[5R{esc}[1;5R{esc}[R{esc}[5R", 0)
  expect drain(edit decoder, 0) == [
    cursor_at(1, 1),
    cursor_at(5, 1),
    ctrl(:function(3)),
    key(:function(3)),
    unknown("{esc}[5R"),
  ]
}

test "with no answer due, a sequence with no semicolon is no position, in either mode" {
  var decoder = new_decoder(is_enhanced: each(false, true))
  decoder.push("{esc}[R{esc}[1R{esc}[5R", 0)
  expect drain(edit decoder, 0) == [key(:function(3)), key(:function(3)), unknown("{esc}[5R")]
}

test "another reply doesn't use up a cursor answer that's due" {
  var decoder = new_decoder()
  decoder.expect_cursor_position()
  decoder.push("{esc}[0n{esc}[1;5R", 0)
  expect drain(edit decoder, 0) == [:reply(:device_status(0)), cursor_at(1, 5)]
}

test "a cursor answer that's due comes before the table, until the input is finished" {
  f15 = bind("{esc}[1;2R", :function(15))
  var decoder = new_decoder([f15])
  decoder.expect_cursor_position()
  decoder.expect_cursor_position()
  decoder.push(f15.bytes, 0)
  decoder.finish()
  decoder.push(f15.bytes, 0)
  expect drain(edit decoder, 0) == [cursor_at(1, 2), key(:function(15))]
}

test "a cursor answer is whole, even if it's split after a row of the table" {
  row = bind("{esc}[1", :home)
  var decoder = new_decoder([row])
  decoder.expect_cursor_position()
  decoder.push(row.bytes, 0)
  decoder.push(";5R", 1)
  expect drain(edit decoder, 1) == [cursor_at(1, 5)]
}

test "finishing in a paste forgets the cursor answers that are due" {
  var decoder = new_decoder()
  decoder.expect_cursor_position()
  decoder.push("{paste_start}ab", 0)
  decoder.finish()
  decoder.push("c{paste_end}{esc}[1;5R", 0)
  expect drain(edit decoder, 9999) == [pasted("ab"), pasted("c"), ctrl(:function(3))]
}

test "however a cursor answer is spelled, it's that position and uses up one answer" (
  sent_row: u16?,
  sent_column: u16?,
  is_enhanced: Bool,
  is_row: Bool,
) {
  (row_text, row) = spell(sent_row.map(number => Int(number)))
  (column_text, column) = spell(sent_column.map(number => Int(number)))

  // ECMA-48 lets a last number that's left out take its semicolon with it.
  semicolon = if sent_column is none { each(";", "") } else { ";" }
  answer = concat(["{esc}[{row_text}{semicolon}{column_text}R"])
  var decoder = new_decoder(numbered(if is_row { [answer] } else { [] }))
  ctrl_f3 = play("{esc}[1;5R", [], decoder)
  decoder.set_enhanced(is_enhanced)
  decoder.expect_cursor_position()
  decoder.push(answer, 0)
  expect drain(edit decoder, 0) == [:reply(:cursor_position(Position { row, column }))]
  decoder.set_enhanced(false)
  expect play("{esc}[1;5R", [], decoder) == ctrl_f3
}
