// Says whether a sequence is the cursor's position. Some positions have the same bytes as F3, and
// any may be a row of the caller's table.

import ./screen { Coordinate }
import ./sequence { Sequence }

// Rows and columns count from 1, as the terminal's do.
pub data Position { row: Coordinate, column: Coordinate }

// Each way to write a position, and when it's taken for one. The first two columns put it before
// the caller's table: while an answer to ESC [ 6 n is due, and in enhanced mode, where F3 is
// ESC [ 13 ~. The last is for any other time that no row takes it.
pub table Form | if_due: Bool | if_enhanced: Bool | by_default: Bool {
  short        | true         | false             | false  // ESC [ R and ESC [ row R
  like_f3      | true         | true              | false  // ESC [ 1 ; column R, up to column 16
  first_row    | true         | true              | true   // The same, past F3's modifiers
  later_row    | true         | false             | true   // ESC [ row ; column R
  private      | false        | false             | true   // The answer to ESC [ ? 6 n
}

pub data Report { form: Form, position: Position }

// Returns the position that the CSI sequence `bytes` is, whatever the table says.
pub inline fn before_table(bytes: [u8], is_due: Bool, is_enhanced: Bool) -> Position? {
  if not is_due and not is_enhanced { return none }
  Report { form, position } = try parse(bytes)
  if is_due and form.if_due or is_enhanced and form.if_enhanced { position } else { none }
}

// Returns the position that a CSI sequence is, if the table doesn't have it.
pub inline fn by_default(parts: Sequence) -> Position? {
  Report { form, position } = try from_parts(parts)
  if form.by_default { position } else { none }
}

// `bytes` is a whole CSI sequence.
pub fn parse(bytes: [u8]) -> Report? {
  if bytes.last() != 'R' { return none }  // This saves taking other sequences apart.
  from_parts(try sequence.parse(bytes))
}

inline fn from_parts(parts: Sequence) -> Report? {
  if parts.ending is not ['R'] { return none }
  match (parts.marker, parts.numbers[..]) {
    ([], []) => report(:short, 1, 1)
    ([], [row]) => report(:short, row, 1)
    ([], [0 | 1, column]) => report(if column <= 16 { :like_f3 } else { :first_row }, 1, column)
    ([], [row, column]) => report(:later_row, row, column)
    (['?'], [row, column] | [row, column, _]) => report(:private, row, column)
    else => none
  }
}

// ECMA-48 makes a row or a column that's left out 1, and the VT100 does the same for 0.
fn report(form: Form, row: Int, column: Int) -> Report {
  Report { form, position: Position { row: max(row, 1), column: max(column, 1) } }
}
