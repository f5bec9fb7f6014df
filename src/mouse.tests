fn sgr(rest: Str) -> Mouse? { from_control_sequence("\u{1b}[{rest}") }

fn legacy(code: u8, column: u8, row: u8) -> Mouse? {
  from_legacy([0x1b, '[', 'M', code, column, row])
}

fn at_corner(action: Action, button: Button, modifiers: Modifiers = Modifiers {}) -> Mouse {
  Mouse { action, button, row: 1, column: 1, modifiers }
}

test "a report gives the column first" {
  expect sgr("<0;300;20M") == Mouse { ..at_corner(:press, :left), row: 20, column: 300 }
  expect legacy(32, 255, 52) == Mouse { ..at_corner(:press, :left), row: 20, column: 223 }
}

test "a report gives each action" {
  expect sgr("<2;1;1m") == at_corner(:release, :right)
  expect sgr("<33;1;1M") == at_corner(:drag, :middle)
  expect sgr("<35;1;1M") == at_corner(:move, :no_button)
  expect sgr("<65;1;1M") == at_corner(:scroll, :wheel_down)
  expect legacy(35, 33, 33) == at_corner(:release, :no_button)
}

test "a report gives each button" {
  buttons = [0, 1, 2, 64, 65, 66, 67, 128, 129, 130, 131].filter_map(n => sgr("<{n};1;1M")?.button)
  expect buttons[..3] == [:left, :middle, :right]
  expect buttons[3..7] == [:wheel_up, :wheel_down, :wheel_left, :wheel_right]
  expect buttons[7..] == [:back, :forward, :button_10, :button_11]
}

test "a report gives each modifier" {
  expect sgr("<4;1;1M") == at_corner(:press, :left, Modifiers { shift: true })
  expect sgr("<8;1;1M") == at_corner(:press, :left, Modifiers { alt: true })
  expect sgr("<80;1;1M") == at_corner(:scroll, :wheel_up, Modifiers { ctrl: true })
}

test "a report that can't be read isn't guessed at" {
  expect sgr(each("0;1;1M", "<0;1M", "<0;1;1;1M", "<0;-1;1M", "<192;1;1M", "<256;1;1M", "<0;1;1A"))
    is none
  expect legacy(32, 0, 33) is none and legacy(32, 33, 0) is none and legacy(0, 33, 33) is none
}

test "a position that's 0 or left out isn't guessed at, unless the report ends in m" {
  expect sgr(each("<0;0;0M", "<0;0;1M", "<0;1;0M", "<0;;M")) is none
  expect sgr(each("<0;0;0m", "<0;;m", "<0;-1;-1m")) == at_corner(:release, :left)
  expect sgr("<3;0;0M") is none and legacy(35, 32, 32) is none
  expect legacy(32, 32, each(32, 33)) is none and legacy(32, 33, 32) is none
}
