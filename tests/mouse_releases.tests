// Releases of a mouse button, which may come from past the window's edge.

import /src/events { Event }
import /src/helpers { esc, unknown }
import /src/keys { Modifiers }
import /src/mouse { Button, Mouse }
import ./helpers/decoders { events_of }

fn mouse_release(
  button: Button,
  row: Int,
  column: Int,
  modifiers: Modifiers = Modifiers {},
) -> Event {
  :mouse(Mouse { action: :release, button, row, column, modifiers })
}

test "a mouse release past the window's edge is at the first row or column" {
  past = each("0", "-3", "", "-0", "-99999999999999999999")
  expect events_of("{esc}[<0;{past};5m") == [mouse_release(:left, 5, 1)]
  expect events_of("{esc}[<2;7;{past}m") == [mouse_release(:right, 1, 7)]
  expect events_of("{esc}[<2;7;-1m") == [mouse_release(:right, 1, 7)]
}

test "a mouse release with a modifier is a release" {
  expect events_of("{esc}[<4;10;5m") == [mouse_release(:left, 5, 10, Modifiers { shift: true })]
}

test "no report but a mouse release is moved inside the window, or guessed at" {
  report = concat([
    esc,
    "[",
    each(
      "<0;0;5M",
      "<0;-3;5M",
      "<0;;5M",
      "<0;3-;5m",
      "<0;-;5m",
      "<0;--3;5m",
      "<0;5;-3-m",
      "<-1;3;5m",
      "<0;5m",
      "<0;1;1;-1m",
      "0;-3;5m",
      "<0;3;5 m",
      "1;-5A",
      "-1n",
      "5;-1R",
    ),
  ])
  expect events_of(report) == [unknown(report)]
}
