// Places on the screen.

// A row or a column. It may be past the edge of the window, whose size the decoder doesn't know.
pub type Coordinate = Int where it >= 1
