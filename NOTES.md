# Notes

## Rules that must always hold
A claim or a law that proves part of one of these has its name in bold, in the comment above it.
"I" is the editor.

- **No commands from a paste.** Nothing between paste markers is ever a key, whatever calls I make
  on that decoder and whenever I make them.
- **Exact pastes.** Once a paste has ended, its events, joined in order, are exactly what I pasted.
- **Lone Escape.** Outside a paste, an ESC that nothing follows is delivered as Escape exactly once,
  when the wait that I was told expires, and never before. A switch of mode by hand may change that
  wait.
- **Next key intact.** An unknown sequence comes out as one event and leaves the next key intact.
- **True waits.** If I wait as long as I'm told to, no key is left stuck, and I never spin.
- **Any splitting.** How the bytes are split among reads doesn't change the events, as long as no
  wait expires. Outside enhanced mode, for any byte but a backslash, the wait after an ESC is always
  `escape_ms`. For bytes that are held behind something that's never finished, their own waits count
  too.
- **Safe stalls.** In enhanced mode, stalls shorter than my longer wait never change a sequence's
  event, wherever they fall, even just after its ESC.
- **Slow letters.** Letters that I typed at least `escape_ms` apart never join into a row made only
  of letters, whatever was held before them.
- **No command twice.** A key release that arrives within its waits is exactly one event and never a
  key, unless my table says so.
- **No type-ahead.** No key that was pushed before `discard_type_ahead` is reported after it. Nor is
  any part of a key that begins with an ESC from before the call, if the key came within its waits.
  For the rules above, the call ends the wait of held typing, even a lone ESC, and I've taken and
  ignored what it throws away.
- **Pastes and replies stay.** `discard_type_ahead` never drops, changes or reorders a paste or a
  reply that's ready.
- **No crash or hang.** No input from the terminal crashes or hangs the editor.

## Other rules
These add to what SPEC.md and README.md say. Enhanced mode overrides some of them, as its section
and README.md say.

### Waits
- A wait runs from the last byte that arrived, and has expired once its whole length has passed. An
  empty push doesn't restart it, and a time before the last push counts as no time passed.
- `ESC [` (Alt+[) is already a key, and so is a row that starts a longer row, so they get
  `escape_ms`. An unfinished sequence or character, or bytes that aren't UTF-8, get `sequence_ms`
  wherever they are in the part of a row that has come.
- An ESC that came last gets `escape_ms`, even after something unfinished, unless it follows at
  least one byte of a control string's text. Then any byte but a backslash that's `escape_ms` late,
  or the wait's end, gives the string as unknown, and then Escape.
- Bytes that were held behind a sequence or a row that's never finished keep their pauses. They give
  the events that they would have by themselves, though later. A wait that I was told still releases
  them all.
- A sequence or a row among those bytes that has reached an ESC has only the waits that I was told.
  With a row of 0xFF and `ESC O x`, that byte and `ESC O` wait for `sequence_ms`, and a `y` within
  that ends the keypad's 9. By themselves, `ESC O` and so late a `y` could be Alt+O and y.

### Keys and sequences
- ESC ESC is two Escapes, so that neither is lost. For rxvt's Alt+Up, put `ESC ESC [ A` in the
  table.
- ESC and a character is that key with Alt, unless the character opens a sequence (`[ O ] P _ ^ X`)
  and more of one follows in time.
- An unfinished sequence is reported as unknown when its wait expires, or when a byte comes that
  can't be part of it, such as Ctrl+C or a new ESC. That byte is then read as usual.
- Three irregular forms end where their terminals end them, with or without a table: `ESC [ M` and
  three bytes (X10 mouse), `ESC [ [` and A to E (Linux), and `ESC [`, one or two digits and `$`
  (rxvt).
- With no row for them, 0x08 is Ctrl+H, 0x0A is Ctrl+J, 0x00 is Ctrl+Space and 0x7F is Backspace.
  A capital letter is just that character, with no Shift.
- These come out as unknown: a key with Hyper or kitty's Meta, focus reports, an X10 position past
  223, and a sequence with a positive number that doesn't fit in 63 bits, unless that's a `shifted`
  or `base` code.
- Input is UTF-8. The 8-bit controls, such as 0x9B for CSI, and the UTF-8 mouse encoding (1005)
  aren't read, so an editor mustn't turn them on.

### The table
- A row that only starts a whole sequence or character, such as `ESC [ 1`, waits to see, for
  `sequence_ms` once more of a sequence has come. If that's never finished, it's the row's key, and
  the bytes after it are read as usual.

### Pastes
- If a wait expires or `finish` is called inside a start marker, the part that had come is reported,
  as Escape for instance, and the paste still starts. So after Escape, a typed `[` is held for
  `escape_ms`.
- An end marker's paste event has the text that hasn't been reported, and comes even if there's
  none.
- An end marker with no paste is unknown, and a start marker inside a paste is text.

### Positions
- A row or a column may be past the window's edge. In an SGR report that ends in `m`, one that's 0,
  negative (by any amount) or left out is 1. Any other mouse report with such a one is unknown, and
  so is one with too few places, such as `ESC [ < 0 ; 5 m`. In a cursor position, 0 or left out
  is 1.
- `ESC [ 1 ; n R` is a cursor position while an answer is due, even if it's a row too. Otherwise
  it's F3 with modifiers, if n is at most 16.
- While an answer is due, `ESC [ R` and `ESC [ n R` are cursor positions in column 1, even if
  they're rows too, and each uses up one answer. With none due they're no positions, in either mode.

### kitty's keys
- These are read in either mode: `ESC [ code:shifted:base ; modifiers:action ; text u`,
  `ESC [ number ; modifiers:action ~`, and `ESC [ 1 ; modifiers:action` with one of `ABCDEFHPQS`.
  Parts may be empty, and a field's last parts or the last fields may be left off.
- Action 1, 0 or none is a press, 2 is a key that's marked as a repeat, and 3 is a key release.
- `shifted` and `base` never change the key. One that names no key, or doesn't fit in 63 bits, is
  absent.
- `text` is any number of code points with colons between. With code 0 or none, the key is the
  text's first character, even one whose number is also a code of kitty's.
- Codes 57376 to 57398 are F13 to F35, and 57399 to 57427 are the keypad's. Number 57427 is Begin
  too. kitty's other extra keys are unknown, and so are all of them in xterm's
  `ESC [ 27 ; modifiers ; code ~`.
- The whole sequence is unknown if it has no key, another action, extra parts or fields (even empty
  ones), or text with a control (0 to 31, 127 to 159), an empty part, a surrogate or a number past
  U+10FFFF. A text field with nothing in it is no text.
- Every other key is a press with no alternates or text. So is a row of the table, whatever those
  fields of its key hold.

### Enhanced mode
- A keyboard flags reply switches it from the next byte on, and is still reported.
- Bytes that a row takes are no reply. A reply that's held as part of a longer row switches the mode
  only once that row has failed to come.
- While it's on, the longer wait for held bytes that include an ESC holds whatever byte comes next.
- While it's on, what would have been a key with Alt is Escape, and the bytes after that ESC are
  read as usual. Rows still win.
- While it's on, `ESC [ 1 ; n R` is a cursor position even if it's a row, and still uses up an
  answer that's due. The same goes for `ESC [ ; n R` and `ESC [ 0 ; n R`.
- A switch by hand applies to held bytes even if their old wait has passed with no call of `push` or
  `next`. It changes no event that's already decoded.

### Throwing away type-ahead
- A character that the call cuts may still be finished within its usual wait, and then goes whole.
- A byte from before the call joins later bytes to make a row only if that row begins with an ESC
  from before the call. A key that was held as part of a longer row keeps that row's waits.
- Later bytes that may be the rest of what the call cut are held. If it's never finished, they're
  read as usual, and the earlier part gives no event. After ESC and the call, `[` is the rest of
  Alt+[ outside enhanced mode, but `[1` is the keys `[` and 1.
- A whole reply that's held as part of a longer row becomes ready at the call. As always, it may
  then switch the mode or use up an answer that's due. The rest of that row still goes if it comes
  in time, as `y` does with the row `ESC [ 0 n y`. If the call comes before the reply is whole and
  the row is finished, it's all a key, and gives nothing.
