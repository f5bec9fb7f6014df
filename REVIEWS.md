# Reviews

## 2027-01-06, after `discard_type_ahead` was added
One small bug. Each case below has waits of 50 and 500 ms, no table and enhanced mode off, unless it
says otherwise. Spaces in the input are only for reading, and the first push is at 0 ms.

### Bug: after a discard, two slow presses of j become Escape
- **Input:** The table has `jj` as Escape. Push `ESC ^ w`, which is how Escape, ^ and w arrive if
  they're typed during a slow save. Call `discard_type_ahead`. Push `j` at 300 and `j` at 600, and
  call `next` every millisecond.
- **Right answer:** The key j twice, even if late. They're 300 ms apart, and the row's wait is 50.
  NOTES.md says that if a cut sequence is never finished, the later bytes are "read as usual". With
  just `w` before the discard, the same pushes give j at 350 and j at 650.
- **What it did:** One Escape at 1100, and neither j. So the type-ahead that was thrown away changed
  what the later typing meant.
- **Also seen:** with the cut reply `ESC ] 11;rgb:` in place of `ESC ^ w`. And with no discard, if
  the table also has the VT52's F1, `ESC P`: that row, `j` at 20 and `j` at 320 give F1 and Escape,
  where F1, j and j are right.

### For the owner to decide
Each of these was seen, and could hurt a user. The notes or a ticket allow them all.

The question gets an answer that wasn't meant for it:
1. **A key that a discard cuts early leaves its rest as keys.** The keypad's 9 is `ESC O y`, so
   `ESC O`, a discard and `y` at 1 give the key y. So does Alt+y, cut after its ESC. A row can do it
   later, or in enhanced mode: `ESC ESC [ A` cut after three bytes leaves A, and in enhanced mode
   the row `ESC ? y` cut after two leaves y.
2. **A cut reply still has a wait, though `wait_ms` is -1.** `ESC [ ?2026;1$`, a discard and `y` at
   500 give the key y and no reply. After just `ESC [`, 50 ms is enough.
3. **A cut reply that then breaks off is typed.** `ESC ] 52;c;`, a discard and `eyJh` at 1 give the
   keys e, y, J and h. With no discard, that's one unknown event.

Something is lost at a discard:

4. **Held typing can swallow the next key,** though the ticket says that it joins nothing. Escape, O
   and 1 in one read, a discard, and `n` at 400 give nothing. Nor do Alt+[, a discard and `y` at 20,
   or ESC, a discard, `O` at 20 and `K` at 40. With Mach's Delete, `ESC [ 9`, as a row, that key, a
   discard and `n` at 20 give device status 9, which the terminal never sent.
5. **It can hold the answer back.** After `ESC ^ w` and a discard, a `y` at 300, 700 and 1100 gives
   nothing until 1600, and then three of them, so the extra two could answer later questions.
6. **Answers that the library doesn't know are unknown events, so they go too.** Examples are the
   size in pixels, `ESC [ 4;600;800 t`, and kitty's graphics answers.

Elsewhere:

7. **A paste with an end marker in its text runs the rest as keys.** tmux 3.3a passes such a marker
   on, so pasting `a ESC[201~ y` and a newline at the demo gave the paste `a`, y and Enter. No
   decoder can tell, but README.md's limits don't warn of it.
8. **Matching shortcuts on `base` too, as README.md advises, misfires on other Latin layouts.**
   Dvorak's Ctrl+J, `ESC [ 106::99;5 u`, quits the demo. Colemak's Ctrl+S, `ESC [ 115::100;5 u`,
   throws away type-ahead.
9. **An X10 position past 223 is one unknown event only if the terminal sends 0 for it.** If one
   lets the byte wrap, a click in column 227 is unknown, Ctrl+C and the row's byte as a key.
10. **The limits that are already settled still hold.** A start marker that's typed by hand swallows
    Ctrl+C, even across a discard. Alt+X and a quick `hello` and Enter are one unknown event. If
    enhanced mode is left on, Escape, P and `j:wq` are too, at 200 ms apart. A paste that's cut off
    in its end marker keeps those last bytes, and 16 MB of parameters took about 150 MB.

### What was tried, and found nothing else
- The ticket's seven cases, and by hand the edges of waits, clocks, numbers and UTF-8.
- 150,000 streams built from known keys, releases, mouse reports, pastes and replies, through the C
  library, in both modes, with random splits, stalls, discards and events left untaken.
- 450,000 timed streams after a discard, with three tables, against a new decoder that got just the
  later bytes, or a tail of them. Its eight differences were all the bug above.
- Pastes, replies and sequences of 64 MB, with no discard, one, and one after each read. Each took
  1.2 s or less. Tables of 100,000 rows, all different or all the same, took under 0.2 s.
- The demo under tmux, and on 903 keys of 41 terminfo entries. No real kitty terminal was tried.
