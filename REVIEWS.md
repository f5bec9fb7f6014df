# Reviews
The bug and points 1, 8, 11, 12 and 13 below have been dealt with since. The others still stand.

## 2027-01-06, after `discard_type_ahead` was added
One small bug. Each case below has waits of 50 and 500 ms, no table and enhanced mode off, unless it
says otherwise. Spaces in the input are only for reading, and the first push is at 0 ms.

### Bug: after a discard, two slow presses of j become Escape
- **Input:** The table has `jj` as Escape. Push `ESC ^ w`, which is how Escape, ^ and w arrive if
  they're typed during a slow save. Call `discard_type_ahead`. Push `j` at 300 and `j` at 600, and
  call `next` every millisecond.
- **Right answer:** The key j twice, even if late. They're 300 ms apart, and the row's wait is 50.
  NOTES.md says that if a cut sequence is never finished, the later bytes are "read as usual". With
  just `w` before the discard, the same pushes give j at 350 and j at 650.
- **What it did:** One Escape at 1100, and neither j. So the type-ahead that was thrown away changed
  what the later typing meant.
- **Also seen:** with the cut reply `ESC ] 11;rgb:` in place of `ESC ^ w`. And with no discard, if
  the table also has the VT52's F1, `ESC P`: that row, `j` at 20 and `j` at 320 give F1 and Escape,
  where F1, j and j are right.

### For the owner to decide
Each of these was seen, and could hurt a user. The notes or a ticket allow them all.

The question gets an answer that wasn't meant for it:
1. **A key that a discard cuts early leaves its rest as keys.** The keypad's 9 is `ESC O y`, so
   `ESC O`, a discard and `y` at 1 give the key y. So does Alt+y, cut after its ESC. A row can do it
   later, or in enhanced mode: `ESC ESC [ A` cut after three bytes leaves A, and in enhanced mode
   the row `ESC ? y` cut after two leaves y.
2. **A cut reply still has a wait, though `wait_ms` is -1.** `ESC [ ?2026;1$`, a discard and `y` at
   500 give the key y and no reply. After just `ESC [`, 50 ms is enough.
3. **A cut reply that then breaks off is typed.** `ESC ] 52;c;`, a discard and `eyJh` at 1 give the
   keys e, y, J and h. With no discard, that's one unknown event.

Something is lost at a discard:

4. **Held typing can swallow the next key,** though the ticket says that it joins nothing. Escape, O
   and 1 in one read, a discard, and `n` at 400 give nothing. Nor do Alt+[, a discard and `y` at 20,
   or ESC, a discard, `O` at 20 and `K` at 40. With Mach's Delete, `ESC [ 9`, as a row, that key, a
   discard and `n` at 20 give device status 9, which the terminal never sent.
5. **It can hold the answer back.** After `ESC ^ w` and a discard, a `y` at 300, 700 and 1100 gives
   nothing until 1600, and then three of them, so the extra two could answer later questions.
6. **Answers that the library doesn't know are unknown events, so they go too.** Examples are the
   size in pixels, `ESC [ 4;600;800 t`, and kitty's graphics answers.

Elsewhere:

7. **A paste with an end marker in its text runs the rest as keys.** tmux 3.3a passes such a marker
   on, so pasting `a ESC[201~ y` and a newline at the demo gave the paste `a`, y and Enter. No
   decoder can tell, but README.md's limits don't warn of it.
8. **Matching shortcuts on `base` too, as README.md advises, misfires on other Latin layouts.**
   Dvorak's Ctrl+J, `ESC [ 106::99;5 u`, quits the demo. Colemak's Ctrl+S, `ESC [ 115::100;5 u`,
   throws away type-ahead.
9. **An X10 position past 223 is one unknown event only if the terminal sends 0 for it.** If one
   lets the byte wrap, a click in column 227 is unknown, Ctrl+C and the row's byte as a key.
10. **The limits that are already settled still hold.** A start marker that's typed by hand swallows
    Ctrl+C, even across a discard. Alt+X and a quick `hello` and Enter are one unknown event. If
    enhanced mode is left on, Escape, P and `j:wq` are too, at 200 ms apart. A paste that's cut off
    in its end marker keeps those last bytes, and 16 MB of parameters took about 150 MB.

### What was tried, and found nothing else
- The ticket's seven cases, and by hand the edges of waits, clocks, numbers and UTF-8.
- 150,000 streams built from known keys, releases, mouse reports, pastes and replies, through the C
  library, in both modes, with random splits, stalls, discards and events left untaken.
- 450,000 timed streams after a discard, with three tables, against a new decoder that got just the
  later bytes, or a tail of them. Its eight differences were all the bug above.
- Pastes, replies and sequences of 64 MB, with no discard, one, and one after each read. Each took
  1.2 s or less. Tables of 100,000 rows, all different or all the same, took under 0.2 s.
- The demo under tmux, and on 903 keys of 41 terminfo entries. No real kitty terminal was tried.

## 2027-01-06, a second look at the same code
No new bug, and the one above is still there. This review looked mostly away from discards: at what
sequences mean, tables, `finish`, cursor answers, the C interface and the demo. Its cases have the
same defaults as those above.

### For the owner to decide
Each of these was seen, and could hurt a user, but an owner could fairly accept it.

With `ESC [ > 31 u`, which README.md says to send:

11. **An editor that keeps calling `next` gets the wrong text.** A colon, `ESC [ 59:58;2;58 u`, is
    Shift and `;`. An A with Caps Lock, `ESC [ 97;65;65 u`, is a plain a. Of `日本` from an input
    method, only `日` comes. The text is in `next_detailed`, but README.md doesn't say that it's needed.
12. **Rows stop matching, or match only some of the time.** With `jj` as Escape, two of
    `ESC [ 106;;106 u` are j and j. A row for `ESC [ A` changes the press, but its repeat,
    `ESC [ 1;1:2 A`, and a press with Num Lock, `ESC [ 1;129 A`, are still Up.

A reply becomes keys, or a key becomes a reply:

13. **A cursor answer needs its semicolon.** With one due, `ESC [ ; R` is row 1, column 1. But
    `ESC [ R`, which means the same in ECMA-48, is F3, and `ESC [ 5 R` is unknown. The answer stays
    due, so a later Ctrl+F3 is taken for it. Tests expect this, though NOTES.md says "left out is 1".
14. **`finish` on a stalled link turns a late answer into a key.** With one due, `ESC [ 200~ ab`,
    `finish` and `c ESC [ 201~ ESC [ 1;5 R` give the paste in two parts, and then Ctrl+F3.
15. **Shift+F3 can outlast a discard, in place of the real answer.** With one due, `ESC [ 1;2 R`
    (that key), `ESC [ 1;9 R` (the answer) and a discard leave just a cursor at column 2.
16. **A stall types the rest of the clipboard.** `ESC ] 52;c;ab`, and `ZZ BEL` at 600, give unknown,
    Z, Z and Ctrl+G. After just `ESC ]`, 60 ms is enough. A paste is safe from this, but a reply isn't.

Memory, and the demo:

17. **Each key that isn't taken yet costs about 112 bytes.** 16 MB of letters that are pushed before
    a discard, as from a paste with no markers, took 1.8 GB, which the decoder then kept. The only
    figure in README.md is 17 times, for a sequence of numbers.
18. **The demo's loop can join Escape to a key that's nearly two redraws later,** where README.md
    says one. With redraws of 100 ms, `x`, ESC at 1 and `j` at 199 give x and Alt+j. It can also
    split what came in time: if it's suspended for 700 ms between `ESC [ 24;` and an `80R` that came
    at 70, it prints unknown, 8, 0 and R.
19. **The demo can leave the terminal in the wrong state.** SIGTERM leaves it raw, with the mouse
    and kitty's protocol on. With the output redirected, the terminal is never asked to mark pastes.

### What was tried, through the release build for C
- 4.8 million inputs with known answers, each followed by an x: every code point as a kitty code,
  every one past ASCII as UTF-8, with Alt and as kitty's text, every modifier and action on the named
  keys, and every SGR and X10 button code. Also 83,521 strings at UTF-8's edges, against Python's.
- 300,000 timed streams with six pairs of waits, including 0, and with `finish`, switches of mode and
  cursor queries among the bytes. Each was run again with one thing changed. None spun or left a key
  stuck. Moving the clock to the edges of 32 and 64 bits changed nothing, and with no table, discards
  changed no paste or reply.
- Taking those events late mattered only with a wait of 0 and a switch by hand. Rows that never match
  changed 574 streams, by holding bytes back. The 30 or so of those that were read agree with NOTES.md.
- Four decoders on four threads, a million reads each, with no growth in memory. Shorter runs of
  that, a freed table, a moved decoder and an event that outlives its decoder, under the address
  sanitizer and valgrind. `keystroke_TRY` at 1,339 memory limits. The header as C99 to C23, and C++.
- Nine kinds of 4 MB in a single push, such as 350,000 empty pastes. Each took under 0.6 s.
- The demo with signals, a hangup in a paste, and piped into itself. Ten real answers from tmux 3.3a
  were read as sent, though tmux itself swaps the rows and columns in its answer to `ESC [ 18 t`.
