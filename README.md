# keystroke
keystroke is a library for programs in C, such as text editors, that read raw input from a terminal.
It turns those bytes into keys, mouse actions, pastes and the terminal's replies to your queries.

That takes a clock, because the Escape key sends the same byte, ESC, that begins an arrow key, a
click or a paste. Your editor keeps its own read loop and its clock. It pushes each read with a
timestamp, takes the events that are ready, and is told how long to wait before checking again.

## Running the example
The library is written in Stet, so you need `stet` and a C compiler. In this folder, these commands
build the header and the archive, and then build and run the example:
```sh
stet release keystroke.stet --lib c -o dist/c
cc -O2 -Idist/c hosts/c/example.c dist/c/libkeystroke.a -pthread -o dist/example
dist/example
```
The example prints this:
```text
wait 40 ms
Escape
```
Here is all of [example.c](hosts/c/example.c):
```c
#include <stdio.h>
#include "keystroke.h"

int main(void) {
  // The table adds to xterm's sequences, or overrides them. This row is the Linux console's F1.
  keystroke_Binding table[] = {
      {{(const uint8_t *)"\033[[A", 4}, {.code = {.kind = keystroke_KeyCode_function, .function = 1}}},
  };
  keystroke_Waits waits = {.escape_ms = 50, .sequence_ms = 500};
  keystroke_DecoderOrProblem made = keystroke_Decoder_new((keystroke_BindingSlice){table, 1}, &waits);
  if (made.kind != keystroke_DecoderOrProblem_ok) return 1;
  keystroke_Decoder *decoder = &made.ok;

  // An ESC arrives at 1000 ms. It may start a sequence, so at 1010 ms the decoder is still waiting.
  keystroke_Decoder_push(decoder, (keystroke_Bytes){(const uint8_t *)"\033", 1}, 1000);
  printf("wait %d ms\n", keystroke_Decoder_wait_ms(decoder, 1010));

  // Nothing more has come by 1050 ms, so it was the Escape key.
  for (keystroke_EventOrNone next; (next = keystroke_Decoder_next(decoder, 1050)).is_some;) {
    keystroke_Event *event = &next.value;
    if (event->kind == keystroke_Event_key && event->key.code.kind == keystroke_KeyCode_escape) puts("Escape");
    keystroke_drop_Event(event);
  }
  keystroke_drop_Decoder(decoder);
}
```

The demo, [showkeys.c](hosts/c/showkeys.c), has a whole read loop, and makes its table from
terminfo. It needs libtinfo:
```sh
cc -O2 -Idist/c hosts/c/showkeys.c dist/c/libkeystroke.a -pthread -ltinfo -o dist/showkeys
dist/showkeys
```
Type, click and paste at it, and it prints a line for each event. Ctrl+D throws away type-ahead, and
Ctrl+C quits.

## Using it
You make a decoder from a table and two waits. Each *row* of the table gives the bytes that your
terminal sends for a key, and the table may be empty. Bytes that may be the start of something
longer are *held*, until more come or their wait expires. The wait is `escape_ms` for what's already
a key, such as ESC, and `sequence_ms` for an unfinished sequence or character.

| `keystroke_Decoder_…` | What it does |
|-|-|
| `new(table, waits)` | Makes a decoder, or says which row or wait it can't use. |
| `push(bytes, now_ms)` | Takes the bytes of one read, split anywhere. |
| `next(now_ms)` | Gives the next event, if one is ready. Drop each with `keystroke_drop_Event`. |
| `next_detailed(now_ms)` | The same, with a key's `details` beside the `event`. Drop each with `keystroke_drop_DetailedEvent`. |
| `wait_ms(now_ms)` | Gives the timeout for `poll`: 0 if an event is ready, and -1 if nothing is due. |
| `expect_cursor_position()` | Says that you've sent `ESC [ 6 n`, whose answer can look like F3 with modifiers. |
| `is_enhanced()` | Says whether enhanced mode is on. |
| `set_enhanced(is_enhanced)` | Switches it by hand, which applies at once to bytes that are held. |
| `is_pasting()` | Says whether a paste is open. |
| `finish()` | Says that the input has ended or stalled, which releases what's held. An open paste is reported as far as it has come, apart from last bytes that may begin its end marker, and stays open. |
| `discard_type_ahead()` | Throws away held typing, and every event that you haven't taken but pastes and replies. |

Times are milliseconds on a clock that doesn't go back, such as `CLOCK_MONOTONIC`. Use a decoder on
one thread at a time. dist/c/keystroke.h describes every type, and [NOTES.md](NOTES.md) has the
finer rules.

Time that your editor spends redrawing counts toward a wait, and can break up a sequence that lies
across two reads. So if bytes came during a redraw, take that time off all your later readings, as
showkeys.c does. Nothing says when during a redraw they came, so an Escape and a key that are typed
nearly two redraws apart may be read as that key with Alt. With redraws of 100 ms, an `x`, an ESC at
1 ms and a `j` at 199 ms give x and Alt+j.

Only its end marker ends a paste. To abandon one, drop the decoder and make a new one. **If the rest
of that paste then comes, the new decoder reads it as keys,** and your editor runs them as commands.

There are six kinds of event:

| Event | What's read |
|-|-|
| `key` | UTF-8, control characters, ESC before a character as Alt, xterm's keys with modifiers, `modifyOtherKeys`, kitty's presses and repeats, and your table |
| `key_release` | kitty's releases |
| `mouse` | Presses, releases, drags, moves and the wheel, in the SGR (1006) and X10 encodings. An SGR release above the window or to its left is at row or column 1 |
| `paste` | The bytes of a bracketed paste (2004), unchanged. They come in one event, or in several if you call `finish` partway |
| `reply` | Cursor position, device status and attributes, modes, window size, keyboard flags, and OSC and DCS strings |
| `unknown` | Any other sequence, one that was cut short, or bytes that aren't UTF-8 |

## Throwing away type-ahead
Call `discard_type_ahead` before you ask a question that earlier typing mustn't answer, such as
"Overwrite it?" after a slow save. Read and push all that the terminal has sent, make the call, and
then show the question. The call can't reach bytes that you haven't pushed.

Keys, releases, mouse actions and unknown events go, and so does held typing, even a lone ESC.
Pastes and replies stay, in their order, and an open paste stays open. If only part has come of a
sequence, a key with Alt or a row that begins with an ESC, its rest may still follow within the
usual waits, though `wait_ms` shows none. It's then reported if it's a reply, and otherwise goes
whole.

## kitty's keyboard protocol
At your start, ask for the protocol in one of these two ways, and then send `ESC [ ? u`. At your
end, send `ESC [ < u`.
- **If you take events with `next`, send `ESC [ > 1 u`.** Text then comes as it did before.
- **If you send `ESC [ > 31 u`, as showkeys.c does, you must take the details and insert each key's
  `text`.** The key alone isn't what was typed. A colon is Shift and a semicolon, Caps Lock changes
  no letter, and `日本` from an input method is the one key `日`.

Rows of your table match bytes, so they miss the same keys in kitty's other forms. With 31, a j is
`ESC [ 106 ; ; 106 u`, so the row `jj` never matches. A row for `ESC [ A` misses that key's repeat,
which is `ESC [ 1 ; 1 : 2 A`.

kitty's keys are always read. `next` gives a repeat as an ordinary key, and the keypad's keys as
those that they stand for. Call `next_detailed` in its place to get these with a key or a release:

| `details.…` | What it is |
|-|-|
| `is_repeat` | True if the key came again because it's held down |
| `shifted` | The same key with Shift, if the terminal named one |
| `base` | The key in its place on a US layout, if the terminal named one |
| `text` | What the key types, in UTF-8, with a size and no zero byte after it |

Match a shortcut on `base` only when the key itself is a character outside ASCII, as showkeys.c
does. Ctrl+C then works on a Russian layout, and Dvorak's Ctrl+J, whose `base` is c, stays Ctrl+J.

If the answer to `ESC [ ? u` includes flag 1 or 8, it switches *enhanced mode* on, and otherwise
off. While it's on, held bytes that include an ESC get the longer of your two waits, ESC never means
Alt, and `ESC [ 1 ; n R` is always a cursor position.

## Limits
- **If the terminal leaves kitty's protocol unnoticed, Escape is late and typing may join it.** It
  gets your longer wait, and Escape, `O` and `A` typed within that are Up. So when you turn the
  protocol off, or another program may have, send `ESC [ ? u` again or call `set_enhanced`.
- **A start marker counts however slowly it comes, and a paste never times out.** So Escape and
  `[200~` typed by hand open a paste that swallows every key, even Ctrl+C, until an end marker
  comes. If the input ends in a paste, up to five last bytes that may begin that marker are never
  reported.
- **An end marker in a paste's text ends the paste, and the rest is read as keys.** No decoder can
  tell it from the real one.
- **A reply that stalls too long has its rest read as keys.** So does one that breaks off after a
  discard.
- **An answer that the library doesn't know is an unknown event,** so a discard drops it. The
  window's size in pixels is one of those.
- **`finish` forgets the cursor answers that are due,** even in a paste, so a late one may be F3.
- **A row that only starts a whole sequence yields to it.** F1 is `ESC [ M` on SCO's console, so it
  comes only when its wait expires, and with three quick letters it's a mouse report. Leave out rows
  that are no key, such as terminfo's `kmous`, or a mouse report that stalls will be read as keys.
- **Where ECMA-48 and real keys disagree, the keys win.** `ESC [ 1 $ z` is rxvt's `ESC [ 1 $` and a
  typed z, and `ESC ( B` and `ESC N a` are each a key with Alt and then a letter.
- **Typing keeps a control string open.** If a letter follows Alt+X, or Alt with `] P _ ^`, within
  `escape_ms`, all that's typed until a pause of `sequence_ms` is one unknown event, even Enter.
- **A discard can't always tell the rest of a sequence from new typing.** After `ESC [ 1 ;` and a
  discard, a letter that comes within `sequence_ms` of those bytes ends that sequence, and goes with
  it. Outside enhanced mode, so does a letter within `escape_ms` of a discarded ESC, as Alt's.
- **Typing that's held behind an unfinished sequence comes late.** After `ESC ^ w` and a discard, or
  after a row such as `ESC P`, letters wait for a pause of `sequence_ms`. They keep their own
  pauses, so two slow presses of j are still j and j, and not the row `jj`.
- **A paste or a sequence has no largest size,** so one that never ends uses up memory. A sequence
  of numbers can briefly take 17 times its size, and a decoder keeps its largest buffers until it's
  dropped.
- **Each key that you haven't taken yet costs about 112 bytes.**
- **The demo doesn't restore the terminal if a signal ends it.** It also sends its requests to
  standard output, so if that's redirected, the terminal is never asked to mark pastes.

## What's proved
Stet's compiler proves the following for every input, table and pair of waits, and with `next` or
`next_detailed`. The bold names are those on the claims in [keystroke.stet](keystroke.stet) and
[laws.stet](laws.stet).

These hold whatever calls you make:
- **No commands from a paste.** The bytes between a start marker and the first end marker after it
  never become keys, whatever the timing or the splitting. That includes `finish` or a discard in a
  paste or in either marker. A read with a paste in it gives the events of the bytes before it, the
  paste, and the events of the bytes after it.
- **Exact pastes.** Once a paste has ended, its events, joined in order, are exactly its bytes.
  `finish` gives one if there's new text that can't be part of the end marker, and that marker gives
  exactly one.
- **True waits.** `next` has an event exactly when `wait_ms` is 0. A wait is never longer than the
  longer of your two, and an event is ready at its end and no sooner. `wait_ms` is -1 only if
  nothing is ready or held, apart from an open paste, bytes that were discarded, and later bytes
  that would go with those if nothing more came.
- **No crash or hang.** No input makes `push`, `next`, `next_detailed`, `wait_ms`, `finish` or
  `discard_type_ahead` panic or loop forever, while memory lasts.

These suppose that you only push and take events meanwhile, since `finish` would deliver a waiting
ESC early, for instance, and a discard would throw it away:
- **Lone Escape.** Outside a paste, an ESC that nothing follows is delivered as Escape once, when
  its wait expires, and after the events of all that came before it. Its wait is `escape_ms`, or the
  longer of your two waits in enhanced mode or after the text of a control string. Outside enhanced
  mode, once `escape_ms` has passed, no byte but a backslash can join it.
- **Next key intact.** Outside a paste, a well-formed sequence is exactly one event, whatever came
  before it, if no wait expires partway. If that event is `unknown`, it has all of the sequence's
  bytes. What follows is read as a new decoder would read it, in the same mode and with the same
  cursor answers due. This covers CSI, SS3, control strings, X10 mouse reports, and the Linux
  console's and rxvt's irregular keys. It leaves out a paste's start marker, a sequence that's all
  or part of a row of your table, and a CSI that only starts like an irregular key, as `ESC [ 1 $ z`
  does.
- **No command twice.** If such a sequence is a key's release, with its action written `3` as kitty
  writes it, its one event is never a key.
- **Any splitting.** As long as no wait expires, the events don't depend on how the bytes are split
  among pushes, or on when you call `next`. Two more pauses count as an expired wait here, even if
  `wait_ms` gave longer. One is a pause of `escape_ms` between an ESC and any byte but a backslash,
  outside enhanced mode. The other is a pause that would have ended the wait of the last bytes that
  are held, had they come by themselves.
  - Outside a paste, a well-formed sequence that comes a byte at a time, each within its wait, gives
    the same events as it does in one read.
  - Past its first two bytes, a stall that's shorter than `sequence_ms` changes no event, unless
    what has come is a whole row, or the stall is inside an empty string's terminator.
- **Safe stalls.** In enhanced mode, such a sequence may stall before any of its bytes with no
  change to its event, if each stall is shorter than your longer wait.
- **Slow letters.** `push` notes a pause of `escape_ms` after held bytes, unless it ends their wait.
  No event that starts with ASCII letters reaches past such a pause just after them.

These are about `discard_type_ahead`:
- **No type-ahead.** After the call, only pastes and replies are ready, and once they're taken the
  wait is -1. Your next push may begin with some bytes that give only pastes and replies. The others
  give what they would with nothing held, in the mode and with the cursor answers due that those
  leave. So no key comes of a byte from before the call.
  - A sequence that the call cuts is treated as if it had all come before the call, so a reply is
    still reported. This is proved for the sequences that "Next key intact" covers, if nothing was
    held before the sequence, and its rest comes in one push within its wait.
  - If the call cuts a sequence, a key with Alt or a row, and that's one key which begins with an
    ESC, nothing comes of it and no wait is shown for it. This is proved if nothing was held before
    the key, its rest comes in one push within its wait, and the call makes no reply ready.
- **Pastes and replies stay.** Those that were ready stay, unchanged and in order, and so does an
  open paste. The mode and the cursor answers that are due stay too, unless a reply that was held
  becomes ready. If nothing else is ready and nothing is held, the call changes nothing.

These smaller things are proved too:
- `new` fails exactly when a wait is negative or a row is refused. A row is refused if it's empty,
  has the paste start marker in it, or ends with a beginning of that marker, such as ESC. So is one
  that ends partway through a sequence which starts after its first byte, such as `ESC ESC [ 1`.
- The row that's found is the longest that matches, and the first of two with the same bytes. No
  call changes the waits or the table.
- Outside a paste, `finish` reports what an expired wait would have. It never leaves a wait running
  or a cursor answer due. No event but a cursor position uses up such an answer.
- Enhanced mode starts off. A keyboard flags reply sets it by flags 1 and 8, and no other event
  changes it. `set_enhanced` changes nothing but the mode, so it loses no byte and restarts no wait.
- Every row and column in a mouse event or a cursor position is at least 1. The function that reads
  SGR reports gives no action but a release for one that ends in `m`.

The claims rest on a plain model in [model/](model), which reads one byte at a time, and which the
code is proved to match. The header from `stet release` lists them as proved. `stet build` proves
nothing, so the header that it writes lists them all as not proved.

## What's only tested
It's only tested what each key, mouse report and reply means, and so which sequences are unknown.
The model calls the same code for that, and only Escape and printable ASCII are proved to be the
right keys. These are only tested too:
- A key's release is the right release, and not unknown, and a key has the right details.
- A mouse release past the window's edge is reported, and a sequence that was cut short is unknown.
- The right sequences are taken for the cursor's position.
- `new` names the right row and flaw when it refuses a table.
- kitty's protocol changes no other event outside enhanced mode.
- After a discard, a cut character goes whole, and new typing that doesn't finish a cut key is kept.
  A cut key also goes whole if it was held behind other bytes, or its rest comes in several pushes.
- A pause stays with its letter until that's read, and typing that was held behind something
  unfinished gives the events that it would have given by itself.

The tests use examples, xterm's terminfo entry, and generated streams, tables and timings.
test/hosts.sh checks the example above and its output against this page. It runs the C callers with
a leak checker, on a pseudo-terminal, with slow redraws on a fake clock, and on 16 MB of each kind
of input. A letter takes under 100 ns, and a paste about 2.5 ns a byte. No proof is about time or
memory, the machine code, or the demo's read loop.

To check the proofs and run the tests yourself, run `stet prove --thorough` and then
`stet test --thorough --scripts`.

## What's checked at run time
The values in your table are checked at run time, and an invalid one, such as a `kind` that doesn't
exist, aborts the process. So does running out of memory, unless you call inside `keystroke_TRY`.
The count of calls to `expect_cursor_position` is checked for overflow, which takes 2^63 of them.
