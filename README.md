# keystroke
A library for C that turns raw terminal input into keys, mouse actions, pastes and status replies.
Your editor keeps its read loop and its clock. It pushes bytes with timestamps, takes events, and is
told how long to wait before checking again.

## Using it
Build the header and the archive, and then the demo, which needs libtinfo:
```sh
stet release keystroke.stet --lib c -o dist/c
cc -O2 -Idist/c hosts/c/showkeys.c dist/c/libkeystroke.a -pthread -ltinfo -o dist/showkeys
dist/showkeys
```
Type, click and paste at it, and quit with Ctrl+C. [showkeys.c](hosts/c/showkeys.c) has a whole read
loop, and makes its table from terminfo. Here are the same calls with made-up input:
```c
#include <stdio.h>
#include "keystroke.h"

int main(void) {
  // The table adds to xterm's sequences, or overrides them. This row is the Linux console's F1.
  keystroke_Binding table[] = {
      {{(const uint8_t *)"\033[[A", 4}, {.code = {.kind = keystroke_KeyCode_function, .function = 1}}},
  };
  keystroke_Waits waits = {.escape_ms = 50, .sequence_ms = 500};
  keystroke_DecoderOrProblem made = keystroke_Decoder_new((keystroke_BindingSlice){table, 1}, &waits);
  if (made.kind != keystroke_DecoderOrProblem_ok) return 1;
  keystroke_Decoder *decoder = &made.ok;

  keystroke_Decoder_push(decoder, (keystroke_Bytes){(const uint8_t *)"\033", 1}, 1000);
  printf("wait %d ms\n", keystroke_Decoder_wait_ms(decoder, 1010));  // wait 40 ms

  for (keystroke_EventOrNone next; (next = keystroke_Decoder_next(decoder, 1050)).is_some;) {
    keystroke_Event *event = &next.value;
    if (event->kind == keystroke_Event_key && event->key.code.kind == keystroke_KeyCode_escape) puts("Escape");
    keystroke_drop_Event(event);
  }
  keystroke_drop_Decoder(decoder);
}
```

| `keystroke_Decoder_…` | What it does |
|-|-|
| `new(table, waits)` | Makes a decoder, or says which row or wait it can't use. |
| `push(bytes, now_ms)` | Takes the bytes of one read, split anywhere. |
| `next(now_ms)` | Gives the next event, if one is ready. Drop each with `keystroke_drop_Event`. |
| `wait_ms(now_ms)` | Gives the timeout for `poll`: 0 if an event is ready, and -1 if nothing is due. |
| `expect_cursor_position()` | Says that you've sent `ESC [ 6 n`, whose answer can look like F3 with modifiers. |
| `is_pasting()` | Says whether a paste is open. |
| `finish()` | Ends the input, which releases all that's held, including an open paste. If the rest of that paste does come, **it's read as keys**. |

Times are milliseconds on a clock that doesn't go back, such as `CLOCK_MONOTONIC`. Use a decoder on
one thread at a time. dist/c/keystroke.h describes every type, and [NOTES.md](NOTES.md) has the
finer rules.

| Event | What's read |
|-|-|
| `key` | UTF-8, control characters, ESC before a character as Alt, xterm's keys with modifiers, `modifyOtherKeys`, `CSI u`, and your table |
| `mouse` | Presses, releases, drags, moves and the wheel, in the SGR (1006) and X10 encodings |
| `paste` | All the bytes of a bracketed paste (2004), unchanged |
| `reply` | Cursor position, device status and attributes, modes, window size, keyboard flags, and OSC and DCS strings |
| `unknown` | Any other sequence, one that was cut short, or bytes that aren't UTF-8 |

## What's proved
- Bytes between paste markers never become keys, whatever the timing, the splitting or the table.
  Each paste that ends is reported once, with exactly its bytes. Only `finish` ends one early.
- An ESC that's pushed by itself, when nothing is held and no paste is open, isn't delivered until
  its wait expires. If nothing has followed it by then, it's delivered once, whatever the table.
- `next` has an event exactly when `wait_ms` is 0. A wait is never longer than the longer of your
  two, an event is ready at its end and no sooner, and it's -1 only if nothing is ready or held,
  apart from an open paste.
- The end of a well-formed CSI sequence or control string is found exactly, whatever follows it,
  apart from the three irregular forms in NOTES.md. That it then comes out as one event, with the
  next key intact, is only tested.
- No input makes `push`, `next`, `wait_ms` or `finish` panic or loop forever, while memory lasts.

## What's only tested
What each key, mouse report and reply means, the table's matching, which of the two waits applies to
anything but Escape, an ESC at the end of a longer read, and that splitting the input changes
nothing. The tests use examples, generated streams and timings, and xterm's terminfo entry.
test/hosts.sh runs the C callers, with a leak checker, on a pseudo-terminal, and on 16 MB of each
kind of input. A key takes under 100 ns, and a paste about 2.5 ns a byte.

The values in your table are checked at run time, and an invalid one, such as a `kind` that doesn't
exist, aborts the process. So does running out of memory, unless you call inside `keystroke_TRY`.
