// Prints a line for each event on standard input, with a read loop such as an editor would have.
// Ctrl+P asks the terminal where the cursor is, Ctrl+D throws away type-ahead, and Ctrl+C quits.
#include <curses.h>
#include <errno.h>
#include <inttypes.h>
#include <poll.h>
#include <stdio.h>
#include <stdlib.h>
#include <string.h>
#include <term.h>
#include <termios.h>
#include <time.h>
#include <unistd.h>

#include "keystroke.h"

// ---- The terminal ----

#define KEY(name) {.kind = keystroke_KeyCode_##name}
#define F(number) {"kf" #number, {.code = {.kind = keystroke_KeyCode_function, .function = number}}}

static const struct {
  const char *capability;
  keystroke_Key key;
} terminfo_keys[] = {
    {"kbs", {.code = KEY(backspace)}},  {"kcbt", {KEY(tab), {.shift = true}}},
    {"kcuu1", {.code = KEY(up)}},       {"kcud1", {.code = KEY(down)}},
    {"kcub1", {.code = KEY(left)}},     {"kLFT", {KEY(left), {.shift = true}}},
    {"kcuf1", {.code = KEY(right)}},    {"kRIT", {KEY(right), {.shift = true}}},
    {"khome", {.code = KEY(home)}},     {"kHOM", {KEY(home), {.shift = true}}},
    {"kend", {.code = KEY(end)}},       {"kEND", {KEY(end), {.shift = true}}},
    {"kpp", {.code = KEY(page_up)}},    {"knp", {.code = KEY(page_down)}},
    {"kich1", {.code = KEY(insert)}},   {"kdch1", {.code = KEY(delete)}},
    F(1), F(2), F(3), F(4), F(5), F(6), F(7), F(8), F(9), F(10), F(11), F(12),
};
enum { KEY_COUNT = sizeof terminfo_keys / sizeof *terminfo_keys };

static bool has_terminfo;
static struct termios saved_settings;

// Returns NULL if this terminal has no such string.
static const char *capability(const char *name) { return has_terminfo ? tigetstr(name) : NULL; }

static keystroke_Decoder new_decoder(void) {
  keystroke_Binding table[KEY_COUNT];
  size_t size = 0;
  for (size_t i = 0; i < KEY_COUNT; i++) {
    const char *bytes = capability(terminfo_keys[i].capability);
    if (!bytes) continue;
    table[size++] = (keystroke_Binding){{(const uint8_t *)bytes, strlen(bytes)}, terminfo_keys[i].key};
  }

  keystroke_Waits waits = {.escape_ms = 50, .sequence_ms = 500};
  keystroke_DecoderOrProblem made = keystroke_Decoder_new((keystroke_BindingSlice){table, size}, &waits);
  if (made.kind == keystroke_DecoderOrProblem_ok) return made.ok;
  fputs("showkeys: this terminal's table can't be used\n", stderr);
  exit(1);
}

static void restore_terminal(void) {
  if (capability("rmkx")) putp(capability("rmkx"));
  printf("\033[<u\033[?2004l\033[?1006l\033[?1002l");
  fflush(stdout);
  tcsetattr(STDIN_FILENO, TCSAFLUSH, &saved_settings);
}

// Turns on raw input, the keypad mode that terminfo describes, mouse reports, paste markers and
// kitty's keyboard protocol. The answer to ESC [ ? u switches the decoder to enhanced mode.
static void set_up_terminal(void) {
  if (tcgetattr(STDIN_FILENO, &saved_settings) != 0) return;  // The input is a pipe or a file.
  struct termios raw = saved_settings;
  cfmakeraw(&raw);
  raw.c_oflag = saved_settings.c_oflag;
  tcsetattr(STDIN_FILENO, TCSAFLUSH, &raw);
  atexit(restore_terminal);
  if (capability("smkx")) putp(capability("smkx"));
  printf("\033[?1002h\033[?1006h\033[?2004h\033[>31u\033[?u");
  puts("Ctrl+P asks where the cursor is, Ctrl+D throws away type-ahead, and Ctrl+C quits.");
}

// ---- Printing events ----

#define NAME(type, name) [keystroke_##type##_##name] = #name

static const char *const key_names[] = {
    NAME(KeyCode, escape), NAME(KeyCode, enter),  NAME(KeyCode, tab),     NAME(KeyCode, backspace),
    NAME(KeyCode, up),     NAME(KeyCode, down),   NAME(KeyCode, left),    NAME(KeyCode, right),
    NAME(KeyCode, home),   NAME(KeyCode, end),    NAME(KeyCode, page_up), NAME(KeyCode, page_down),
    NAME(KeyCode, insert), NAME(KeyCode, delete), NAME(KeyCode, begin),
};
static const char *const action_names[] = {
    NAME(Action, press), NAME(Action, release), NAME(Action, drag), NAME(Action, move), NAME(Action, scroll),
};
static const char *const button_names[] = {
    NAME(Button, left),     NAME(Button, middle),     NAME(Button, right),      NAME(Button, no_button),
    NAME(Button, wheel_up), NAME(Button, wheel_down), NAME(Button, wheel_left), NAME(Button, wheel_right),
    NAME(Button, back),     NAME(Button, forward),    NAME(Button, button_10),  NAME(Button, button_11),
};

static void print_modifiers(keystroke_Modifiers held) {
  printf("%s%s%s%s", held.ctrl ? "ctrl+" : "", held.alt ? "alt+" : "", held.shift ? "shift+" : "",
         held.meta ? "meta+" : "");
}

static void print_code(keystroke_KeyCode code) {
  if (code.kind == keystroke_KeyCode_function) printf("f%d", code.function);
  else if (code.kind != keystroke_KeyCode_character) printf("%s", key_names[code.kind]);
  else if (code.character > ' ' && code.character <= '~') printf("%c", (int)code.character);
  else printf("U+%04" PRIX32, code.character);
}

static void print_quoted(const uint8_t *bytes, size_t size) {
  putchar('"');
  for (size_t i = 0; i < size; i++) {
    uint8_t byte = bytes[i];
    printf(byte >= ' ' && byte <= '~' && byte != '"' && byte != '\\' ? "%c" : "\\x%02x", byte);
  }
  putchar('"');
}

static void print_bytes(const char *label, keystroke_U8List bytes) {
  printf("%s ", label);
  print_quoted(bytes.data, bytes.size);
  putchar('\n');
}

static void print_alternate(const char *label, keystroke_KeyCodeOrNone code) {
  if (!code.is_some) return;
  printf(", %s ", label);
  print_code(code.value);
}

static void print_key(const char *label, keystroke_Key key, const keystroke_KeyDetails *details) {
  printf("%s ", label);
  print_modifiers(key.modifiers);
  print_code(key.code);
  if (details->is_repeat) printf(", repeat");
  print_alternate("shifted", details->shifted);
  print_alternate("base", details->base);
  if (details->text.size > 0) {
    printf(", text ");
    print_quoted((const uint8_t *)details->text.data, details->text.size);
  }
  putchar('\n');
}

static void print_event(const keystroke_Event *event, const keystroke_KeyDetails *details) {
  switch (event->kind) {
    case keystroke_Event_key: print_key("key", event->key, details); break;
    case keystroke_Event_key_release: print_key("release", event->key_release, details); break;
    case keystroke_Event_paste: print_bytes("paste", event->paste); break;
    case keystroke_Event_unknown: print_bytes("unknown", event->unknown); break;
    case keystroke_Event_mouse:
      printf("mouse %s ", action_names[event->mouse.action]);
      print_modifiers(event->mouse.modifiers);
      printf("%s at row %" PRId64 ", column %" PRId64 "\n", button_names[event->mouse.button],
             event->mouse.row, event->mouse.column);
      break;
    case keystroke_Event_reply:
      if (event->reply.kind == keystroke_Reply_cursor_position) {
        keystroke_Position at = event->reply.cursor_position;
        printf("cursor at row %" PRId64 ", column %" PRId64 "\n", at.row, at.column);
      } else if (event->reply.kind == keystroke_Reply_keyboard_flags) {
        printf("keyboard flags %" PRId64 "\n", event->reply.keyboard_flags);
      } else {
        puts("reply to another query");
      }
      break;
  }
}

// ---- The read loop ----

static int64_t clock_ms(void) {
  struct timespec now;
  clock_gettime(CLOCK_MONOTONIC, &now);
  return (int64_t)now.tv_sec * 1000 + now.tv_nsec / 1000000;
}

static bool is_letter(keystroke_KeyCode code, char letter) {
  return code.kind == keystroke_KeyCode_character && code.character == (uint32_t)letter;
}

// The base key counts only for a character outside ASCII, so that a shortcut works on a layout with
// no Latin letters. On Dvorak or Colemak, it's some other letter than the one that was meant.
static bool is_ctrl(const keystroke_DetailedEvent *detailed, char letter) {
  if (detailed->event.kind != keystroke_Event_key || !detailed->event.key.modifiers.ctrl) return false;
  keystroke_KeyCode code = detailed->event.key.code;
  keystroke_KeyCodeOrNone base = detailed->details.base;
  bool is_outside_ascii = code.kind == keystroke_KeyCode_character && code.character > 0x7f;
  return is_letter(is_outside_ascii && base.is_some ? base.value : code, letter);
}

// Returns false if the user asked to quit.
static bool handle_events(keystroke_Decoder *decoder, int64_t now_ms) {
  for (keystroke_DetailedEventOrNone next; (next = keystroke_Decoder_next_detailed(decoder, now_ms)).is_some;) {
    print_event(&next.value.event, &next.value.details);
    if (is_ctrl(&next.value, 'p')) {
      keystroke_Decoder_expect_cursor_position(decoder);
      printf("\033[6n");
    }
    if (is_ctrl(&next.value, 'd')) keystroke_Decoder_discard_type_ahead(decoder);
    bool is_quit = is_ctrl(&next.value, 'c');
    keystroke_drop_DetailedEvent(&next.value);
    if (is_quit) return false;
  }
  return true;
}

static void check(ssize_t result, const char *call) {
  if (result >= 0 || errno == EINTR) return;
  perror(call);
  exit(1);
}

int main(void) {
  int error;
  has_terminfo = setupterm(NULL, STDOUT_FILENO, &error) == OK;
  keystroke_Decoder decoder = new_decoder();
  set_up_terminal();

  int64_t now_ms = clock_ms(), skipped_ms = 0;
  for (bool is_running = true; is_running;) {
    fflush(stdout);
    struct pollfd input = {.fd = STDIN_FILENO, .events = POLLIN};

    // If bytes came while we were busy, the decoder's clock leaves that time out from then on.
    // Otherwise a slow redraw would break up a sequence that lay across two reads. After a discard,
    // there may be one even though no wait is running.
    int ready = poll(&input, 1, 0);
    if (ready > 0) skipped_ms = clock_ms() - now_ms;
    if (ready == 0) {
      ready = poll(&input, 1, keystroke_Decoder_wait_ms(&decoder, clock_ms() - skipped_ms));
      now_ms = clock_ms() - skipped_ms;
    }
    check(ready, "showkeys: poll");

    if (ready > 0) {
      uint8_t buffer[4096];
      ssize_t size = read(STDIN_FILENO, buffer, sizeof buffer);
      check(size, "showkeys: read");
      if (size > 0) keystroke_Decoder_push(&decoder, (keystroke_Bytes){buffer, (size_t)size}, now_ms);
      if (size == 0) {
        keystroke_Decoder_finish(&decoder);
        is_running = false;
      }
    }
    if (!handle_events(&decoder, now_ms)) is_running = false;
  }

  keystroke_drop_Decoder(&decoder);
  return 0;
}
