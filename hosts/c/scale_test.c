// Pushes 16 MB of each kind of input, a byte at a time and in reads of 4 KB, and prints the times.
// Work that grew with the square of a sequence's size would take hours, and the alarm would end it.
#undef NDEBUG
#include <assert.h>
#include <stdio.h>
#include <string.h>
#include <time.h>
#include <unistd.h>

#include "keystroke.h"

enum { BODY_SIZE = 16 << 20, ALARM_SECONDS = 120 };

// The input is `start`, then `unit` over and over, and then `end`. If there's a start, it's all one
// event, and otherwise each unit is.
typedef struct {
  const char *name, *start, *unit, *end;
  int kind;
} Load;

static const Load loads[] = {
    {"letters", "", "a", "", keystroke_Event_key},
    {"escapes", "", "\033", "", keystroke_Event_key},
    {"arrows", "", "\033[1;5A", "", keystroke_Event_key},
    {"mouse moves", "", "\033[<35;120;40M", "", keystroke_Event_mouse},
    {"far releases", "", "\033[<0;-120;-40m", "", keystroke_Event_mouse},
    {"keys with text", "", "\033[97:65;2:2;65u", "", keystroke_Event_key},
    {"key releases", "", "\033[1089::99;5:3u", "", keystroke_Event_key_release},
    {"a key's long text", "\033[0;;", "26085:", "97u", keystroke_Event_key},
    {"a paste", "\033[200~", "text\033[201\r", "\033[201~", keystroke_Event_paste},
    {"a clipboard reply", "\033]52;c;", "QUJD", "\033\\", keystroke_Event_reply},
    {"an endless CSI", "\033[", "1;", "", keystroke_Event_unknown},
    {"an endless SS3", "\033O", "1", "", keystroke_Event_unknown},
};

typedef enum { USUAL, ENHANCED, DISCARDING } Mode;

static uint8_t input[BODY_SIZE + 64];

static size_t append(size_t size, const char *text) {
  memcpy(input + size, text, strlen(text));
  return size + strlen(text);
}

static size_t count_events(keystroke_Decoder *decoder, int64_t now_ms, int kind) {
  size_t count = 0;
  for (keystroke_EventOrNone next; (next = keystroke_Decoder_next(decoder, now_ms)).is_some; count++) {
    assert(next.value.kind == kind);
    keystroke_drop_Event(&next.value);
  }
  return count;
}

static void print_time(const char *name, size_t read_size, clock_t start, size_t size) {
  double seconds = (double)(clock() - start) / CLOCKS_PER_SEC;
  printf("%-18s in reads of %4zu: %5.1f ns a byte\n", name, read_size, seconds * 1e9 / (double)size);
}

static void run(const Load *load, size_t read_size, Mode mode) {
  size_t units = BODY_SIZE / strlen(load->unit), size = append(0, load->start);
  for (size_t i = 0; i < units; i++) size = append(size, load->unit);
  size = append(size, load->end);

  keystroke_Waits waits = {.escape_ms = 50, .sequence_ms = 500};
  keystroke_Binding table[] = {{{(const uint8_t *)"\033[[A", 4}, {.code = {.kind = keystroke_KeyCode_home}}}};
  keystroke_DecoderOrProblem made = keystroke_Decoder_new((keystroke_BindingSlice){table, 1}, &waits);
  assert(made.kind == keystroke_DecoderOrProblem_ok);
  keystroke_Decoder_set_enhanced(&made.ok, mode == ENHANCED);

  clock_t start = clock();
  size_t count = 0;
  for (size_t at = 0; at < size; at += read_size) {
    keystroke_Bytes bytes = {input + at, size - at < read_size ? size - at : read_size};
    keystroke_Decoder_push(&made.ok, bytes, 0);
    if (mode == DISCARDING) keystroke_Decoder_discard_type_ahead(&made.ok);
    count += count_events(&made.ok, 0, load->kind);
  }
  count += count_events(&made.ok, waits.sequence_ms, load->kind);
  bool is_kept = mode != DISCARDING || load->kind == keystroke_Event_paste || load->kind == keystroke_Event_reply;
  size_t sent = *load->start ? 1 : units;
  assert(count == (is_kept ? sent : 0));

  print_time(load->name, read_size, start, size);
  keystroke_drop_Decoder(&made.ok);
}

// Calls finish after each read, while a beginning of the end marker keeps being held back.
static void run_stalling_paste(size_t read_size) {
  size_t size = 0;
  while (size < BODY_SIZE) size = append(size, "text\033[201\r");
  size_t text_size = size;
  size = append(size, "\033[201~");

  keystroke_Waits waits = {.escape_ms = 50, .sequence_ms = 500};
  keystroke_DecoderOrProblem made = keystroke_Decoder_new((keystroke_BindingSlice){NULL, 0}, &waits);
  assert(made.kind == keystroke_DecoderOrProblem_ok);
  keystroke_Decoder_push(&made.ok, (keystroke_Bytes){(const uint8_t *)"\033[200~", 6}, 0);

  clock_t start = clock();
  size_t reported = 0;
  for (size_t at = 0; at < size; at += read_size) {
    keystroke_Bytes bytes = {input + at, size - at < read_size ? size - at : read_size};
    keystroke_Decoder_push(&made.ok, bytes, 0);
    keystroke_Decoder_finish(&made.ok);
    for (keystroke_EventOrNone next; (next = keystroke_Decoder_next(&made.ok, 0)).is_some;) {
      assert(next.value.kind == keystroke_Event_paste);
      keystroke_U8List piece = next.value.paste;
      assert(piece.size == 0 || memcmp(piece.data, input + reported, piece.size) == 0);
      reported += piece.size;
      keystroke_drop_Event(&next.value);
    }
  }
  assert(reported == text_size && !keystroke_Decoder_is_pasting(&made.ok));

  print_time("a stalling paste", read_size, start, size);
  keystroke_drop_Decoder(&made.ok);
}

// Holds slow presses of j behind ESC P, which is a row but may also start a string. Only the
// letters that come after the last discard are reported, and none of them join.
static void run_slow_letters(size_t discarded) {
  keystroke_Waits waits = {.escape_ms = 50, .sequence_ms = 500};
  keystroke_Binding table[] = {
      {{(const uint8_t *)"\033P", 2}, {.code = {.kind = keystroke_KeyCode_home}}},
      {{(const uint8_t *)"jj", 2}, {.code = {.kind = keystroke_KeyCode_escape}}},
  };
  keystroke_DecoderOrProblem made = keystroke_Decoder_new((keystroke_BindingSlice){table, 2}, &waits);
  assert(made.kind == keystroke_DecoderOrProblem_ok);
  keystroke_Decoder_push(&made.ok, table[0].bytes, 0);

  clock_t start = clock();
  int64_t now_ms = 0;
  for (size_t at = 0; at < BODY_SIZE; at++, now_ms += waits.escape_ms) {
    keystroke_Decoder_push(&made.ok, (keystroke_Bytes){(const uint8_t *)"j", 1}, now_ms);
    assert(keystroke_Decoder_wait_ms(&made.ok, now_ms) == waits.sequence_ms);
    if (at < discarded && at % 2 == 1) keystroke_Decoder_discard_type_ahead(&made.ok);
  }
  assert(count_events(&made.ok, now_ms + waits.sequence_ms, keystroke_Event_key) == BODY_SIZE - discarded);

  print_time("slow letters", 1, start, BODY_SIZE);
  keystroke_drop_Decoder(&made.ok);
}

static void run_usual(void) {
  puts("In the usual mode:");
  for (size_t i = 0; i < sizeof loads / sizeof *loads; i++) {
    run(&loads[i], 1, USUAL);
    run(&loads[i], 4096, USUAL);
  }
  run_stalling_paste(1);
  run_stalling_paste(4096);
  run_slow_letters(BODY_SIZE - (1 << 20));
}

// This mode looks for an ESC among the held bytes on each call.
static void run_enhanced(void) {
  puts("In enhanced mode:");
  for (size_t i = 0; i < sizeof loads / sizeof *loads; i++) run(&loads[i], 1, ENHANCED);
}

static void run_discarding(void) {
  puts("With a discard after each read:");
  for (size_t i = 0; i < sizeof loads / sizeof *loads; i++) {
    run(&loads[i], 1, DISCARDING);
    run(&loads[i], 4096, DISCARDING);
  }
}

int main(int argc, char **argv) {
  alarm(ALARM_SECONDS);
  const char *group = argc == 2 ? argv[1] : "";
  if (strcmp(group, "usual") == 0) {
    run_usual();
  } else if (strcmp(group, "enhanced") == 0) {
    run_enhanced();
  } else if (strcmp(group, "discarding") == 0) {
    run_discarding();
  } else {
    fputs("usage: scale_test usual|enhanced|discarding\n", stderr);
    return 2;
  }
}
