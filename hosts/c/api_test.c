// Checks that each kind of value crosses between C and the library intact.
#undef NDEBUG
#include <assert.h>
#include <stdio.h>
#include <string.h>

#include "keystroke.h"

static const keystroke_Waits waits = {.escape_ms = 50, .sequence_ms = 500};

static keystroke_Bytes bytes_of(const char *text) {
  return (keystroke_Bytes){(const uint8_t *)text, strlen(text)};
}

static bool holds(keystroke_U8List list, const char *text) {
  return list.size == strlen(text) && memcmp(list.data, text, list.size) == 0;
}

static keystroke_Decoder new_decoder(const keystroke_Binding *table, size_t size) {
  keystroke_DecoderOrProblem made = keystroke_Decoder_new((keystroke_BindingSlice){table, size}, &waits);
  assert(made.kind == keystroke_DecoderOrProblem_ok);
  return made.ok;
}

static keystroke_Event expect_event(keystroke_Decoder *decoder, int64_t now_ms, int kind) {
  keystroke_EventOrNone next = keystroke_Decoder_next(decoder, now_ms);
  assert(next.is_some && next.value.kind == kind);
  return next.value;
}

static void test_lone_escape(void) {
  keystroke_Decoder decoder = new_decoder(NULL, 0);
  keystroke_Decoder_push(&decoder, bytes_of("\033"), 1000);
  keystroke_Decoder_push(&decoder, (keystroke_Bytes){NULL, 0}, 1010);
  assert(keystroke_Decoder_wait_ms(&decoder, 1020) == 30);
  assert(!keystroke_Decoder_next(&decoder, 1049).is_some);
  assert(expect_event(&decoder, 1050, keystroke_Event_key).key.code.kind == keystroke_KeyCode_escape);
  assert(!keystroke_Decoder_next(&decoder, 9999).is_some);
  assert(keystroke_Decoder_wait_ms(&decoder, 9999) == -1);
  keystroke_drop_Decoder(&decoder);
}

static void test_each_kind_of_event(void) {
  keystroke_Decoder decoder = new_decoder(NULL, 0);
  keystroke_Decoder_expect_cursor_position(&decoder);
  char input[] = "\033\xe2\x82\xac" "\033[<16;7;3M" "\033[200~:q\r\033[201~" "\033[1;5R" "\033[?62;4c" "\033[99z";
  keystroke_Decoder_push(&decoder, bytes_of(input), 0);
  memset(input, 0, sizeof input);  // No event points into the caller's buffer.

  keystroke_Key key = expect_event(&decoder, 0, keystroke_Event_key).key;
  assert(key.code.kind == keystroke_KeyCode_character && key.code.character == 0x20ac);
  assert(key.modifiers.alt && !key.modifiers.ctrl);

  keystroke_Mouse mouse = expect_event(&decoder, 0, keystroke_Event_mouse).mouse;
  assert(mouse.action == keystroke_Action_press && mouse.button == keystroke_Button_left);
  assert(mouse.row == 3 && mouse.column == 7 && mouse.modifiers.ctrl);

  keystroke_Event paste = expect_event(&decoder, 0, keystroke_Event_paste);
  keystroke_Reply cursor = expect_event(&decoder, 0, keystroke_Event_reply).reply;
  keystroke_Event attributes = expect_event(&decoder, 0, keystroke_Event_reply);
  keystroke_Event unknown = expect_event(&decoder, 0, keystroke_Event_unknown);
  keystroke_drop_Decoder(&decoder);  // Events outlive their decoder.

  assert(holds(paste.paste, ":q\r"));
  assert(cursor.kind == keystroke_Reply_cursor_position);
  assert(cursor.cursor_position.row == 1 && cursor.cursor_position.column == 5);
  assert(attributes.reply.kind == keystroke_Reply_primary_attributes);
  assert(attributes.reply.primary_attributes.size == 2 && attributes.reply.primary_attributes.data[1] == 4);
  assert(holds(unknown.unknown, "\033[99z"));
  keystroke_drop_Event(&paste);
  keystroke_drop_Event(&attributes);
  keystroke_drop_Event(&unknown);
}

static void test_key_details(void) {
  keystroke_Decoder decoder = new_decoder(NULL, 0);
  keystroke_Decoder_push(&decoder, bytes_of("\033[1089:1057:99;2:2;1057u" "\033[97;1:3;97u" "\033[98;;98u"), 0);
  keystroke_DetailedEventOrNone next = keystroke_Decoder_next_detailed(&decoder, 0);
  assert(expect_event(&decoder, 0, keystroke_Event_key_release).key_release.code.character == 'a');
  keystroke_drop_Decoder(&decoder);

  assert(next.is_some && next.value.event.kind == keystroke_Event_key);
  assert(next.value.event.key.code.character == 1089 && next.value.event.key.modifiers.shift);
  keystroke_KeyDetails details = next.value.details;
  assert(details.is_repeat);
  assert(details.shifted.is_some && details.shifted.value.character == 1057);
  assert(details.base.is_some && details.base.value.character == 'c');
  assert(details.text.size == 2 && memcmp(details.text.data, "\xd0\xa1", 2) == 0);
  keystroke_drop_DetailedEvent(&next.value);
}

static void test_enhanced_mode(void) {
  keystroke_Decoder decoder = new_decoder(NULL, 0);
  keystroke_Decoder_push(&decoder, bytes_of("\033[?1u\033"), 0);
  assert(expect_event(&decoder, 0, keystroke_Event_reply).reply.keyboard_flags == 1);
  assert(keystroke_Decoder_is_enhanced(&decoder) && keystroke_Decoder_wait_ms(&decoder, 20) == 480);
  keystroke_Decoder_set_enhanced(&decoder, false);
  assert(!keystroke_Decoder_is_enhanced(&decoder) && keystroke_Decoder_wait_ms(&decoder, 20) == 30);
  keystroke_drop_Decoder(&decoder);
}

static void test_table(void) {
  char sequence[] = "\033[[A";
  keystroke_Key f1 = {.code = {.kind = keystroke_KeyCode_function, .function = 1}};
  keystroke_Binding table[] = {{bytes_of(sequence), f1}, {bytes_of("\033"), f1}};

  keystroke_DecoderOrProblem refused = keystroke_Decoder_new((keystroke_BindingSlice){table, 2}, &waits);
  assert(refused.kind == keystroke_DecoderOrProblem_failed);
  assert(refused.failed.kind == keystroke_Problem_bad_binding && refused.failed.bad_binding.index == 1);

  keystroke_Decoder decoder = new_decoder(table, 1);
  memset(sequence, 0, sizeof sequence);  // The table was copied.
  keystroke_Decoder_push(&decoder, bytes_of("\033[[A"), 0);
  keystroke_KeyCode code = expect_event(&decoder, 0, keystroke_Event_key).key.code;
  assert(code.kind == keystroke_KeyCode_function && code.function == 1);
  keystroke_drop_Decoder(&decoder);
}

static void test_finishing_during_a_paste(void) {
  keystroke_Decoder decoder = new_decoder(NULL, 0);
  keystroke_Decoder_push(&decoder, bytes_of("\033[200~ab\033["), 0);
  keystroke_Decoder_finish(&decoder);
  keystroke_Decoder_push(&decoder, bytes_of("201~"), 0);
  keystroke_Event first = expect_event(&decoder, 0, keystroke_Event_paste);
  keystroke_Event last = expect_event(&decoder, 0, keystroke_Event_paste);
  keystroke_drop_Decoder(&decoder);

  assert(holds(first.paste, "ab") && last.paste.size == 0);
  keystroke_drop_Event(&first);
  keystroke_drop_Event(&last);
}

static void test_discarding_type_ahead(void) {
  keystroke_Decoder decoder = new_decoder(NULL, 0);
  keystroke_Decoder_push(&decoder, bytes_of("\033[121;;121u" "\033[200~yes\033[201~" "\033[99z" "\033[0"), 0);
  keystroke_Decoder_discard_type_ahead(&decoder);
  keystroke_Event paste = expect_event(&decoder, 0, keystroke_Event_paste);
  assert(keystroke_Decoder_wait_ms(&decoder, 0) == -1);
  keystroke_Decoder_push(&decoder, bytes_of("nn"), 1);
  assert(expect_event(&decoder, 1, keystroke_Event_reply).reply.kind == keystroke_Reply_device_status);
  assert(expect_event(&decoder, 1, keystroke_Event_key).key.code.character == 'n');
  keystroke_drop_Decoder(&decoder);

  assert(holds(paste.paste, "yes"));
  keystroke_drop_Event(&paste);
}

static void test_dropping_a_busy_decoder(void) {
  keystroke_Decoder decoder = new_decoder(NULL, 0);
  keystroke_Decoder_push(&decoder, bytes_of("\033[99z\033[200~half"), 0);
  assert(keystroke_Decoder_is_pasting(&decoder));
  keystroke_drop_Decoder(&decoder);
}

int main(void) {
  test_lone_escape();
  test_each_kind_of_event();
  test_key_details();
  test_enhanced_mode();
  test_table();
  test_finishing_during_a_paste();
  test_discarding_type_ahead();
  test_dropping_a_busy_decoder();
  puts("api_test: passed");
}
