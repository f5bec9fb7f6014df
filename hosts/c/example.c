#include <stdio.h>
#include "keystroke.h"

int main(void) {
  // The table adds to xterm's sequences, or overrides them. This row is the Linux console's F1.
  keystroke_Binding table[] = {
      {{(const uint8_t *)"\033[[A", 4}, {.code = {.kind = keystroke_KeyCode_function, .function = 1}}},
  };
  keystroke_Waits waits = {.escape_ms = 50, .sequence_ms = 500};
  keystroke_DecoderOrProblem made = keystroke_Decoder_new((keystroke_BindingSlice){table, 1}, &waits);
  if (made.kind != keystroke_DecoderOrProblem_ok) return 1;
  keystroke_Decoder *decoder = &made.ok;

  // An ESC arrives at 1000 ms. It may start a sequence, so at 1010 ms the decoder is still waiting.
  keystroke_Decoder_push(decoder, (keystroke_Bytes){(const uint8_t *)"\033", 1}, 1000);
  printf("wait %d ms\n", keystroke_Decoder_wait_ms(decoder, 1010));

  // Nothing more has come by 1050 ms, so it was the Escape key.
  for (keystroke_EventOrNone next; (next = keystroke_Decoder_next(decoder, 1050)).is_some;) {
    keystroke_Event *event = &next.value;
    if (event->kind == keystroke_Event_key && event->key.code.kind == keystroke_KeyCode_escape) puts("Escape");
    keystroke_drop_Event(event);
  }
  keystroke_drop_Decoder(decoder);
}
