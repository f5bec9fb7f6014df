// A lemma that looks inside a Decoder.

part of keystroke

proof fn escape_is_released(decoder: Decoder) {
  require decoder.holds_escape()
  claim decoder.decoding().reading.flushed(decoder.keymap()).events == decoder.events_up_to_escape()

  before = decoder.decoding().reading.without_last(1)
  last_byte_has_no_pause(decoder.keymap(), decoder.decoding().reading)
  escape_comes_last(decoder.keymap(), before)
}
