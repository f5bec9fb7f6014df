// Plays a terminal, for drawn tests. It's written from xterm's "Control Sequences", ECMA-48 and
// kitty's protocol, and shares no code with the decoder.

import /src/cursor { Position }
import /src/events { DetailedEvent, Event }
import /src/helpers { esc, letter, paste_end, paste_start, pasted, unknown }
import /src/keys { Key, KeyCode, KeyDetails, Modifiers }
import /src/mouse { Button, Mouse }
import /src/replies { Mode, ModeState, Osc, Reply, WindowSize }
import ./noise { noise }

// xterm's code for each button.
const buttons: List<(Int, Button)> = [
  (0, :left),
  (1, :middle),
  (2, :right),
  (64, :wheel_up),
  (65, :wheel_down),
  (66, :wheel_left),
  (67, :wheel_right),
  (128, :back),
  (129, :forward),
  (130, :button_10),
  (131, :button_11),
]

// Returns how a report spells a row or a column that may be left out, and the nearest one there is.
pub fn spell(place: Int?) -> (Text, Int) {
  number = place else return ("", 1)
  ("{number}", max(number, 1))
}

pub type Answer =
  | status(u32)
  | flags(u32)
  | mode(u32, Bool, ModeState)
  | window(u16, u16)
  | attributes(Bool, List<u32>)

// Returns what follows ESC [ in a terminal's answer, and the reply that it should become.
fn encode_answer(answer: Answer) -> (Text, Reply) {
  match answer {
    :status(status) => ("{status}n", :device_status(status))
    :flags(flags) => ("?{flags}u", :keyboard_flags(flags))
    :mode(number, is_private, state) => {
      marker = if is_private { "?" } else { "" }
      ("{marker}{number};{decrpm_code(state)}$y", :mode(Mode { number, is_private, state }))
    }
    :window(height, width) => ("8;{height};{width}t", :window_size(WindowSize { height, width }))
    :attributes(is_primary, sent) => {
      numbers = sent.map(number => Int(number))
      text = sent.map(number => "{number}").join(";")
      if is_primary { return ("?{text}c", :primary_attributes(numbers)) }
      (">{text}c", :secondary_attributes(numbers))
    }
  }
}

table decrpm_code(state: ModeState) -> Int {
  :not_recognized    => 0
  :set               => 1
  :reset             => 2
  :permanently_set   => 3
  :permanently_reset => 4
}

fn mask_of(held: Modifiers) -> Int {
  Int(held.shift) + 2 * Int(held.alt) + 4 * Int(held.ctrl) + 8 * Int(held.meta)
}

pub table Action | code: Int {
  press          | 1
  repeat         | 2
  release        | 3
}

pub data KittyKey {
  code: Char,
  shifted: Char?,
  base: Char?,
  held: Modifiers,
  action: Action,
  text: List<Char>,
}

// Replaces a control, or a code point where kitty numbers its extra keys.
fn printable(character: Char) -> Char {
  if Int(character) is 0..=31 | 127..=159 | 0xe000..=0xf8ff { 'é' } else { character }
}

fn spell_code(character: Char?) -> Text {
  character.map(known => "{Int(printable(known))}") else ""
}

pub fn encode_kitty_key(sent: KittyKey) -> (List<u8>, DetailedEvent) {
  codes = "{spell_code(sent.code)}:{spell_code(sent.shifted)}:{spell_code(sent.base)}"
  points = sent.text.map(character => spell_code(character)).join(":")
  bytes = concat(["{esc}[{codes};{mask_of(sent.held) + 1}:{sent.action.code};{points}u"])

  struck = Key { code: :character(printable(sent.code)), modifiers: sent.held }
  event: Event = if sent.action is :release { :key_release(struck) } else { :key(struck) }
  details = KeyDetails {
    is_repeat: sent.action is :repeat,
    shifted: sent.shifted.map(character => KeyCode.character(printable(character))),
    base: sent.base.map(character => KeyCode.character(printable(character))),
    text: sent.text.map(character => "{printable(character)}").join(""),
  }

  (bytes, DetailedEvent { event, details })
}

pub type Sent =
  | typed(Char)
  | arrow(Modifiers)
  | kitty_key(KittyKey)
  | click(u16, u16)
  | mouse_release(u8, Modifiers, Int?, Int?)
  | position(u16, u16)
  | answer(Answer)
  | color(u32)
  | paste(List<u8>)
  | strange_sequence(List<u8>, u8)
  | strange_string(Text)

// Returns the bytes that a terminal sends, and the event that they should become.
pub fn encode(sent: Sent) -> (List<u8>, Event) {
  match sent {
    :typed(any_character) => {
      character = if any_character < ' ' or any_character == '\u{7f}' { 'é' } else { any_character }
      (concat(["{character}"]), letter(character))
    }
    :arrow(held) =>
      (concat(["{esc}[1;{mask_of(held) + 1}D"]), :key(Key { code: :left, modifiers: held }))
    :kitty_key(struck) => {
      (bytes, detailed) = encode_kitty_key(struck)
      (bytes, detailed.event)
    }
    :click(row, column) => {
      bytes = concat(["{esc}[<2;{column};{row}M"])
      if row == 0 or column == 0 { return (bytes, unknown(bytes)) }
      click = Mouse { action: :press, button: :right, row, column, modifiers: Modifiers {} }
      (bytes, :mouse(click))
    }
    :mouse_release(pick, held, sent_row, sent_column) => {
      (code, button) = buttons[Int(pick) % buttons.size]
      mask = 4 * Int(held.shift) + 8 * Int(held.alt) + 16 * Int(held.ctrl)
      (row_text, row) = spell(sent_row)
      (column_text, column) = spell(sent_column)
      modifiers = Modifiers { ..held, meta: false }
      release = Mouse { action: :release, button, row, column, modifiers }
      (concat(["{esc}[<{code + mask};{column_text};{row_text}m"]), :mouse(release))
    }
    :position(row, column) => {
      position = Position { row: max(row, 1), column: max(column, 1) }
      (concat(["{esc}[?{row};{column}R"]), :reply(:cursor_position(position)))
    }
    :answer(answer) => {
      (text, reply) = encode_answer(answer)
      (concat(["{esc}[{text}"]), :reply(reply))
    }
    :color(rgb) => {
      text = concat(["#{Int(rgb).hex(8)}"])
      (concat(["{esc}]11;", text, "{esc}\\"]), :reply(:osc(Osc { code: 11, text })))
    }
    :paste(picks) => {
      text = noise(picks).cut_bytes(paste_end).0
      (concat([paste_start, text, paste_end]), pasted(text))
    }
    :strange_sequence(body, final) => {
      bytes = concat(["{esc}[=", body.map(byte => 0x20 + byte % 32), [0x40 + final % 63]])
      (bytes, unknown(bytes))
    }
    :strange_string(text) => {
      bytes = concat(["{esc}_", text.bytes.filter(byte => byte >= 0x20), "{esc}\\"])
      (bytes, unknown(bytes))
    }
  }
}
