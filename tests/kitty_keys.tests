// Keys in kitty's protocol, and their details.

import /src/events { DetailedEvent, Event, plain }
import /src/helpers { bind, ctrl, esc, flags_reply, key, key_release, letter, unknown }
import /src/keys { Key, KeyCode, KeyDetails, Modifiers }
import ./helpers/decoders { drain, events_of, new_decoder }
import ./helpers/editor { sample_table }
import ./helpers/terminal { KittyKey, encode_kitty_key }

fn detailed_events_of(input: [u8]) -> List<DetailedEvent> {
  var decoder = new_decoder(), events = List<DetailedEvent>()
  decoder.push(input, 0)
  while decoder.next_detailed(0) is some(event) { events.push(event) }
  events
}

fn repeated(event: Event) -> DetailedEvent {
  DetailedEvent { event, details: KeyDetails { is_repeat: true } }
}

test "a key's release is an event of its own" {
  expect events_of("{esc}[57414u{esc}[57414;1:3ux")
    == [key(:enter), :key_release(Key { code: :enter }), letter('x')]
}

test "a key is pressed, repeats and is released" {
  expect detailed_events_of("{esc}[1;5A{esc}[1;5:2A{esc}[1;5:3A{esc}[3;1:3~{esc}[27;:3ux") == [
    plain(ctrl(:up)),
    repeated(ctrl(:up)),
    plain(key_release(:up, Modifiers { ctrl: true })),
    plain(key_release(:delete)),
    plain(key_release(:escape)),
    plain(letter('x')),
  ]
}

test "alternates and text come beside the key, which next gives without them" {
  shift_a = Event.key(Key { code: :character('a'), modifiers: Modifiers { shift: true } })
  es = KeyCode.character('\u{441}')
  (rest, event, details) = each(
    ("97:65;2;65u", shift_a, KeyDetails { shifted: :character('A'), text: "A" }),
    ("1089::99;5u", ctrl(es), KeyDetails { base: :character('c') }),
    (
      "1089::99;5:3u",
      key_release(es, Modifiers { ctrl: true }),
      KeyDetails { base: :character('c') },
    ),
    ("0;;26085:26412u", letter('\u{65e5}'), KeyDetails { text: "日本" }),
    ("27::57358u", key(:escape), KeyDetails {}),
  )

  expect detailed_events_of("{esc}[{rest}") == [DetailedEvent { event, details }]
  expect events_of("{esc}[{rest}") == [event]
}

test "kitty's keypad gives ordinary keys" {
  input = "{esc}[57414u{esc}[57399;129u{esc}[57416u{esc}[57419;5:2u{esc}[57398u{esc}[57427~"
  expect detailed_events_of(input) == [
    plain(key(:enter)),
    plain(letter('0')),
    plain(letter(',')),
    repeated(ctrl(:up)),
    plain(key(:function(35))),
    plain(key(:begin)),
  ]
}

test "xterm's own form doesn't have kitty's extra keys" {
  expect events_of("{esc}[27;1;57414~") == [unknown("{esc}[27;1;57414~")]
}

test "what kitty's protocol doesn't allow is one unknown event" {
  rest = each(
    "57441;2u",
    "0u",
    "97;1:4u",
    "97:65:97:1u",
    "97;1;97;1u",
    "97;1;27u",
    "97;1;97::98u",
    "97;1;55296u",
    "97;17:3u",
    "3:4~",
  )
  expect events_of("{esc}[{rest}x") == [unknown("{esc}[{rest}"), letter('x')]
}

test "with kitty's flag 1 alone, text and rows need no details" {
  var decoder = new_decoder([bind("jj", :escape)])
  decoder.push("{esc}[?1u:A日本jj", 0)
  expect drain(edit decoder, 0)
    == [flags_reply(1), letter(':'), letter('A'), letter('日'), letter('本'), key(:escape)]
}

test "with all five of kitty's flags, text is only in the details, and a row of letters misses" {
  input = "{esc}[59:58;2;58u{esc}[97;65;65u{esc}[0;;26085:26412u"
  expect detailed_events_of(input).map(detailed => detailed.details.text).join("") == ":A日本"

  var decoder = new_decoder([bind("jj", :escape)])
  decoder.push("{esc}[106;;106u{esc}[106;;106u", 0)
  expect drain(edit decoder, 0) == [letter('j'), letter('j')]
}

test "a key in kitty's protocol has the details that were sent, in either mode" (
  sent: KittyKey,
  is_enhanced: Bool,
) {
  (bytes, detailed) = encode_kitty_key(sent)
  var decoder = new_decoder(sample_table, is_enhanced: is_enhanced)
  decoder.push(bytes, 0)
  expect decoder.next_detailed(0) == detailed and decoder.wait_ms(0) == -1
}
