// What switches enhanced mode, and what it changes.

import /src/events { plain }
import /src/helpers {
  alt, bind, ctrl, cursor_at, esc, flags_reply, key, letter, paste_end, paste_start, pasted,
  unknown,
}
import /src/keymap { Binding }
import /src/keys { Key }
import ./helpers/decoders { drain, new_decoder, sequence_ms, swapped_waits, usual_waits }
import ./helpers/editor { Read, in_time, play, sample_table }
import ./helpers/terminal { Sent, encode }

test "a flags reply switches enhanced mode on if it has flag 1 or 8, and otherwise off" {
  flags = each(0..32)
  var decoder = new_decoder()
  expect not decoder.is_enhanced()
  decoder.set_enhanced(each(false, true))
  decoder.push("{esc}[?{flags}u", 0)
  expect decoder.is_enhanced() == not [0, 2, 4, 6, 16, 18, 20, 22].has(flags)
  expect drain(edit decoder, 0) == [flags_reply(flags)]
}

test "no other input switches enhanced mode, even a flags reply that's pasted or is a row" {
  (is_on, flags) = each((false, 1), (true, 0))
  row = bind("{esc}[?{flags + 2}u", :home)
  var decoder = new_decoder([row], is_enhanced: is_on)
  decoder.push("{paste_start}{esc}[?{flags}u{paste_end}{esc}[>{flags}u{esc}[?u{esc}[27u", 0)
  decoder.push(concat([row.bytes, "{esc}[?{flags}c{esc}"]), 0)
  _ = drain(edit decoder, 9999)
  decoder.finish()
  expect decoder.is_enhanced() == is_on
}

test "a switch of mode by hand changes a wait without restarting it" {
  var decoder = new_decoder()
  decoder.push(esc, 0)
  decoder.set_enhanced(true)
  expect decoder.wait_ms(20) == 480
  decoder.set_enhanced(false)
  expect decoder.wait_ms(30) == 20 and drain(edit decoder, 49) == []
  expect drain(edit decoder, 50) == [key(:escape)] and drain(edit decoder, 9999) == []
}

test "a switch of mode by hand applies to what's held, and not to what's decoded" {
  var decoder = new_decoder()
  decoder.push("{esc}j{esc}O", 0)
  decoder.set_enhanced(true)
  expect drain(edit decoder, 500) == [alt(:character('j')), key(:escape), letter('O')]

  decoder.push("{esc}j{esc}O", 1000)
  decoder.set_enhanced(false)
  expect drain(edit decoder, 1050) == [key(:escape), letter('j'), alt(:character('O'))]
}

test "ESC isn't Alt from the byte after one flags reply to the byte after the next" {
  input = "{esc}j{esc}[?8u{esc}j{esc}[106;3u{esc}[?6u{esc}j".into_bytes()
  var decoder = new_decoder()
  for piece in input.chunks(each(1, 99)) { decoder.push(piece, 0) }
  alt_j = alt(:character('j'))
  expect drain(edit decoder, 0)
    == [alt_j, flags_reply(8), key(:escape), letter('j'), alt_j, flags_reply(6), alt_j]

  decoder = new_decoder()
  decoder.push("{paste_start}{esc}[?1u{paste_end}{esc}j", 0)
  expect drain(edit decoder, 0) == [pasted("{esc}[?1u"), alt_j] and not decoder.is_enhanced()
}

test "in enhanced mode, the bytes after an ESC that would have been Alt are read as usual" {
  var decoder = new_decoder([bind("jj", :home)], is_enhanced: true)
  (rest, events) = each(
    ("é", [letter('é')][..]),
    ("\r", [key(:enter)][..]),
    ("jj", [key(:home)][..]),
    ("[\r", [letter('['), key(:enter)][..]),
    ("O", [letter('O')][..]),
    ("P\u{1b}", [letter('P'), key(:escape)][..]),
  )

  decoder.push("{esc}{rest}", 0)
  expect drain(edit decoder, 9999) == [key(:escape)] + events
}

test "rows still win in enhanced mode, and one with no ESC keeps its wait" {
  alt_left = Binding { bytes: "\u{1b}b", key: Key { code: :left }.with_alt() }
  var decoder = new_decoder([alt_left, bind("jj", :escape)], is_enhanced: true)
  decoder.push(esc, 0)
  decoder.push("b", 300)
  expect drain(edit decoder, 300) == [alt(:left)]
  decoder.push("j", 1000)
  expect decoder.wait_ms(1000) == 50 and drain(edit decoder, 1049) == []
  expect drain(edit decoder, 1050) == [letter('j')]
  decoder.finish()
  expect decoder.is_enhanced()
}

test "in enhanced mode, Escape's sequence may stall just after its ESC" {
  var decoder = new_decoder()
  decoder.push("{esc}[?1u{esc}", 0)
  expect drain(edit decoder, 0) == [flags_reply(1)]
  expect decoder.is_enhanced() and decoder.wait_ms(0) == 500

  var alone = copy decoder
  expect drain(edit alone, 499) == []
    and drain(edit alone, 500) == [key(:escape)]
    and drain(edit alone, 9999) == []

  decoder.push("[", 499)
  var cut_short = copy decoder
  expect drain(edit cut_short, 998) == []
    and drain(edit cut_short, 999) == [key(:escape), letter('[')]

  decoder.push("27u", 998)
  expect drain(edit decoder, 998) == [key(:escape)] and drain(edit decoder, 9999) == []
}

test "in enhanced mode, the longer of the waits goes to held bytes with an ESC anywhere in them" {
  waits = each(usual_waits, swapped_waits)
  var decoder = new_decoder([bind("j\u{1b}ab", :home)], waits, is_enhanced: true)
  var other = copy decoder
  decoder.push(each("{esc}", "{esc}[1;", "{esc}]a{esc}", "j{esc}a"), 0)
  expect decoder.wait_ms(0) == 500
  other.push([0xc3], 0)
  expect other.wait_ms(0) == waits.sequence_ms
}

test "in enhanced mode, any byte may join an ESC after a string's text" {
  var decoder = new_decoder(is_enhanced: true)
  decoder.push("{esc}]ab{esc}", 0)
  decoder.push("[A", 499)
  expect drain(edit decoder, 499) == [unknown("{esc}]ab"), key(:up)]
}

test "in enhanced mode, all that a terminal sends may stall anywhere" (
  script: List<Sent>,
  reads: List<Read>,
) {
  // A flags reply could switch the mode off.
  kept = script.filter(sent => sent is not :answer(:flags(_)))
  input = kept.flat_map(sent => encode(sent).0)
  events = kept.map(sent => encode(sent).1)
  var decoder = new_decoder(sample_table, is_enhanced: true)
  expect play(input, in_time(reads, sequence_ms), decoder) == events
  expect play(input, List.filled(input.size, Read { size: 1, gap_ms: sequence_ms - 1 }), decoder)
    == events
}

test "in enhanced mode, a position in the first row is never F3" {
  var decoder = new_decoder(is_enhanced: true)
  decoder.expect_cursor_position()
  decoder.push("{esc}O1;5R{esc}[1;5R{esc}[1;2R{esc}[13;5~", 0)
  expect drain(edit decoder, 0)
    == [ctrl(:function(3)), cursor_at(1, 5), cursor_at(1, 2), ctrl(:function(3))]
  decoder.set_enhanced(false)
  decoder.push("{esc}[1;5R", 0)
  expect drain(edit decoder, 0) == [ctrl(:function(3))]
}

test "in enhanced mode, a row takes any sequence but a first-row position, and has no details" {
  (rest, event) = each(
    ("1;2R", cursor_at(1, 2)),
    ("1;80R", cursor_at(1, 80)),
    (";2R", cursor_at(1, 2)),
    ("2;2R", key(:home)),
    ("?1;2R", key(:home)),
    ("R", key(:home)),
    ("97:65;2:2;65u", key(:home)),
    ("97;1:3u", key(:home)),
  )

  row = bind("{esc}[{rest}", :home)
  var decoder = new_decoder([row], is_enhanced: true)
  decoder.push(row.bytes, 0)
  expect decoder.next_detailed(0) == plain(event) and decoder.wait_ms(0) == -1
}
