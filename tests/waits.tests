// How long held bytes wait, and what comes of them when the wait expires.

import /keystroke { Waits }
import /src/helpers { alt, bind, ctrl, esc, key, letter, paste_end, paste_start, unknown }
import /src/replies { Osc }
import ./helpers/decoders { drain, escape_ms, new_decoder, sequence_ms, swapped_waits }
import ./helpers/editor { play, sample_table }
import ./helpers/noise { Cuts, noise, numbered, rows_from }

test "a lone Escape comes once, when its wait expires" {
  var decoder = new_decoder()
  expect decoder.wait_ms(0) == -1
  decoder.push(esc, 1000)
  expect decoder.wait_ms(1000) == 50 and decoder.wait_ms(1049) == 1
  expect drain(edit decoder, 1049) == []
  expect decoder.wait_ms(1050) == 0
  expect drain(edit decoder, 1050) == [key(:escape)]
  expect decoder.wait_ms(1050) == -1
  expect drain(edit decoder, 9999) == []
}

test "an ESC that's followed in time starts a sequence" {
  var decoder = new_decoder()
  decoder.push(esc, 0)
  decoder.push("[", 49)
  decoder.push("A", 98)
  expect decoder.wait_ms(98) == 0
  expect drain(edit decoder, 9999) == [key(:up)]
}

test "the timestamps decide, even if the editor didn't check in between" {
  var decoder = new_decoder()
  decoder.push(esc, 0)
  decoder.push("j{esc}", 50)
  decoder.push("j", 99)
  expect drain(edit decoder, 99) == [key(:escape), letter('j'), alt(:character('j'))]
}

test "an empty read doesn't start the wait again" {
  var decoder = new_decoder()
  decoder.push(esc, 0)
  decoder.push("", 40)
  expect drain(edit decoder, 50) == [key(:escape)]
}

test "with no wait, the bytes of one read still stay together" {
  var decoder = new_decoder(waits: Waits { escape_ms: 0, sequence_ms: 0 })
  decoder.push("{esc}[A{esc}", 7)
  expect drain(edit decoder, 7) == [key(:up), key(:escape)]
}

test "an unfinished sequence gets the longer wait" {
  var decoder = new_decoder()
  decoder.push("{esc}[1;", 0)
  expect decoder.wait_ms(0) == 500
  decoder.push("1A{esc}[1;", 499)
  decoder.push("a", 999)
  expect drain(edit decoder, 999) == [key(:up), unknown("{esc}[1;"), letter('a')]
}

test "the Linux console's F1 gets the longer wait before its last byte" {
  var decoder = new_decoder()
  decoder.push("{esc}[[", 0)
  decoder.push("Ax", 499)
  expect drain(edit decoder, 499) == [unknown("{esc}[[A"), letter('x')]
}

test "what's unfinished in the start of a row gets the longer wait" {
  row = each(concat(["{esc}{esc}[3~"]), concat([[0x9b], "3~"]), concat(["aé"]))
  var decoder = new_decoder([bind(row, :delete)])
  decoder.push(row[..row.size - 1], 0)
  decoder.push(row.last_items(1), 499)
  expect drain(edit decoder, 499) == [key(:delete)]
}

test "ESC [ [ in the start of a row isn't unfinished once another letter has followed it" {
  var decoder = new_decoder([bind("{esc}[[xy", :escape)])
  decoder.push("{esc}[[", 0)
  expect decoder.wait_ms(0) == 500
  decoder.push("x", 0)
  expect decoder.wait_ms(0) == 50
}

test "a row that may start a sequence gets Escape's wait" {
  var decoder = new_decoder([bind("{esc}[1", :home)])
  decoder.push("{esc}[1", 0)
  expect decoder.wait_ms(0) == 50
  expect drain(edit decoder, 50) == [key(:home)]

  // Once more of the sequence has come, it has as long to finish as with no table.
  decoder.push("{esc}[1;", 100)
  expect decoder.wait_ms(100) == 500
  decoder.push("5A", 599)
  expect drain(edit decoder, 599) == [ctrl(:up)]
}

test "a whole X10 report that starts a row has the shorter wait, though it ends like a character" {
  report = concat(["{esc}[M1", [0xf0, 0x9f]])
  var decoder = new_decoder([bind(concat([report, [0x98]]), :function(1))])
  decoder.push(report, 0)
  expect decoder.wait_ms(0) == escape_ms
  expect drain(edit decoder, escape_ms) is [:mouse(_)]
}

test "a character may stall until the longer wait expires, after any input and with any table" (
  picks: List<u8>,
  cuts: Cuts,
  missing: u8,
) {
  input = concat([noise(picks).cut_bytes(paste_start).0, "😀"])
  cut = input.size - 1 - missing % 3

  // A row that ended at the stall would make a key of what had come.
  rows = rows_from(input.last_items(8), cuts).filter(row => not input[..cut].ends_with(row))
  var decoder = new_decoder(numbered(rows))
  decoder.push(input[..cut], 0)

  // If its first bytes end an X10 report, they're no character, and nothing is unfinished.
  ends_report = input[..cut].last_items(6)
    is [0x1b, '[', 'M', 0 | 0x20..=0xff, 0 | 0x20..=0xff, 0 | 0x20..=0xff]
  decoder.push(input[cut..], if ends_report { escape_ms - 1 } else { sequence_ms - 1 })
  expect drain(edit decoder, 9999) == play(input, [], new_decoder(numbered(rows)))
}

test "an Escape gets its own wait after an unfinished sequence that's no string" {
  before = concat([each("{esc}[1;", "{esc}O1", "{esc}[M ")])
  var decoder = new_decoder()
  decoder.push(before, 0)
  decoder.push(esc, 100)
  expect drain(edit decoder, 149).all(event => event == unknown(before))
  expect decoder.wait_ms(149) == 1
  expect drain(edit decoder, 150).last() == key(:escape)

  decoder = new_decoder()
  decoder.push(before, 0)
  decoder.push(esc, 100)
  decoder.push("j", 300)
  expect drain(edit decoder, 300) == [unknown(before), key(:escape), letter('j')]
}

test "a string's terminator may be split, within Escape's wait" {
  var decoder = new_decoder()
  decoder.push("{esc}_ab{esc}", 0)
  decoder.push("\\j", 49)
  expect drain(edit decoder, 49) == [unknown("{esc}_ab{esc}\\"), letter('j')]
}

test "a reply may stall inside its terminator" {
  var decoder = new_decoder()
  decoder.push("{esc}]11;rgb:0/0/0{esc}", 0)
  expect decoder.wait_ms(0) == 500 and drain(edit decoder, 499) == []
  decoder.push("", 499)
  decoder.push("\\j", 499)
  expect drain(edit decoder, 499)
    == [:reply(:osc(Osc { code: 11, text: "rgb:0/0/0".bytes })), letter('j')]
}

test "a reply that stalls for the whole of its wait has its rest read as keys" {
  var decoder = new_decoder()
  decoder.push("{esc}]52;c;ab", 0)
  var late = copy decoder
  decoder.push("ZZ\u{7}", 499)
  expect drain(edit decoder, 9999) == [:reply(:osc(Osc { code: 52, text: "c;abZZ".bytes }))]
  late.push("ZZ\u{7}", 500)
  expect drain(edit late, 9999)
    == [unknown("{esc}]52;c;ab"), letter('Z'), letter('Z'), ctrl(:character('g'))]
}

test "a terminator may stall in a string that's inside a row" {
  row = bind("{esc}{esc}_a{esc}\\", :home)
  var decoder = new_decoder([row])
  decoder.push("{esc}{esc}_a{esc}", 0)
  decoder.push("\\", 499)
  expect drain(edit decoder, 499) == [key(:home)]
}

test "an Escape after a string's text is late, but isn't lost" {
  before = concat([esc, each("]", "P", "_", "^", "X"), each("a", "ab")])
  var decoder = new_decoder()
  decoder.push(concat([before, esc]), 0)
  expect drain(edit decoder, 499) == [] and decoder.wait_ms(499) == 1
  expect drain(edit decoder, 500) == [unknown(before), key(:escape)]
  decoder.push("\\", 500)
  expect drain(edit decoder, 9999) == [letter('\\')]
}

test "an ESC after a string's text is Alt only for a key within Escape's wait" {
  before = concat([each("{esc}]ab", "{esc}Pab")])
  var decoder = new_decoder()
  decoder.push(before, 0)
  decoder.push(esc, 100)
  var late = copy decoder
  decoder.push("j", 149)
  expect drain(edit decoder, 149) == [unknown(before), alt(:character('j'))]

  late_ms = each(150, 300)
  late.push("j\\", late_ms)
  expect drain(edit late, late_ms) == [unknown(before), key(:escape), letter('j'), letter('\\')]
}

test "an ESC after a string's text gets Escape's wait if that's the longer" {
  var decoder = new_decoder(waits: swapped_waits)
  decoder.push("{esc}]ab{esc}", 0)
  expect decoder.wait_ms(0) == 500
}

test "an ESC near a string keeps Escape's wait, unless it follows the string's text" {
  var decoder = new_decoder()
  decoder.push(
    each("{esc}]{esc}", "{esc}]ab{esc}{esc}", "{esc}]ab\u{7}{esc}", "{esc}]a\u{3}b{esc}"),
    0,
  )
  _ = drain(edit decoder, 0)
  expect decoder.wait_ms(0) == 50
}

// True if the last ESC in `bytes` opens a control string, and all that follows is its text.
fn ends_in_string_text(bytes: [u8]) -> Bool {
  last = bytes.cut_last(0x1b).1 else return false
  last is [']' | 'P' | '_' | '^' | 'X', _, ..]
    and last.all(byte => byte >= 0x20 or byte is 0x08..=0x0d)
}

test "an ESC at the end of any input adds one Escape, when its wait expires" (
  picks: List<u8>,
  cuts: Cuts,
) {
  lead = noise(picks).cut_bytes(paste_start).0
  rows = rows_from(concat([lead, esc, "[A"]), cuts)
  var decoder = new_decoder(numbered(rows))
  decoder.push(concat([lead, esc]), 0)
  wait = if ends_in_string_text(lead) or decoder.is_enhanced() { sequence_ms } else { escape_ms }
  var events = drain(edit decoder, wait - 1)
  expect decoder.wait_ms(wait - 1) == 1
  events.append(drain(edit decoder, wait))
  expect events == play(lead, [], new_decoder(numbered(rows))) + [key(:escape)]
  expect decoder.wait_ms(wait) == -1
}

test "after any input and a pause, Escape and the next key are intact" (picks: List<u8>) {
  var decoder = new_decoder(sample_table)
  decoder.push(noise(picks), 0)
  if decoder.is_pasting() { decoder.push(paste_end, 0) }
  _ = drain(edit decoder, sequence_ms)

  decoder.push(esc, sequence_ms)
  decoder.push("j", sequence_ms + escape_ms)
  expect drain(edit decoder, 9999) == [key(:escape), letter('j')]
}
