// Typing that's held behind a sequence or a row which is never finished.

import /keystroke { Waits }
import /src/events { Event }
import /src/helpers { bind, ctrl, esc, key, letter, paste_end, paste_start, pasted, unknown }
import ./helpers/decoders { drain, new_decoder, swapped_waits, usual_waits }
import ./helpers/editor { Read, gaps_ms, play_busy }
import ./helpers/noise { Cuts, numbered }

// F1 on a VT52 is ESC P, which also opens a string.
const vt52_table = [bind("jj", :escape), bind("\u{1b}P", :function(1))]

test "slow letters that are held behind a discarded sequence don't join" {
  var decoder = new_decoder([bind("jj", :escape)])
  decoder.push(each("{esc}^w", "{esc}]11;rgb:"), 0)
  decoder.discard_type_ahead()
  decoder.push("j", 300)
  later_ms = each(349, 350, 600)
  decoder.push("j", later_ms)
  events: List<Event> = if later_ms == 349 { [key(:escape)] } else { [letter('j'), letter('j')] }
  expect drain(edit decoder, 1100) == events and decoder.wait_ms(1100) == -1
}

test "letters behind a discarded string wait for a pause of the longer wait" {
  var decoder = new_decoder()
  decoder.push("{esc}^w", 0)
  decoder.discard_type_ahead()
  for now_ms in [300, 700, 1100] { decoder.push("y", now_ms) }
  expect drain(edit decoder, 1599) == []
  expect drain(edit decoder, 1600) == [letter('y'), letter('y'), letter('y')]
}

test "slow letters don't join behind a row that starts a sequence, unless that's finished" {
  var decoder = new_decoder(vt52_table)
  decoder.push("{esc}P", 0)
  decoder.push("j", 20)
  decoder.push("j", 320)
  var finished = copy decoder
  expect drain(edit decoder, 820) == [key(:function(1)), letter('j'), letter('j')]
  finished.push("{esc}\\", 620)
  expect drain(edit finished, 9999) == [:reply(:dcs("jj".bytes))]
}

test "held letters keep their pauses, however the sequence before them fails" {
  var decoder = new_decoder(vt52_table)
  decoder.push("{esc}Pj", 0)
  decoder.push("", 300)
  decoder.push("jj", 300)
  events = [key(:function(1)), letter('j'), key(:escape)]
  var finished = copy decoder
  finished.finish()
  expect drain(edit finished, 300) == events

  (rest, event) =
    each((concat(["\u{3}"]), ctrl(:character('c'))), (concat([paste_start, paste_end]), pasted("")))
  decoder.push(rest, 600)
  expect drain(edit decoder, 600) == events[..] + [event]
}

test "slow letters don't join behind the start of a row, in enhanced mode" {
  rows = ["{esc}jjk", "jj"]
  var decoder = new_decoder(rows.map(row => bind(row, :home)), is_enhanced: true)
  decoder.push("{esc}j", 0)
  decoder.push("j", 300)
  var finished = copy decoder
  expect drain(edit decoder, 800) == [key(:escape), letter('j'), letter('j')]
  finished.push("k", 600)
  expect drain(edit finished, 600) == [key(:home)]
}

test "a character that's held behind a sequence may still stall" {
  var decoder = new_decoder(vt52_table)
  decoder.push([0x1b, 'P', 0xc3], 0)
  decoder.push([0xa9], 499)
  expect drain(edit decoder, 999) == [key(:function(1)), letter('é')]
}

test "pauses don't split a sequence that's reported as unknown" {
  var decoder = new_decoder(vt52_table)
  decoder.push("{esc}^j", 0)
  decoder.push("j", 300)
  expect drain(edit decoder, 800) == [unknown("{esc}^jj")]
}

test "with no wait for a key, held letters join only if they came in one read" {
  var decoder = new_decoder(vt52_table, Waits { escape_ms: 0, sequence_ms: 500 })
  decoder.push("{esc}Pjjj", 0)
  decoder.push("j", 0)
  expect drain(edit decoder, 500) == [key(:function(1)), key(:escape), letter('j'), letter('j')]
}

test "a pause that ends one wait among held bytes ends it for all that were waiting" {
  rows = [concat([esc, "P"]), concat([[0x9b], "jk"]), concat(["jj"])]
  bindings = rows.map(bytes => bind(bytes, :home))
  var decoder = new_decoder(bindings, swapped_waits, is_enhanced: true)
  decoder.push([0x1b, 'P', 0x9b, 'j'], 0)
  decoder.push("j", 50)
  expect drain(edit decoder, 550) == [key(:home), unknown([0x9b]), letter('j'), letter('j')]
}

// What makes the decoder hold the typing that follows it, though it's never finished.
type Blocker = discarded_string | row_that_opens_string | start_of_long_row

const typing: List<Text> = ["j", "j", "k", "é", "€"]

test "typing that's held behind anything gives the events that it would by itself" (
  picks: List<u8>,
  cuts: Cuts,
  timing: List<Read>,
  blocker: Blocker,
  is_enhanced: Bool,
) {
  typed = concat(["j", picks.flat_map(pick => concat([typing[Int(pick) % typing.size]]))])
  input = concat([typed, each("", "\u{3}j", "{esc}[A", "{paste_start}y{paste_end}")])
  reads = timing.first_items(typed.size / 2)
    .map(read => Read { size: read.size % 2 + 1, gap_ms: gaps_ms[Int(read.gap_ms) % gaps_ms.size] })

  var rows: List<List<u8>> = [concat([esc, "P"]), concat([esc, typed, "x"])]
  for cut in cuts {
    rows.push(typed[Int(cut.start) % typed.size..].first_items(cut.size % 4 + 1))
  }

  waits = each(usual_waits, swapped_waits)
  var alone = new_decoder(numbered(rows), waits)

  // The blocker has to get the longer wait, or it would expire and hold nothing.
  alone.set_enhanced(is_enhanced or blocker is :start_of_long_row or waits != usual_waits)

  var behind = copy alone, events = List<Event>()
  start_ms = Int(reads.first()?.gap_ms else 0)
  match blocker {
    :discarded_string => {
      behind.push("{esc}^w", start_ms)
      behind.discard_type_ahead()
    }
    :row_that_opens_string => {
      behind.push("{esc}P", start_ms)
      events.push(key(:function(1)))
    }
    :start_of_long_row => {
      behind.push(esc, start_ms)
      events.push(key(:escape))
    }
  }

  expect play_busy(input, reads, behind) == events + play_busy(input, reads, alone)
}
