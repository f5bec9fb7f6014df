// Keys, replies and other sequences of which only a part has come at a discard.

import /keystroke { Decoder }
import /src/events { Event }
import /src/helpers {
  alt, bind, ctrl, cursor_at, esc, flags_reply, is_paste_or_reply, key, letter, paste_end,
  paste_start, pasted, unknown,
}
import ./helpers/decoders { drain, escape_ms, events_of, new_decoder, sequence_ms }
import ./helpers/editor { Read, gaps_ms, play, play_busy }
import ./helpers/noise { Cut, Cuts, is_accepted, noise, numbered, rows_from }

// Pushes `before` at 0 ms, discards, pushes `after`, and returns all the events that ever come.
fn around_discard(
  take start: Decoder,
  before: [u8],
  after: [u8],
  later_ms: Int = 1,
) -> List<Event> {
  var decoder = start
  decoder.push(before, 0)
  decoder.discard_type_ahead()
  expect decoder.wait_ms(0) == -1
  decoder.push(after, later_ms)
  drain(edit decoder, 9999)
}

test "a reply that a discard cuts is still reported" {
  reply = concat([esc, each("[?2026;1$y", "[24;1R", "[?1u", "]11;rgb:0/0/0{esc}\\", "Pyes\u{7}")])
  cut = each(1..reply.size)
  var decoder = new_decoder(is_enhanced: each(false, true))
  expect around_discard(decoder, reply[..cut], concat([reply[cut..], "n"]))
    == events_of(reply) + [letter('n')]
}

test "a cursor position uses up its answer, however many discards cut it" {
  var decoder = new_decoder()
  decoder.expect_cursor_position()
  for byte in "{esc}[1;5R".bytes {
    decoder.push([byte], 0)
    decoder.discard_type_ahead()
  }

  decoder.push("{esc}[1;5R", 0)
  expect drain(edit decoder, 0) == [cursor_at(1, 5), ctrl(:function(3))]
}

test "a cut cursor answer with no semicolon uses up the answer that's due" {
  var decoder = new_decoder()
  decoder.expect_cursor_position()
  expect around_discard(decoder, "{esc}[5", "R{esc}[1;5R") == [cursor_at(5, 1), ctrl(:function(3))]
}

test "a flags reply that a discard cuts switches the mode for the bytes after it" {
  expect around_discard(new_decoder(is_enhanced: true), "{esc}[?2", "u{esc}[")
    == [flags_reply(2), alt(:character('['))]
}

test "a reply in a row that's cut comes once, and the rest of that row still goes" {
  var decoder = new_decoder([bind("{esc}[0nay", :escape)])
  decoder.push("{esc}[0n", 0)
  decoder.discard_type_ahead()
  expect drain(edit decoder, 0) == [:reply(:device_status(0))]
  expect around_discard(decoder, "a", each("yn", "n")) == [letter('n')]
}

test "a cut row with a reply in it is a key, unless the reply was whole at the discard" {
  decoder = new_decoder([bind("{esc}[0ny", :escape)])
  expect around_discard(decoder, "{esc}[0", "nyx") == [letter('x')]

  var later = copy decoder
  later.push("{esc}[0n", 0)
  later.discard_type_ahead()
  later.push("yx", 1)
  expect drain(edit later, 9999) == [:reply(:device_status(0)), letter('x')]
}

// Expects nothing of `input` if its rest comes at `later_ms`, after a discard at `cut`. A letter is
// kept, whether it comes with that rest or just after it.
fn expect_goes_whole(start: Decoder, input: [u8], cut: Int, later_ms: Int) {
  (before, rest) = (input[..cut], input[cut..])
  expect around_discard(start, before, rest, later_ms) == []
  expect around_discard(start, before, concat([rest, "n"]), later_ms) == [letter('n')]

  var decoder = copy start
  decoder.push(before, 0)
  decoder.discard_type_ahead()
  decoder.push(rest, later_ms)
  decoder.push("n", later_ms + 1)
  expect drain(edit decoder, 9999) == [letter('n')]
}

test "a sequence that's no reply goes whole wherever a discard cuts it, in either mode" {
  keys = ["[A", "[1~", "[3~", "[1;5A", "[121u", "OP", "Ok", "Oy"]
  others = ["[121;1:3u", "[<0;3;4M", "[M yy", "[99y", "_y\u{1b}\\"]
  is_enhanced = each(false, true)
  has_row = each(false, true)
  start =
    new_decoder(if has_row { [bind("\u{1b}[1", :escape)] } else { [] }, is_enhanced: is_enhanced)

  for rest in keys[..] + others[..] {
    input = concat([esc, rest])
    for cut in 1..input.size {
      // What has come may be a key already, and then has the shorter wait outside enhanced mode.
      is_key = cut <= 2 or has_row and input[..cut] == "{esc}[1"
      last_ms = if is_key and not is_enhanced { 49 } else { 499 }
      for later_ms in [1, 49, last_ms] { expect_goes_whole(start, input, cut, later_ms) }
    }
  }
}

test "a key with Alt goes whole wherever a discard cuts it" {
  input = concat([esc, each("y", "é", "€")])
  start = each(new_decoder(), new_decoder([bind("{esc}[1", :escape)]))
  expect_goes_whole(start, input, each(1..input.size), each(1, 49))
}

test "a row that begins with an ESC goes whole wherever a discard cuts it, in either mode" {
  rows = [bind("{esc}{esc}[A", :home), bind("{esc}?y", :home)]
  input = rows[each(0, 1)].bytes
  start = new_decoder(rows, is_enhanced: each(false, true))
  expect_goes_whole(start, input, each(1..input.size), each(1, 49))
}

test "a character goes whole wherever a discard cuts it, in either mode" {
  expect_goes_whole(new_decoder(is_enhanced: each(false, true)), "😀", each(1..4), 1)
}

test "in enhanced mode, a character after an ESC only goes if some of it came before the discard" {
  start = new_decoder(is_enhanced: true)
  expect around_discard(start, esc, "€") == [letter('€')]
  expect_goes_whole(start, "{esc}€", each(2, 3), 1)
}

test "the editor isn't woken for the rest of a cut key, though more could still join it" {
  rows = ["{esc}?y", "{esc}?yy", "{esc}[1", "{esc}Pab"]
  var decoder = new_decoder(rows.map(row => bind(row, :home)))
  decoder.push(esc, 0)
  decoder.discard_type_ahead()
  decoder.push(each("[", "O", "]", "?", "?y", "[1", "Pab"), 1)
  expect decoder.wait_ms(1) == -1 and decoder.wait_ms(9999) == -1

  (later, events) = each(
    (concat([""]), List<Event>()[..]),
    (concat(["\u{3}"]), [ctrl(:character('c'))][..]),
    (concat([esc]), [key(:escape)][..]),
    (concat([paste_start, "y", paste_end]), [pasted("y")][..]),
  )

  decoder.push(later, 2)
  decoder.finish()
  expect drain(edit decoder, 2) == events
}

test "a cut key goes whole even if it was held as part of a row that then fails" {
  (before, after) = each(("", "y"), ("", "Oy"), ("[", "B"))
  (lead, row) = each((esc, "\u{1b}\u{1b}[A"), ("j", "j\u{1b}[A"))
  expect around_discard(new_decoder([bind(row, :escape)]), "{lead}{esc}{before}", "{after}n")
    == [letter('n')]
}

test "a cut key that was held as part of a row has that row's wait" {
  var decoder = new_decoder([bind(concat([[0xff], "{esc}Ox"]), :escape)])
  decoder.push([0xff, 0x1b], 0)
  var kept = copy decoder
  kept.push("O", 1)
  kept.push("y", 300)
  expect drain(edit kept, 300) == [unknown([0xff]), letter('9')]

  decoder.discard_type_ahead()
  decoder.push("O", 1)
  decoder.push("yn", 300)
  expect drain(edit decoder, 9999) == [letter('n')]
}

test "whatever is one key and begins with an ESC leaves nothing after a discard that cuts it" (
  picks: List<u8>,
  more: List<u8>,
  cuts: Cuts,
  is_enhanced: Bool,
  gap_ms: u16,
) {
  input = concat([esc, noise(picks).first_items(5), noise(more).first_items(4), "y"])
  for size in 2..=input.size {
    // The last row is the key itself, and the others may overlap it in any way.
    for all_cuts in [cuts, cuts + [Cut { start: 0, size: u8(size) }]] {
      var start = new_decoder(numbered(rows_from(input, all_cuts)), is_enhanced: is_enhanced)
      if play(input[..size], [], start) is not [:key(_)] or input.contains(paste_start) { continue }
      later = play(input[size..], [], start)
      events = play(input[..size], [], start) + later
      for cut in 1..size {
        var decoder = copy start
        decoder.push(input[..cut], 0)
        stall = [Read { size: 0, gap_ms: gap_ms % (2 * escape_ms) }]
        if decoder.wait_ms(stall[0].gap_ms) == 0 { continue }
        if play(input[cut..], stall, decoder) != events { continue }
        decoder.discard_type_ahead()

        // A row may have a whole reply in it. The discard keeps that, and it may switch the mode.
        if decoder.next(0) is some(:reply(_)) { continue }
        expect play(input[cut..], stall, decoder) == later
      }
    }
  }
}

test "a cut key that's held behind part of a row leaves nothing, however its bytes stall" (
  picks: List<u8>,
  timing: List<u8>,
  is_enhanced: Bool,
) {
  before = concat([each(concat(["j"]), concat([[0xff]])), noise(picks).first_items(3)])
  sent = concat([esc, each("y", "Oy", "[3~", "€")])
  row = concat([before, sent[..each(2..=sent.size)], "x"])
  if not is_accepted(row) { return }
  var start = new_decoder([bind(row, :function(1))], is_enhanced: is_enhanced)
  earlier = play(before, [], start)
  start.push(before, 0)

  // Each byte of the key comes by itself, and an n comes with the last.
  input = concat([sent, "n"])
  reads = List.filled_by(sent.size, at => Read {
    size: 1,
    gap_ms: gaps_ms[Int(timing.get(at) else 0) % gaps_ms.size],
  })

  if play_busy(input, reads, start) != earlier + play(input, []) { return }

  for cut in 1..sent.size {
    var decoder = copy start, now = 0
    for at, read in reads {
      if at == cut { decoder.discard_type_ahead() }
      now += read.gap_ms
      decoder.push(input[at..at + 1], now)
    }

    decoder.push("n", now)
    expect drain(edit decoder, now + sequence_ms)
      == earlier.filter(event => is_paste_or_reply(event)) + [letter('n')]
  }
}

test "a byte that isn't the rest of a cut key, or is too late for it, is kept" {
  y = [letter('y')]
  expect around_discard(new_decoder(), esc, "y", 50) == y
  expect around_discard(new_decoder(), "{esc}O", "y", 50) == y
  expect around_discard(new_decoder(is_enhanced: true), esc, "y", 1) == y
  expect around_discard(new_decoder([bind("{esc}?p", :escape)]), "{esc}?", "y", 1) == y
  expect around_discard(new_decoder([bind("yy", :escape)]), "y", "y", 20) == y
}

test "a discard doesn't give a sequence longer to finish" {
  expect around_discard(new_decoder(), "{esc}[0", "n", 499) == [:reply(:device_status(0))]
  expect around_discard(new_decoder(), "{esc}[0", "n", 500) == [letter('n')]
  expect around_discard(new_decoder(), "{esc}[", "n", 50) == [letter('n')]
}

test "no discarded byte but an ESC starts a row, even behind an ESC" {
  rows = ["{esc}?p", "?y", "éy"]
  decoder = new_decoder(rows.map(row => bind(row, :home)), is_enhanced: true)
  expect around_discard(decoder, "{esc}?", "y") == [letter('y')]
  expect around_discard(decoder, [0xc3], [0xa9, 'y']) == [letter('y')]
}

test "if what a discard cut is never finished, later bytes are read as usual" {
  (rest, typed) = each(
    ("", "[["),
    ("", "\u{1b}[A"),
    ("X", "yes"),
    ("[1;", "5"),
    ("[1;", "5\r"),
    ("]ab", "y\u{3}"),
    ("]ab", "y\u{1b}j"),
  )

  expect around_discard(new_decoder(), "{esc}{rest}", typed) == events_of(typed)
}

test "a [ after a discarded ESC [ is a key, unless the Linux console's F1 is finished" {
  var decoder = new_decoder()
  decoder.push("{esc}[", 0)
  decoder.discard_type_ahead()
  decoder.push("[", 1)
  var finished = copy decoder
  expect drain(edit decoder, 500) == [] and drain(edit decoder, 501) == [letter('[')]
  finished.push("Ax", 500)
  expect drain(edit finished, 9999) == [letter('x')]
}

test "a [ after a discarded ESC [ is a key if any other letter follows it" {
  expect around_discard(new_decoder(), "{esc}[", "[x") == [letter('['), letter('x')]
}

test "an ESC after a discard is one Escape" {
  before = concat([esc, each("", "[", "[[", "[1;", "]ab", "]ab{esc}")])
  expect around_discard(new_decoder(), before, esc) == [key(:escape)]
}
