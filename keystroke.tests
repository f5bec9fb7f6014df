import ./src/helpers {
  alt, bind, ctrl, cursor_at, esc, flags_reply, key, letter, paste_end, paste_start, pasted,
  unknown,
}
import ./tests/helpers/decoders {
  drain, escape_ms, events_of, new_decoder, sequence_ms, usual_waits,
}

test "any reading of the clock is safe" {
  var decoder = new_decoder()
  decoder.push(esc, Int.max_value())
  expect decoder.wait_ms(Int.min_value()) == 50 and drain(edit decoder, Int.min_value()) == []

  decoder = new_decoder()
  decoder.push(esc, Int.min_value())
  expect drain(edit decoder, Int.max_value()) == [key(:escape)]
}

test "the end of the input releases what was held" {
  var decoder = new_decoder()
  decoder.push(esc, 0)
  decoder.finish()
  expect drain(edit decoder, 0) == [key(:escape)]
}

test "bad settings are refused" {
  expect Decoder.new([], Waits { escape_ms: -1, sequence_ms: 0 }) fails :negative_wait
  expect Decoder.new([], Waits { escape_ms: 0, sequence_ms: -1 }) fails :negative_wait
  expect Decoder.new([bind("", :up)], usual_waits) fails :bad_binding(BadBinding {
    index: 0,
    flaw: :empty,
  })
}

// Pushes `before` at 0 ms, discards, pushes `after`, and returns all the events that ever come.
fn around_discard(
  take start: Decoder,
  before: [u8],
  after: [u8],
  later_ms: Int = 1,
) -> List<Event> {
  var decoder = start
  decoder.push(before, 0)
  decoder.discard_type_ahead()
  expect decoder.wait_ms(0) == -1
  decoder.push(after, later_ms)
  drain(edit decoder, 9999)
}

test "a reply that a discard cuts is still reported" {
  reply = concat([esc, each("[?2026;1$y", "[24;1R", "[?1u", "]11;rgb:0/0/0{esc}\\", "Pyes\u{7}")])
  cut = each(1..reply.size)
  var decoder = new_decoder(is_enhanced: each(false, true))
  expect around_discard(decoder, reply[..cut], concat([reply[cut..], "n"]))
    == events_of(reply) + [letter('n')]
}

test "it uses up its answer, however many discards cut it" {
  var decoder = new_decoder()
  decoder.expect_cursor_position()
  for byte in "{esc}[1;5R".bytes {
    decoder.push([byte], 0)
    decoder.discard_type_ahead()
  }

  decoder.push("{esc}[1;5R", 0)
  expect drain(edit decoder, 0) == [cursor_at(1, 5), ctrl(:function(3))]
}

test "a release, a click, an unknown sequence or a character that it cuts goes whole" {
  input = concat([
    each("{esc}[121;1:3u", "{esc}[<0;3;4M", "{esc}[M yy", "{esc}[99y", "{esc}_y{esc}\\", "😀"),
  ])
  cut = each(1..input.size)
  var decoder = new_decoder(is_enhanced: each(false, true))
  expect around_discard(decoder, input[..cut], concat([input[cut..], "n"])) == [letter('n')]
}

test "so does a key, with the longer wait past its first two bytes or in enhanced mode" {
  input = concat([esc, each("[121u", "[1;5A", "OP")])
  cut = each(1..input.size)
  rest = concat([input[cut..], "n"])
  expect around_discard(new_decoder(is_enhanced: true), input[..cut], rest, 499) == [letter('n')]
  if cut > 2 {
    expect around_discard(new_decoder(), input[..cut], rest, 499) == [letter('n')]
  }
}

test "a character after an ESC goes too, if it has Alt or any of it came before the discard" {
  input = "{esc}€".into_bytes()
  cut = each(1..input.size)
  var decoder = new_decoder(is_enhanced: each(false, true))
  events: List<Event> = if cut == 1 and decoder.is_enhanced() { [letter('€')] } else { [] }
  expect around_discard(decoder, input[..cut], input[cut..]) == events
}

test "what was a key already still takes the rest of a longer one with it" {
  (rest, typed) = each(("", "[A"), ("", "Ok"), ("", "é"), ("[", "A"), ("O", "y"), ("[1", "~"))
  expect around_discard(new_decoder([bind("{esc}[1", :escape)]), "{esc}{rest}", typed) == []
}

test "a key that begins with an ESC goes whole, wherever a discard cuts it" {
  input = concat([esc, each("Oy", "[3~", "y", "€")])
  cut = each(1..input.size)
  var decoder = new_decoder()
  decoder.push(input[..cut], 0)
  decoder.discard_type_ahead()
  expect decoder.wait_ms(0) == -1
  decoder.push(input[cut..], 49)
  decoder.push("n", 50)
  expect drain(edit decoder, 9999) == [letter('n')]
}

test "so does such a row, in either mode" {
  rows = [concat(["{esc}{esc}[A"]), concat(["{esc}?y"])]
  input = rows[each(0, 1)]
  cut = each(1..input.size)
  var decoder = new_decoder(rows.map(bytes => bind(bytes, :home)), is_enhanced: each(false, true))
  decoder.push(input[..cut], 0)
  decoder.discard_type_ahead()
  expect decoder.wait_ms(0) == -1
  decoder.push(input[cut..], 49)
  decoder.push("n", 50)
  expect drain(edit decoder, 9999) == [letter('n')]
}

test "a byte that isn't the rest of such a key, or is too late for it, is kept" {
  y = [letter('y')]
  expect around_discard(new_decoder(), esc, "y", 50) == y
  expect around_discard(new_decoder(), "{esc}O", "y", 50) == y
  expect around_discard(new_decoder(is_enhanced: true), esc, "y", 1) == y
  expect around_discard(new_decoder([bind("{esc}?p", :escape)]), "{esc}?", "y", 1) == y
  expect around_discard(new_decoder([bind("yy", :escape)]), "y", "y", 20) == y
}

test "the editor isn't woken for the rest of a key, though more could still join it" {
  rows = ["{esc}?y", "{esc}?yy", "{esc}[1", "{esc}Pab"]
  var decoder = new_decoder(rows.map(row => bind(row, :home)))
  decoder.push(esc, 0)
  decoder.discard_type_ahead()
  decoder.push(each("[", "O", "]", "?", "?y", "[1", "Pab"), 1)
  expect decoder.wait_ms(1) == -1 and decoder.wait_ms(9999) == -1

  (later, events) = each(
    (concat([""]), List<Event>()[..]),
    (concat(["\u{3}"]), [ctrl(:character('c'))][..]),
    (concat([esc]), [key(:escape)][..]),
    (concat([paste_start, "y", paste_end]), [pasted("y")][..]),
  )

  decoder.push(later, 2)
  decoder.finish()
  expect drain(edit decoder, 2) == events
}

test "a key goes whole even if it was held as part of a row that then fails" {
  (before, after) = each(("", "y"), ("", "Oy"), ("[", "B"))
  (lead, row) = each((esc, "\u{1b}\u{1b}[A"), ("j", "j\u{1b}[A"))
  expect around_discard(new_decoder([bind(row, :escape)]), "{lead}{esc}{before}", "{after}n")
    == [letter('n')]
}

test "it has the wait that it would have had as part of that row" {
  var decoder = new_decoder([bind(concat([[0xff], "{esc}Ox"]), :escape)])
  decoder.push([0xff, 0x1b], 0)
  var kept = copy decoder
  kept.push("O", 1)
  kept.push("y", 300)
  expect drain(edit kept, 300) == [unknown([0xff]), letter('9')]

  decoder.discard_type_ahead()
  decoder.push("O", 1)
  decoder.push("yn", 300)
  expect drain(edit decoder, 9999) == [letter('n')]
}

test "no other discarded byte starts a row, even behind an ESC" {
  rows = ["{esc}?p", "?y", "éy"]
  decoder = new_decoder(rows.map(row => bind(row, :home)), is_enhanced: true)
  expect around_discard(decoder, "{esc}?", "y") == [letter('y')]
  expect around_discard(decoder, [0xc3], [0xa9, 'y']) == [letter('y')]
}

test "a flags reply that a discard cuts switches the mode for the bytes after it" {
  expect around_discard(new_decoder(is_enhanced: true), "{esc}[?2", "u{esc}[")
    == [flags_reply(2), alt(:character('['))]
}

test "a reply in a row that's cut comes once, and the rest of that row still goes" {
  var decoder = new_decoder([bind("{esc}[0nay", :escape)])
  decoder.push("{esc}[0n", 0)
  decoder.discard_type_ahead()
  expect drain(edit decoder, 0) == [:reply(:device_status(0))]
  expect around_discard(decoder, "a", each("yn", "n")) == [letter('n')]
}

test "if what a discard cut is never finished, later bytes are read as usual" {
  (rest, typed) = each(
    ("", "[["),
    ("", "\u{1b}[A"),
    ("X", "yes"),
    ("[1;", "5"),
    ("[1;", "5\r"),
    ("]ab", "y\u{3}"),
    ("]ab", "y\u{1b}j"),
  )

  expect around_discard(new_decoder(), "{esc}{rest}", typed) == events_of(typed)
}

test "a discard doesn't give a sequence longer to finish" {
  expect around_discard(new_decoder(), "{esc}[0", "n", 499) == [:reply(:device_status(0))]
  expect around_discard(new_decoder(), "{esc}[0", "n", 500) == [letter('n')]
  expect around_discard(new_decoder(), "{esc}[", "n", 50) == [letter('n')]
}

test "an ESC after a discard is one Escape" {
  before = concat([esc, each("", "[", "[[", "[1;", "]ab", "]ab{esc}")])
  expect around_discard(new_decoder(), before, esc) == [key(:escape)]
}

test "a cut row with a reply in it is a key, unless the reply was whole at the discard" {
  decoder = new_decoder([bind("{esc}[0ny", :escape)])
  expect around_discard(decoder, "{esc}[0", "nyx") == [letter('x')]

  var later = copy decoder
  later.push("{esc}[0n", 0)
  later.discard_type_ahead()
  later.push("yx", 1)
  expect drain(edit later, 9999) == [:reply(:device_status(0)), letter('x')]
}

test "a cut cursor answer with no semicolon uses up the answer that's due" {
  var decoder = new_decoder()
  decoder.expect_cursor_position()
  expect around_discard(decoder, "{esc}[5", "R{esc}[1;5R") == [cursor_at(5, 1), ctrl(:function(3))]
}

test "a [ after a discarded ESC [ is a key, unless the Linux console's F1 is finished" {
  var decoder = new_decoder()
  decoder.push("{esc}[", 0)
  decoder.discard_type_ahead()
  decoder.push("[", 1)
  var finished = copy decoder
  expect drain(edit decoder, 500) == [] and drain(edit decoder, 501) == [letter('[')]
  finished.push("Ax", 500)
  expect drain(edit finished, 9999) == [letter('x')]
}

test "a [ after a discarded ESC [ is a key if any other letter follows it" {
  expect around_discard(new_decoder(), "{esc}[", "[x") == [letter('['), letter('x')]
}
