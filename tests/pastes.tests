// Bracketed pastes, and the markers around them.

import /src/events { Event }
import /src/helpers { esc, key, letter, paste_end, paste_start, pasted, unknown }
import ./helpers/decoders { drain, events_of, new_decoder }
import ./helpers/editor { Read, play, sample_table }
import ./helpers/noise { noise }

test "a paste is one event, whatever it holds and wherever it's split" {
  text = each("", ":q!\r", "{esc}[A\u{3}{esc}", "{paste_start}x", "{esc}[201", "{esc}[201{esc}[20~")
  input = "a{paste_start}{text}{paste_end}b".into_bytes()
  cut = each(0..input.size)

  var decoder = new_decoder()
  decoder.push(input[..cut], 0)
  decoder.push(input[cut..], 1)
  expect drain(edit decoder, 1) == [letter('a'), pasted(text), letter('b')]
}

test "a paste never times out" {
  var decoder = new_decoder()
  decoder.push("{paste_start}dd{esc}", 0)
  expect decoder.is_pasting() and decoder.wait_ms(0) == -1 and drain(edit decoder, 1_000_000) == []
  decoder.push("[201~", 2_000_000)
  expect not decoder.is_pasting() and drain(edit decoder, 2_000_000) == [pasted("dd")]
}

test "a paste interrupts whatever was unfinished" {
  (before, event) = each(
    (esc, key(:escape)),
    ("{esc}[1;", unknown("{esc}[1;")),
    ("{esc}[M ", unknown("{esc}[M ")),
    ("{esc}]0;title", unknown("{esc}]0;title")),
  )

  var decoder = new_decoder()
  decoder.push(before, 0)
  decoder.push("{paste_start}x{paste_end}", 1)
  expect drain(edit decoder, 1) == [event, pasted("x")]
}

test "a start marker that stalls still starts a paste" {
  cut = each(1..6)
  var decoder = new_decoder()
  decoder.push(paste_start[..cut], 0)
  expect drain(edit decoder, 1000).size == 1

  for byte in "{paste_start[cut..]}:q!\r{paste_end}".bytes { decoder.push([byte], 1000) }
  expect drain(edit decoder, 1000) == [pasted(":q!\r")]
}

test "what only began like the rest of a marker is typed" {
  var decoder = new_decoder()
  decoder.push(esc, 0)
  decoder.push("[", 100)
  expect drain(edit decoder, 149) == [key(:escape)]
  expect drain(edit decoder, 150) == [letter('[')]
  decoder.push("c", 200)
  expect drain(edit decoder, 200) == [letter('c')]
}

test "an end marker with no paste is unknown" {
  var decoder = new_decoder()
  decoder.push("{paste_end}a", 0)
  expect drain(edit decoder, 0) == [unknown(paste_end), letter('a')]
}

test "an end marker in a paste's text ends it, and the rest is keys" {
  expect events_of("{paste_start}a{paste_end}y\r{paste_end}")
    == [pasted("a"), letter('y'), key(:enter), unknown(paste_end)]
}

test "finishing gives what there is of a paste, and the rest is still pasted" {
  var decoder = new_decoder()
  decoder.push("{paste_start}ab", 0)
  decoder.finish()
  expect drain(edit decoder, 0) == [pasted("ab")]
  expect decoder.is_pasting() and decoder.wait_ms(0) == -1
  decoder.finish()
  expect drain(edit decoder, 0) == []
  decoder.push(":q!\r{paste_end}x", 0)
  expect drain(edit decoder, 0) == [pasted(":q!\r"), letter('x')]
}

test "finishing holds back what may begin the end marker" {
  (rest, events) = each(
    (concat(["01~x"]), [pasted(""), letter('x')][..]),
    (concat(["J{paste_end}"]), [pasted("{esc}[2J")][..]),
  )

  var decoder = new_decoder()
  decoder.push("{paste_start}half{esc}[2", 0)
  decoder.finish()
  expect drain(edit decoder, 0) == [pasted("half")]
  decoder.push(rest, 0)
  expect drain(edit decoder, 0) == events
}

test "finishing partway through a start marker still starts a paste" {
  var decoder = new_decoder()
  decoder.push("{esc}[200", 0)
  decoder.finish()
  expect drain(edit decoder, 0) == [unknown("{esc}[200")]
  decoder.push("~x{paste_end}", 0)
  expect drain(edit decoder, 0) == [pasted("x")]
}

test "a paste is whole wherever a discard falls, even in a marker" {
  input = "{paste_start}y\r{paste_end}".into_bytes()
  cut = each(0..=input.size)
  later_ms = each(0, 9999)

  var decoder = new_decoder()
  decoder.push(concat(["a", input[..cut]]), 0)
  decoder.discard_type_ahead()
  decoder.push(concat([input[cut..], "n"]), later_ms)
  expect drain(edit decoder, later_ms) == [pasted("y\r"), letter('n')]
}

test "a paste is whole and is followed by the next key, at any speed" (
  before: List<u8>,
  picks: List<u8>,
  reads: List<Read>,
) {
  lead = noise(before).cut_bytes(paste_start).0
  text = noise(picks).cut_bytes(paste_end).0
  events = play(concat([lead, paste_start, text, paste_end, "x"]), reads)
  expect events.last_items(2) == [pasted(text), letter('x')]

  // The events before the paste don't depend on it, so none of them came from it.
  expect events[..events.size - 2] == play(concat([lead, paste_start]), reads)
}

type Call = push(u8) | next | finish | expect_cursor_position | set_enhanced(Bool) | discard

test "a paste's events add up to its text and none is a key, whatever is called and whenever" (
  picks: List<u8>,
  calls: List<(Call, u16)>,
) {
  text = noise(picks).cut_bytes(paste_end).0
  input = concat([paste_start, text, paste_end])
  var decoder = new_decoder(sample_table), events = List<Event>(), at = 0, now = 0
  for (call, gap_ms) in calls {
    now += gap_ms
    match call {
      :push(size) => {
        end = min(at + size % 8, input.size)
        decoder.push(input[at..end], now)
        at = end
      }
      :next => if decoder.next(now) is some(event) { events.push(event) }
      :finish => decoder.finish()
      :expect_cursor_position => decoder.expect_cursor_position()
      :set_enhanced(is_on) => decoder.set_enhanced(is_on)
      :discard => decoder.discard_type_ahead()
    }

    expect decoder.is_pasting() == (paste_start.size <= at < input.size)
  }

  decoder.push(concat([input[at..], "x"]), now)
  events.append(drain(edit decoder, now))
  expect events.pop() == letter('x')

  // What came of the start marker before a stall may have been reported, but that's all.
  first = events.find_where(event => event is :paste(_)) else panic("the paste was lost")
  expect first < paste_start.size
  var joined = List<u8>()
  for event in events[first..] {
    :paste(piece) = event else panic("something else came out of the paste")
    joined.extend(piece)
  }

  expect joined == text
}
