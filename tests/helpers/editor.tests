// Plays an editor that gets its input in timed reads.

import /keystroke { Decoder }
import /src/events { Event }
import /src/helpers { bind }
import ./decoders { drain, escape_ms, new_decoder, sequence_ms }

pub const sample_table = [bind("\u{1b}[[A", :function(1)), bind("\u{1b}\u{1b}[1$", :function(2))]

// Drawn reads are short, so that they cut most sequences.
pub type ReadSize = Int where 0 <= it <= 7

// One read of the terminal: the most bytes that it takes, and the time since the read before it.
pub data Read { size: ReadSize, gap_ms: u16 }

// Gaps at the edges of the waits.
pub const gaps_ms: List<u16> = [0, 0, escape_ms - 1, escape_ms, sequence_ms - 1]

fn Read.push(self, edit decoder: Decoder, input: [u8], edit at: Int, now_ms: Int) {
  bytes = input[at..].first_items(@size)
  decoder.push(bytes, now_ms)
  at += bytes.size
}

// Plays an editor that sleeps for as long as it's told to. What `reads` leaves is read last.
pub fn play(
  input: [u8],
  reads: [Read],
  take start: Decoder = new_decoder(sample_table),
) -> List<Event> {
  var decoder = start, events = List<Event>(), at = 0, now = 0
  for read in reads {
    sleep_until(edit decoder, now, now + read.gap_ms, edit events)
    now += read.gap_ms
    read.push(edit decoder, input, edit at, now)
  }

  decoder.push(input[at..], now)
  sleep_until(edit decoder, now, now + sequence_ms, edit events)
  expect decoder.wait_ms(now + sequence_ms) == -1
  decoder.finish()
  events.append(drain(edit decoder, now + sequence_ms))
  events
}

// Plays the same reads for an editor that only takes its events at the end.
pub fn play_busy(input: [u8], reads: [Read], take start: Decoder) -> List<Event> {
  var decoder = start, at = 0, now = 0
  for read in reads {
    now += read.gap_ms
    read.push(edit decoder, input, edit at, now)
  }

  decoder.push(input[at..], now)
  drain(edit decoder, now + sequence_ms)
}

fn sleep_until(edit decoder: Decoder, start: Int, end: Int, edit events: List<Event>) {
  var now = start
  loop {
    wait = Int(decoder.wait_ms(now))
    if wait == -1 or now + wait > end { return }
    if wait > 0 { expect decoder.next(now + wait - 1) is none }
    now += wait
    events.push(decoder.next(now) else panic("the editor was woken for nothing"))
  }
}

// The same reads, with none empty and none late enough for a wait to expire.
pub fn in_time(reads: [Read], wait_ms: u16 = escape_ms) -> List<Read> {
  reads.map(read => Read { size: read.size % 7 + 1, gap_ms: read.gap_ms % wait_ms })
}
