import ./events { Event }
import ./helpers { alt, bind, ctrl, esc, key, letter, unknown }
import ./keymap { Binding }
import ./keys { Modifiers }
import ./mouse { Mouse }

fn reader_holding(input: [u8], bindings: [Binding] = []) -> Reader {
  var reader = Reader.new(Keymap.new(bindings))
  for byte in input { reader.hold(byte) }
  reader
}

// Returns the events that come at once, and those that come when the waiting stops.
fn read(input: [u8], bindings: [Binding] = []) -> (List<Event>, List<Event>) {
  var reader = reader_holding(input, bindings)
  var early = Deque<DetailedEvent>()
  var late = Deque<DetailedEvent>()
  reader.read_complete(edit early)
  reader.read_all(edit late)
  (early.map(detailed => detailed.event), late.map(detailed => detailed.event))
}

test "complete keys are reported at once" {
  expect read("é{esc}[1;5C{esc}OP{esc}x{esc}\r")
    == ([letter('é'), ctrl(:right), key(:function(1)), alt(:character('x')), alt(:enter)], [])
}

test "a mouse report in either encoding is one event" {
  click = Mouse { action: :press, button: :left, row: 2, column: 65, modifiers: Modifiers {} }
  expect read("{esc}{each("[<0;65;2M", "[M a\"")}b") == ([:mouse(click), letter('b')], [])
}

test "a reply comes in its place among the keys" {
  expect read("a{esc}[0n{esc}Phi{esc}\\b")
    == ([letter('a'), :reply(:device_status(0)), :reply(:dcs("hi".bytes)), letter('b')], [])
}

test "what may be the start of a sequence is held" {
  expect read("a{esc}") == ([letter('a')], [key(:escape)])
  expect read("{esc}[") == ([], [alt(:character('['))])
  expect read("{esc}[1;") == ([], [unknown("{esc}[1;")])
  expect read("{esc}]0;{esc}") == ([], [unknown("{esc}]0;"), key(:escape)])
  expect read([0x1b, 0xc3]) == ([], [key(:escape), unknown([0xc3])])
}

test "an Escape before another ESC is a key of its own" {
  expect read("{esc}{esc}[A") == ([key(:escape), key(:up)], [])
}

test "an unknown sequence is one event, and the next key is intact" {
  rest =
    each("[99~", "[?1;2;3 z", "[1:2m", "Oz", "_Gi=1;OK{esc}\\", "[[A", "[2$", "[{"9".repeat(30)}~")
  expect read("{esc}{rest}a") == ([unknown("{esc}{rest}"), letter('a')], [])
}

test "bytes that aren't UTF-8 are unknown, and the next key is intact" {
  expect read([0xe2, 0x82, 'a', 0xff])
    == ([unknown([0xe2, 0x82]), letter('a'), unknown([0xff])], [])
}

test "the table comes before the usual meanings" {
  bindings = [bind("\u{8}", :backspace), bind("{esc}[M", :function(1)), bind("{esc}[A", :home)]
  expect read("\u{8}{esc}\u{8}{esc}[A{esc}[B{esc}[M", bindings)
    == ([key(:backspace), alt(:backspace), key(:home), key(:down)], [key(:function(1))])
}

test "a row doesn't cut a longer sequence or a character in two" {
  bindings = [
    bind("{esc}[1", :home),
    bind("{esc}[M", :home),
    bind("{esc}O", :home),
    bind("{esc}_", :home),
    bind([0xc3], :home),
  ]

  expect read("{esc}[1;5Aé", bindings) == ([ctrl(:up), letter('é')], [])
  rest = each("[1;5z", "[M \0!", "Oz", "_hi{esc}\\")
  expect read("{esc}{rest}a", bindings) == ([unknown("{esc}{rest}"), letter('a')], [])
}

test "a row that starts a sequence is a key if that's never finished" {
  bindings = [bind("{esc}[1", :home), bind("{esc}P", :end)]
  expect read("{esc}Pa{esc}[1;", bindings) == ([key(:end), letter('a')], [key(:home), letter(';')])
  expect read("{esc}[1\r{esc}[1", bindings) == ([key(:home), key(:enter)], [key(:home)])
}

test "the start of a binding is held, and is read as usual if the rest doesn't come" {
  bindings = [bind("{esc}{esc}[A", :page_up), bind("{esc}?p", :insert)]
  expect read("{esc}{esc}[A{esc}?p", bindings) == ([key(:page_up), key(:insert)], [])
  expect read("{esc}{esc}", bindings) == ([], [key(:escape), key(:escape)])
  expect read("{esc}?x", bindings) == ([alt(:character('?')), letter('x')], [])
}

fn pending(input: [u8]) -> Pending {
  var reader = reader_holding(input), events = Deque<DetailedEvent>()
  reader.read_complete(edit events)
  reader.pending
}

test "what no single key sends is known to be unfinished" {
  expect pending(each("a", "{esc}", "{esc}[", "{esc}O", "{esc}]")) == :possible_key
  expect pending(each("{esc}[1", "{esc}[M ", "{esc}]1")) == :unfinished
  expect pending([0xc3]) == :unfinished and pending([0x1b, 0xc3]) == :unfinished
}

test "an ESC in a string may be a key, or after some text, half of the terminator" {
  expect pending("{esc}P{esc}") == :possible_key
  expect pending("{esc}]ab{esc}") == :half_terminator
}
