import tasks
import ./fraction { ratio }
import ./oscillator

const sample = "# Copied in 1961\r\namplitude: swing\r\n\r\nx[ 2, 3 ] = -6/256*A^5  # checked\r\nomega^2[1]=(A + 1)\r\n"

fn problem(text: Str) -> Text {
  _ = parse(text) catch e { return "{e}" }
  "accepted"
}

test "comments, spaces, CR LF and a byte-order mark are allowed" {
  read = parse(each("", "\u{feff}") + sample)
  expect read.amplitude == Amplitude { convention: :swing }
  expect read.entries[0].written == "-6/256*A^5"
  expect read.entries.map(e => "{e.line}: {e.label} = {e.value}")
    == ["4: x[2,3] = -3/128 A^5", "5: omega^2[1] = 1 + A"]
}

test "a line and its comment end at LF, CR LF or CR, in any mixture" {
  ends: List<Text> = ["\n", "\r\n", "\r"]
  comment = each("", " # x[9,9] = 9")
  (first, second, last) = (each(ends), each(ends), each(ends + [""]))
  read =
    parse("amplitude: swing{comment}{first}x[0,1] = A{comment}{second}x[1,1] = 0{comment}{last}")
  expect read.entries.map(e => "{e.line}: {e.label} = {e.written}")
    == ["2: x[0,1] = A", "3: x[1,1] = 0"]
}

test "an unusual line break can't hide an entry in a comment" {
  mark = each("\u{b}", "\u{c}", "\u{85}", "\u{2028}", "\u{2029}")
  start = "amplitude: initial\nomega[0] = 1"
  expect problem(
    "{start} # checked{mark}{each("omega[1] = A", "A = 1", "frequency: absolute", "about: 1")}"
  ) == "line 2: an unusual line break in the comment may hide an entry, so use a line feed"
  expect parse("{start}{mark}omega[1] = A") fails Problem.malformed(2, _, _)
  expect problem("{start} # n = 0{mark}page 2") == "accepted"
}

test "decoding leaves UTF-8 as it is" (text: Text) { expect decode(text.bytes) == text }

test "decoding keeps every ASCII byte, whatever is beside it" (contents: List<u8>) {
  expect decode(contents).bytes.filter(byte => byte < 128) == contents.filter(byte => byte < 128)
}

test "what derive prints reads back the same" {
  amplitude = Amplitude { convention: each(Convention.all), value: each(none, some(ratio(-2, 3))) }
  derived = coefficients.derive(
    oscillator.parse("x'' + 2 x = eps (1 + x)^3"),
    amplitude,
    :relative,
    3,
    each(false, true),
  )
  read = parse("{derived}")
  expect read.amplitude == amplitude and read.units == :relative
  expect Map.of(read.entries, entry => (entry.label, entry.value)) == derived.values
}

expect parse("omega[0] = 1") fails Problem.no_convention
expect parse("") fails Problem.no_convention
expect parse("amplitude: initial") fails Problem.no_entries

expect problem("amplitude: energy")
  == "line 1, column 12: expected one of initial, fundamental, swing"

expect problem("amplitude: initial\namplitude: swing")
  == "line 2: the amplitude convention was already given on line 1"

expect parse("amplitude: swing\nx[0,1] = A").units is none
expect parse("amplitude: swing\nx[0,1] = A\n frequency :absolute # true").units == :absolute
expect problem("frequency: hertz") == "line 1, column 12: expected relative or absolute"
expect parse("frequency: absolute relative") fails Problem.malformed(1, 21, _)

expect problem("frequency: relative\nfrequency: {each("relative", "absolute")}")
  == "line 2: the unit of frequency was already given on line 1"

expect problem("A = 1\nA = 2") == "line 2: A was already given on line 1"
expect problem("x[1,3] = 1\n\nx[01, 3] = 2") == "line 3: x[1,3] was already given on line 1"

expect problem("amplitude: initial\nx[0,1] = A\nA = 1")
  == "line 2: the table gives A a value, so an entry has to be a number"

expect problem("y[1] = 2")
  == "line 1, column 1: expected amplitude, frequency, about, A, omega[n], omega^2[n], period[n] or x[n,k]"

expect problem("omega[1] = eps") == "line 1, column 12: expected a number, A or ("
expect parse("x[1] = 2") fails Problem.malformed(1, 4, _)
expect parse("omega[1,1] = 2") fails Problem.malformed(1, 8, _)
expect parse("omega^3[1] = 2") fails Problem.malformed(1, 6, _)
expect parse("period[1,1] = 2") fails Problem.malformed(1, 9, _)
expect parse("period^2[1] = 2") fails Problem.malformed(1, 7, _)
expect parse("omega[1] = 2;") fails Problem.malformed(1, 13, _)

test "a damaged table is read or refused, and never hangs" (position: u16, new_byte: u8?) {
  var input = copy sample.bytes
  index = Int(position) % input.size
  if new_byte is some(byte) { input[index] = byte } else { input.truncate(index) }
  _ = tasks.isolated(
    limits: tasks.Limits { cpu: :total(1s), memory: 1 << 28 },
    () => problem(decode(input)),
  )
}

expect parse("amplitude: swing\nx[0,1] = A").about is none
expect parse("amplitude: swing\nx[0,1] = A\n about : -(1 + 2)/6 # C").about == ratio(-1, 2)

expect problem("about: 1\nabout: {each(1, 2)}")
  == "line 2: the point to oscillate about was already given on line 1"

expect problem("about: A") == "line 1, column 8: expected a number or ("
expect problem("about: 1.5") == "line 1, column 8: write a decimal as a fraction, such as 3/8"

expect problem("about: 3/2(4)")
  == "line 1, column 11: {formula.DivisorFault.unclear_parentheses.message}"

expect parse("about = 1") fails Problem.malformed(1, 7, _)
expect problem("about: 1\nx[1,1] = 1/A") == "line 2, column 12: only a number can be a divisor"
