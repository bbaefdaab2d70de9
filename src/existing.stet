// Reads an existing table. Its format is the one that `derive` prints.
part proofs/existing

import scan { Scanner }
import ./coefficients { Amplitude, Label, Quantity, Units }
import ./convention { Convention }
import ./formula
import ./fraction { Fraction }
import ./polynomial { Monomial, Polynomial }

// `written` is the value as the table spells it, which is what its maintainer will recognize.
pub data Entry { line: Int, label: Label, value: Polynomial, written: Text }

// An A counts even if it cancels, as in `0 A`.
pub fn Entry.uses_amplitude(self) -> Bool { @written.has('A') }

// There are no defaults, so a Table always has the amplitude, the units and the C that its text
// states.
pub type Table {
  pub readonly amplitude: Amplitude,
  pub readonly units: Units?,
  pub readonly about: Fraction?,
  pub readonly entries: List<Entry>,
}

pub type Problem =
  | malformed(line: Int, column: Int, message: Text)
  | repeated(line: Int, earlier: Int, what: Text)
  | fixed_amplitude(line: Int)
  | hidden_entry(line: Int)
  | no_convention
  | no_entries

pub Problem is Shown {
  fn text(self) -> Text {
    match self {
      :malformed(line, column, message) => "line {line}, column {column}: {message}"
      :repeated(line, earlier, what) => "line {line}: {what} was already given on line {earlier}"
      :fixed_amplitude(line) =>
        "line {line}: the table gives A a value, so an entry has to be a number"
      :hidden_entry(line) =>
        "line {line}: an unusual line break in the comment may hide an entry, so use a line feed"
      :no_convention => "it doesn't say what A means, so add a line `amplitude: NAME`, with one of {convention_names()}"
      :no_entries => "it has no entries"
    }
  }
}

type Statement =
  | convention(Convention)
  | units(Units)
  | about(Fraction)
  | amplitude(Fraction)
  | entry(Label, Polynomial, written: Text)

// A table may give each of these once.
fn Statement.subject(self) -> Text {
  match self {
    :convention(_) => "the amplitude convention"
    :units(_) => "the unit of frequency"
    :about(_) => "the point to oscillate about"
    :amplitude(_) => "A"
    :entry(label, _, _) => "{label}"
  }
}

const letters = ascii_set_where(c => c is 'a'..='z' | 'A'..='Z')
const byte_order_mark = "\u{feff}"
const line_ends = ascii_set("\r\n")

// A vertical tab, a form feed, and Unicode's three. Only some programs start a new line at these.
const unusual_breaks: List<Text> = ["\u{b}", "\u{c}", "\u{85}", "\u{2028}", "\u{2029}"]

fn convention_names() -> Text { Convention.all.map(each => each.name).join(", ") }

fn read_convention(edit input: Scanner) -> Convention {
  input.expect_token(":")
  _ = input.skip_to_token()
  start = input.offset()
  Convention.from_name(input.eat_while(letters))
    else fail input.error_at(start, "expected one of {convention_names()}")
}

fn read_units(edit input: Scanner) -> Units {
  input.expect_token(":")
  _ = input.skip_to_token()
  start = input.offset()
  Units.from_name(input.eat_while(letters))
    else fail input.error_at(start, "expected relative or absolute")
}

fn read_label(edit input: Scanner) -> Label {
  var quantity: Quantity = if input.eat_keyword("x", letters) {
    :x(0)
  } else if input.eat_keyword("omega", letters) {
    if input.eat_token("^2") { :omega_squared } else { :omega }
  } else if input.eat_keyword("period", letters) {
    :period
  } else {
    fail input.error(
      "expected amplitude, frequency, about, A, omega[n], omega^2[n], period[n] or x[n,k]"
    )
  }

  input.expect_token("[")
  order = formula.read_count(edit input)
  if quantity is :x(_) {
    input.expect_token(",")
    quantity = :x(formula.read_count(edit input))
  }

  input.expect_token("]")
  Label { order, quantity }
}

fn read_statement(edit input: Scanner) -> Statement {
  if input.eat_keyword("amplitude", letters) { return :convention(read_convention(edit input)) }
  if input.eat_keyword("frequency", letters) { return :units(read_units(edit input)) }
  if input.eat_keyword("about", letters) {
    input.expect_token(":")
    return :about(formula.read(edit input, []).coefficient(Monomial {}))
  }

  if input.eat_keyword("A", letters) {
    input.expect_token("=")
    return :amplitude(formula.read(edit input, []).coefficient(Monomial {}))
  }

  label = read_label(edit input)
  input.expect_token("=")
  written: Text = input.rest.trim()
  :entry(label, formula.read(edit input, [:amplitude]), written)
}

// Reads the whole of a line whose comment has been cut off.
fn parse_line(text: Str) -> Statement {
  var input = scan.new(text)
  statement = read_statement(edit input)
  input.expect_end()
  statement
}

// Whether the text begins as a line of a table does, whatever value it goes on to give.
fn starts_statement(text: Str) -> Bool {
  var input = scan.new(text)
  if ["amplitude", "frequency", "about"].any(keyword => input.eat_keyword(keyword, letters)) {
    return input.eat_token(":")
  }

  if not input.eat_keyword("A", letters) {
    _ = read_label(edit input) catch _ { return false }
  }

  input.eat_token("=")
}

fn may_hide_entry(comment: Str) -> Bool {
  unusual_breaks.any(
    mark => comment.split_text(mark)[1..].any(piece => piece.has('=') or starts_statement(piece))
  )
}

// Whether a line begins with `about:`, even in a table that's refused, or hidden in a comment.
pub fn has_about_line(text: Str) -> Bool {
  var broken: Text = text.trim_prefix(byte_order_mark)
  for mark in unusual_breaks { broken = broken.replace(mark, "\n") }
  broken.split_in(line_ends).any(line => {
    var input = scan.new(line)
    input.eat_keyword("about", letters) and input.eat_token(":")
  })
}

// An old file's comments may be in another encoding, so a byte that isn't UTF-8 becomes a mark that
// `parse` refuses anywhere else.
pub fn decode(contents: [u8]) -> Text {
  var text = "", at = 0
  while at < contents.size {
    (character, size) = contents.decode_char(at) else (decode_stray(contents[at..]), 1)
    text.push_char(character)
    at += size
  }

  text
}

// The byte 0x85 is a line break in Latin-1 but an ellipsis on Windows, so what follows it decides.
fn decode_stray(rest: [u8]) -> Char {
  is_break = rest[0] == 0x85 and starts_statement(rest[1..].cut(0x85).0.utf8_lossy())
  if is_break { '\u{85}' } else { '\u{fffd}' }
}

// Counts the lines that aren't blank or just a comment. It goes a byte at a time, so that it shares
// nothing with the code that splits lines. `is_settled` says to pass over the rest of this line.
pub spec fn statements_in(text: [u8], is_settled: Bool) -> Int {
  byte = text.first() else return 0
  if byte == '\n' or byte == '\r' { return statements_in(text[1..], false) }
  if is_settled or byte == '#' { return statements_in(text[1..], true) }
  if byte.is_space() { statements_in(text[1..], false) } else { 1 + statements_in(text[1..], true) }
}

// Returns each line without its comment. A line ends at LF, CR LF or CR.
fn uncommented_lines(text: Str) -> List<Str> {
  claim if succeeds { filled(result) == statements_in(text, false) }

  var lines = List<Str>(), rest = text
  loop {
    invariant filled(lines) + statements_in(rest, false) == statements_in(text, false)

    end = rest.find_in(line_ends) else rest.size
    proof statements_in_line(rest, end, false)
    (content, comment) = rest[..end].cut('#')
    lines.push(content)
    if comment is some(words) and may_hide_entry(words) { fail Problem.hidden_entry(lines.size) }
    if end == rest.size { return lines }
    rest = rest[end + if rest[end..].starts_with("\r\n") { 2 } else { 1 }..]
  }
}

spec fn filled(lines: [Str]) -> Int {
  lines.count(line => not line.bytes.all(byte => byte.is_space()))
}

spec fn given<T: Exact>(value: T?) -> Int {
  if value is none { 0 } else { 1 }
}

spec fn is_read_from(entry: Entry, lines: [Str]) -> Bool {
  1 <= entry.line <= lines.size
    and parse_line(lines[entry.line - 1]) returns :entry(label, value, written)
    and label == entry.label
    and identical(value, entry.value)
    and written == entry.written
}

spec fn states_convention(line: Str, convention: Convention) -> Bool {
  parse_line(line) returns :convention(named) and named == convention
}

spec fn states_units(line: Str, units: Units) -> Bool {
  parse_line(line) returns :units(named) and named == units
}

spec fn states_center(line: Str, center: Fraction) -> Bool {
  parse_line(line) returns :about(number) and identical(number, center)
}

spec fn states_value(line: Str, value: Fraction) -> Bool {
  parse_line(line) returns :amplitude(number) and identical(number, value)
}

pub fn parse(text: Str) -> Table {
  // No line is lost. Each gives an entry, but for one convention, and at most one unit of
  // frequency, one C and one value for A.
  claim if succeeds {
    statements_in(text.trim_prefix(byte_order_mark), false)
      == result.entries.size
        + 1
        + given(result.units)
        + given(result.about)
        + given(result.amplitude.value)
  }

  // Each entry is what its own line says, and no line gives two.
  claim if succeeds {
    any uncommented_lines(_) returned lines {
      every entry in result.entries { is_read_from(entry, lines) }
    }
  }

  claim if succeeds {
    every i in 1..result.entries.size { result.entries[i - 1].line < result.entries[i].line }
  }

  // The convention, and any units, C or value for A, are the ones that the table's own lines state.
  claim if succeeds {
    any uncommented_lines(_) returned lines {
      any line in lines { states_convention(line, result.amplitude.convention) }
    }
  }

  claim if succeeds and result.units is some(named) {
    any uncommented_lines(_) returned lines {
      any line in lines { states_units(line, named) }
    }
  }

  claim if succeeds and result.about is some(center) {
    any uncommented_lines(_) returned lines {
      any line in lines { states_center(line, center) }
    }
  }

  claim if succeeds and result.amplitude.value is some(value) {
    any uncommented_lines(_) returned lines {
      any line in lines { states_value(line, value) }
    }
  }

  // A table that gives A a value has no A written in an entry.
  claim if succeeds and result.amplitude.value is not none {
    every entry in result.entries { not entry.written.has('A') }
  }

  var stated: Convention? = none
  var units: Units? = none
  var about: Fraction? = none
  var number: Fraction? = none
  var entries = List<Entry>(), first_lines = Map<Text, Int>()
  lines = uncommented_lines(text.trim_prefix(byte_order_mark))
  for index, content in lines {
    invariant filled(lines[..index])
      == entries.size + given(stated) + given(units) + given(about) + given(number)
    invariant stated is none or first_lines.has("the amplitude convention")
    invariant units is none or first_lines.has("the unit of frequency")
    invariant about is none or first_lines.has("the point to oscillate about")
    invariant number is none or first_lines.has("A")
    invariant stated is not some(named) or any line in lines { states_convention(line, named) }
    invariant units is not some(named) or any line in lines { states_units(line, named) }
    invariant about is not some(center) or any line in lines { states_center(line, center) }
    invariant number is not some(value) or any line in lines { states_value(line, value) }
    invariant every entry in entries { entry.line <= index and is_read_from(entry, lines) }
    invariant every i in 1..entries.size { entries[i - 1].line < entries[i].line }

    if content.bytes.all(byte => byte.is_space()) { continue }
    line = index + 1
    statement = parse_line(content) catch e {
      fail match e {
        scan.ParseError(error) => Problem.malformed(line, error.column, error.message)
        formula.BadDivisor(bad) => Problem.malformed(line, bad.column, bad.fault.message)
      }
    }

    subject = statement.subject()
    if first_lines.get(subject) is some(earlier) { fail Problem.repeated(line, earlier, subject) }
    first_lines[subject] = line

    match statement {
      :convention(named) => stated = named
      :units(named) => units = named
      :about(center) => about = center
      :amplitude(value) => number = value
      :entry(label, value, written) => entries.push(Entry { line, label, value, written })
    }
  }

  convention = stated else fail Problem.no_convention
  if entries.is_empty() { fail Problem.no_entries }
  if number is not none and entries.first_where(each => each.uses_amplitude()) is some(entry) {
    fail Problem.fixed_amplitude(entry.line)
  }

  Table { amplitude: Amplitude { convention, value: number }, units, about, entries }
}
