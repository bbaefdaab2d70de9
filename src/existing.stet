// Reads an existing table. Its format is the one that `derive` prints.
import scan { Scanner }
import ./coefficients { Amplitude, Label, Quantity }
import ./convention { Convention }
import ./formula
import ./fraction { Fraction }
import ./polynomial { Monomial, Polynomial }

// `written` is the value as the table spells it, which is what its maintainer will recognize.
pub data Entry { line: Int, label: Label, value: Polynomial, written: Text }

// There's no default amplitude, so a Table always has the one that its text states.
pub type Table { pub readonly amplitude: Amplitude, pub readonly entries: List<Entry> }

pub type Problem =
  | malformed(line: Int, column: Int, message: Text)
  | repeated(line: Int, earlier: Int, what: Text)
  | fixed_amplitude(line: Int)
  | hidden_entry(line: Int)
  | no_convention
  | no_entries

pub Problem is Shown {
  fn text(self) -> Text {
    match self {
      :malformed(line, column, message) => "line {line}, column {column}: {message}"
      :repeated(line, earlier, what) => "line {line}: {what} was already given on line {earlier}"
      :fixed_amplitude(line) =>
        "line {line}: the table gives A a value, so an entry has to be a number"
      :hidden_entry(line) =>
        "line {line}: an unusual line break in the comment may hide an entry, so use a line feed"
      :no_convention => "it doesn't say what A means, so add a line `amplitude: NAME`, with one of {convention_names()}"
      :no_entries => "it has no entries"
    }
  }
}

type Statement =
  | convention(Convention)
  | amplitude(Fraction)
  | entry(Label, Polynomial, written: Text)

// A table may give each of these once.
fn Statement.subject(self) -> Text {
  match self {
    :convention(_) => "the amplitude convention"
    :amplitude(_) => "A"
    :entry(label, _, _) => "{label}"
  }
}

const letters = ascii_set_where(c => c is 'a'..='z' | 'A'..='Z')
const byte_order_mark = "\u{feff}"
const line_ends = ascii_set("\r\n")

// A vertical tab, a form feed, and Unicode's three. Only some programs start a new line at these.
const unusual_breaks: List<Text> = ["\u{b}", "\u{c}", "\u{85}", "\u{2028}", "\u{2029}"]

fn convention_names() -> Text { Convention.all.map(each => each.name).join(", ") }

fn read_convention(edit input: Scanner) -> Convention {
  input.expect_token(":")
  _ = input.skip_to_token()
  start = input.offset()
  Convention.from_name(input.eat_while(letters))
    else fail input.error_at(start, "expected one of {convention_names()}")
}

fn read_label(edit input: Scanner) -> Label {
  is_x = input.eat_keyword("x", letters)
  if not is_x and not input.eat_keyword("omega", letters) {
    fail input.error("expected amplitude, A, omega[n], omega^2[n] or x[n,k]")
  }

  var quantity: Quantity = if not is_x and input.eat_token("^2") { :omega_squared } else { :omega }
  input.expect_token("[")
  order = formula.read_count(edit input)
  if is_x {
    input.expect_token(",")
    quantity = :x(formula.read_count(edit input))
  }

  input.expect_token("]")
  Label { order, quantity }
}

fn read_statement(edit input: Scanner) -> Statement {
  if input.eat_keyword("amplitude", letters) { return :convention(read_convention(edit input)) }
  if input.eat_keyword("A", letters) {
    input.expect_token("=")
    return :amplitude(formula.read(edit input, []).coefficient(Monomial {}))
  }

  label = read_label(edit input)
  input.expect_token("=")
  written: Text = input.rest.trim()
  :entry(label, formula.read(edit input, [:amplitude]), written)
}

// Reads a line whose comment has been cut off. Returns none if it's blank.
fn parse_line(text: Str) -> Statement? {
  var input = scan.new(text)
  _ = try input.skip_to_token()
  statement = read_statement(edit input)
  input.expect_end()
  statement
}

fn may_hide_entry(comment: Str) -> Bool {
  unusual_breaks.any(mark => comment.cut_text(mark).1 is some(rest) and rest.has('='))
}

// Returns each line without its comment. A line ends at LF, CR LF or CR.
fn uncommented_lines(text: Str) -> List<Str> {
  var lines = List<Str>(), rest = text
  loop {
    end = rest.find_in(line_ends) else rest.size
    (content, comment) = rest[..end].cut('#')
    lines.push(content)
    if comment is some(words) and may_hide_entry(words) { fail Problem.hidden_entry(lines.size) }
    if end == rest.size { return lines }
    rest = rest[end + if rest[end..].starts_with("\r\n") { 2 } else { 1 }..]
  }
}

pub fn parse(text: Str) -> Table {
  var stated: Convention? = none, number: Fraction? = none
  var entries = List<Entry>(), first_lines = Map<Text, Int>()
  for index, content in uncommented_lines(text.trim_prefix(byte_order_mark)) {
    line = index + 1
    parsed = parse_line(content) catch e { fail Problem.malformed(line, e.column, e.message) }
    statement = parsed else continue
    subject = statement.subject()
    if first_lines.get(subject) is some(earlier) { fail Problem.repeated(line, earlier, subject) }
    first_lines[subject] = line

    match statement {
      :convention(named) => stated = named
      :amplitude(value) => number = value
      :entry(label, value, written) => entries.push(Entry { line, label, value, written })
    }
  }

  convention = stated else fail Problem.no_convention
  if entries.is_empty() { fail Problem.no_entries }
  if number is not none and entries.first_where(each => each.value.has_variable()) is some(entry) {
    fail Problem.fixed_amplitude(entry.line)
  }

  Table { amplitude: Amplitude { convention, value: number }, entries }
}
