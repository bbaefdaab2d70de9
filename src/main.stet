// The command line, and all of the program's input and output.
import cli
import io
import scan
import system
import ./coefficients { Amplitude }
import ./comparison { Scope }
import ./convention { Convention }
import ./existing
import ./formula
import ./fraction { Fraction }
import ./lindstedt { max_order }
import ./oscillator { Oscillator }
import ./report

const max_quiet_order = 25

const about_advice =
  "unless the motion is taken about a point, with `--about C` or a table's line `about: C`"

// Derives exact series for a slightly nonlinear oscillator, such as "x'' + x + eps x^3 = 0".
type Command =
  | derive(equation: Text, Derive)                           // print the coefficients
  | compare(equation: Text, table: cli.FileOrDash, Compare)  // find the wrong entries in a table

data Derive {
  order: u32,                        // the highest power of eps
  amplitude: Convention = :initial,  // A is x(0), the coefficient of cos(tau), or half the swing
  at: Text?,                         // put this fraction in place of A
  about: Text?,                      // oscillate about this x, with amplitude eps A
  period: Bool,                      // print the series of the period too
}

data Compare {
  order: u32?,  // skip the entries beyond this power of eps
}

Command is cli.Cli

Derive is cli.Cli {
  order as "-n --order N", amplitude as "--amplitude", at as "--at A", about as "--about C"
}

Compare is cli.Cli { order as "-n --order N" }

data Outcome { output: Text, has_wrong_entry: Bool = false }

// Whether taking the motion about some point C could mend what was refused.
type Mending =
  | impossible
  | possible  // It might, as for `x'' = 1 - x^2`, but the fault is as likely to be a slip.
  | advised   // The equation looks like an orbit's, so the message says to give a C.

// Something is wrong with what the user gave, and `message` says what.
data Refusal { message: Text, mending: Mending = :impossible }

fn equation_refusal(column: Int?, fault: Str, mending: Mending) -> Refusal {
  place = if column is some(number) { ", column {number}" } else { "" }
  advice = if mending is :advised { ", {about_advice}" } else { "" }
  Refusal { message: "the equation{place}: {fault}{advice}", mending }
}

table divisor_mending(fault: formula.DivisorFault) -> Mending {
  :depends_on_x => :advised
  :not_a_number => :possible
  else          => :impossible
}

table problem_mending(problem: oscillator.Problem) -> Mending {
  :not_small      => :advised
  :no_oscillation => :possible
  else            => :impossible
}

fn read_equation(text: Str, about: Fraction?) -> Oscillator {
  oscillator.parse(text, about) catch e {
    fail match e {
      scan.ParseError(error) => equation_refusal(error.column, error.message, :impossible)
      formula.BadDivisor(bad) =>
        equation_refusal(bad.column, bad.fault.message, divisor_mending(bad.fault))
      oscillator.Problem(problem) =>
        equation_refusal(none, problem.message, problem_mending(problem))
    }
  }
}

// A number is short, so a column is given only where the message points at something in it.
fn read_number(option: Str, given: Text?) -> Fraction? {
  text = try given
  formula.parse_number(text) catch e {
    message = match e {
      scan.ParseError(error) => "{option}: {error.message}"
      formula.BadDivisor(bad) if bad.fault is :unclear_parentheses =>
        "{option}, column {bad.column}: {bad.fault.message}"
      formula.BadDivisor(bad) => "{option}: {bad.fault.message}"
    }

    fail Refusal { message }
  }
}

fn read_text(file: cli.FileOrDash) -> Text {
  contents = io.reader_or_stdin(file.path()).read_all() catch e { fail Refusal { message: "{e}" } }
  existing.decode(contents)
}

fn read_table(text: Str) -> existing.Table {
  existing.parse(text) catch problem { fail Refusal { message: "the table: {problem}" } }
}

// Reads the equation about the table's C, if it has one. An equation that no C could mend is
// refused without waiting for the table.
fn read_both(equation: Str, file: cli.FileOrDash) -> (Oscillator, existing.Table) {
  claim if succeeds { identical(result.0.about(), result.1.about) }

  plain = read_equation(equation, none) catch refusal {
    if refusal.mending is :impossible { fail refusal }
    theirs = read_table_to_mend(refusal, file)
    return (read_equation(equation, theirs.about), theirs)
  }

  theirs = read_table(read_text(file))
  (if theirs.about is none { plain } else { read_equation(equation, theirs.about) }, theirs)
}

// If the table can't be used either, the equation's refusal stands, unless the table gives a C.
fn read_table_to_mend(refusal: Refusal, file: cli.FileOrDash) -> existing.Table {
  text = read_text(file) catch other { fail refusal.beside(other) }
  read_table(text) catch other {
    fail if existing.has_about_line(text) { other } else { refusal.beside(other) }
  }
}

// Advice to add an `about:` line would puzzle someone who had only misspelled it, or the table's
// name.
fn Refusal.beside(self, other: Refusal) -> Refusal {
  if @mending is not :advised { return self }
  Refusal { message: "{@message}; also, {other.message}" }
}

fn derive(equation: Str, options: Derive) -> Outcome {
  entered = read_equation(equation, read_number("--about", options.about))
  value = read_number("--at", options.at)
  if options.order > max_order {
    fail Refusal { message: "--order: {options.order} is beyond the limit of {max_order}" }
  }

  amplitude = Amplitude { convention: options.amplitude, value }
  derived = coefficients.derive(entered, amplitude, :relative, options.order, options.period)
  Outcome { output: "{derived}" }
}

// Points to the first line that has the highest order, which may have been miscopied.
fn high_order_message(scope: Scope, trouble: Str) -> Text {
  "the table: line {scope.line} has order {scope.order}, {trouble}; --order skips higher entries"
}

// A miscopied order can take hours to reach, so this says where it is before the wait begins.
fn warn_of_high_order(scope: Scope) {
  if scope.order <= max_quiet_order { return }
  message = high_order_message(scope, "which may take a long time to derive")
  Log.line("lindstedt: {system.unquoted_line(message)}")
}

fn compare(equation: Str, file: cli.FileOrDash, options: Compare) -> Outcome {
  (entered, theirs) = read_both(equation, file)
  result = comparison.compare(entered, theirs, options.order, scope => {
    if options.order is none { warn_of_high_order(scope) }
  }) catch e {
    fail match e {
      comparison.Problem(problem) => Refusal { message: "the table: {problem.message}" }
      comparison.OrderTooHigh(high) => Refusal {
        message: high_order_message(high.scope, "beyond the limit of {max_order}"),
      }
    }
  }

  Outcome { output: report.write(result, theirs), has_wrong_entry: not result.wrong.is_empty() }
}

fn run(command: Command) -> Outcome {
  match command {
    :derive(equation, options) => derive(equation, options)
    :compare(equation, file, options) => compare(equation, file, options)
  }
}

fn main() -> u8 {
  command = cli.read<Command>("lindstedt") catch e { return cli.report(e) }
  outcome = run(command) catch refusal {
    return io.report(2, "lindstedt: {system.unquoted_line(refusal.message)}")
  }

  io.with_stdout(add => add(outcome.output)) catch e {
    return io.report(3, "lindstedt: the output is incomplete: {e}")
  }

  if outcome.has_wrong_entry { 1 } else { 0 }
}
