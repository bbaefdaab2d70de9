// The command line, and all of the program's input and output.
import cli
import io
import scan
import system
import ./coefficients { Amplitude }
import ./convention { Convention }
import ./formula
import ./fraction { Fraction }
import ./oscillator { Oscillator }

// Derives exact series for a slightly nonlinear oscillator, such as "x'' + x + eps x^3 = 0".
type Command =
  | derive(equation: Text, Derive)  // print the coefficients

data Derive {
  order: u32,                        // the highest power of eps
  amplitude: Convention = :initial,  // A is x(0), the coefficient of cos(tau), or half the swing
  at: Text?,                         // put this fraction in place of A
}

Command is cli.Cli

Derive is cli.Cli {
  order as "-n --order N", amplitude as "--amplitude", at as "--at A"
}

// Something is wrong with what the user gave, and `message` says what.
data Refusal { message: Text }

fn read_equation(text: Str) -> Oscillator {
  oscillator.parse(text) catch e {
    message = match e {
      scan.ParseError(error) => "the equation, column {error.column}: {error.message}"
      oscillator.Problem(problem) => "the equation: {problem}"
    }

    fail Refusal { message }
  }
}

fn read_amplitude(text: Str) -> Fraction {
  formula.parse_number(text) catch e { fail Refusal { message: "--at: {e.message}" } }
}

fn derive(equation: Str, options: Derive) -> Text {
  entered = read_equation(equation)
  value = if options.at is some(text) { some(read_amplitude(text)) } else { none }
  amplitude = Amplitude { convention: options.amplitude, value }
  "{coefficients.derive(entered, amplitude, options.order)}"
}

fn main() -> u8 {
  :derive(equation, options) = cli.read<Command>("lindstedt") catch e { return cli.report(e) }
  output = derive(equation, options) catch refusal {
    return io.report(2, "lindstedt: {system.unquoted_line(refusal.message)}")
  }

  io.with_stdout(add => add(output)) catch e {
    return io.report(3, "lindstedt: the output is incomplete: {e}")
  }

  0
}
