// What the tests in commands/ share. They run the real main on a simulated machine, and each file
// there has one subject.
import server/scenarios { CommandResult, run_command, write_file }

pub const duffing = `"x'' + x + eps x^3 = 0"`
pub const stiff = `"x'' + 4 x + eps x^3 = 0"`
pub const radius = `"x'' = (1 - eps^2)/x^3 - 1/x^2"`

// These messages are written out, and not taken from the code, so that a change to one would show.
pub const decimal = "write a decimal as a fraction, such as 3/8"

pub const hidden_entry =
  "an unusual line break in the comment may hide an entry, so use a line feed"

pub const unclear_parentheses =
  "these parentheses may or may not be part of the divisor, so write `*` or more parentheses"

pub const unclear_factor =
  "this factor may or may not be part of the divisor, so write `*` or more parentheses"

pub const unstated_value =
  "the table: its entries leave out A, so add their powers of A, or a line such as `A = 1`"

pub const advice_of_about =
  "unless the motion is taken about a point, with `--about C` or a table's line `about: C`"

pub fn with_tool(scene: fn()) { scenarios.run(main, autostart: false, scene) }

pub fn refused(message: Str) -> CommandResult {
  CommandResult { exit_code: 2, stderr: "lindstedt: {message}\n" }
}

// What follows `amplitude:` in a heading.
pub const initial = "initial  # A is x at tau = 0"
pub const fundamental = "fundamental  # A is the whole coefficient of cos(tau)"
pub const initial_about = "initial  # eps A is x - x[0,0] at tau = 0"
pub const fundamental_about = "fundamental  # eps A is the whole coefficient of cos(tau)"
pub const swing_about = "swing  # eps A is half the difference between x at tau = 0 and at tau = pi"

// The start of a heading, through its `amplitude:` line. `stiffness` is given if it's to be shown.
pub fn heading(
  title: Str,
  order: Int,
  amplitude: Str,
  stiffness: Str? = none,
  has_period: Bool = false,
) -> Text {
  (root, square, over_root) = if stiffness is some(number) {
    ("sqrt({number}) * ", "{number} * ", " / sqrt({number})")
  } else {
    ("", "", "")
  }

  period = if has_period { "# period = 2 pi{over_root} * sum of period[n] eps^n\n" } else { "" }
  """
    # {title}, through eps^{order}
    # omega = {root}sum of omega[n] eps^n, and omega^2 = {square}sum of omega^2[n] eps^n
    {period}# x = sum of x[n,k] eps^n cos(k tau), where tau = omega t
    amplitude: {amplitude}
    """
}

// Returns what follows the heading.
pub fn findings(result: CommandResult) -> Text { result.stdout.cut_text("\n\n").1 else "" }

// Gives `compare` what `derive` printed, and expects the same heading and no disagreement. Returns
// what follows the heading.
pub fn round_trip(equation: Str, derived: Str) -> Text {
  write_file("derived.txt", derived)
  result = run_command("compare {equation} derived.txt")
  verdict = findings(result)
  expect result == CommandResult { stdout: "{derived.cut_text("\n\n").0}\n\n{verdict}" }
  expect verdict.ends_with(": no disagreement.\n")
  verdict
}
