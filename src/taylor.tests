import scan
import ./formula

fn expanded(text: Str, center: Str, order: Size) -> Text {
  var input = scan.new(text)
  value = formula.read_expression(edit input, [:acceleration, :x, :eps])
  input.expect_end()
  expand(value, formula.parse_number(center), order).map(part => "{part}").join(", ")
}

expect expanded("x^2", "-3/2", 3) == "9/4, -3 x, x^2, 0"
expect expanded("x^3 + eps^2 x + eps^9", "0", 3) == "0, 0, 0, x + x^3"
expect expanded("1/x", "2", 3) == "1/2, -1/4 x, 1/8 x^2, -1/16 x^3"
expect expanded("1/(1 - eps - x)", "0", 2) == "1, 1 + x, 1 + 2 x + x^2"
expect expanded("(1 - eps^2)/x^3 - 1/x^2", "1", 3) == "0, -x, -1 + 3 x^2, 3 x - 6 x^3"
expect expanded("-(1/x + 1)^2/2", "1", 1) == "-2, 2 x"
expect expanded("1/(1 + 1/x)", "1", 2) == "1/2, 1/4 x, -1/8 x^2"
expect expanded("x'' + (x x'' + 1)/x", "1", 0) == "1"
expect expanded("1/x^4294967295", "-1", 1) == "-1, -4294967295 x"

test "a divisor that is 0 at the point is found, even if it would cancel" {
  (text, offset) = each(
    ("1/(x - 1)", 2),
    ("(x - 1)/(x - 1)", 8),
    ("0/eps", 2),
    ("(1/eps)^0", 3),
    ("1/(1/(x - 1))", 5),
    ("1/(1 - 1/x)", 2),
    ("1/x + 1/eps - 1/eps + 1/0", 8),
  )
  expect expanded(text, "1", each(0, 2)) fails ZeroDivisor { offset: found } and found == offset
}

type Small = Int where -3 <= it <= 3

test "dividing by a formula undoes multiplying by it" (terms: [Small; 4], center: Small) {
  [a, b, c, d] = terms
  divisor = "(1 + ({a} + {b} x)^2 + {c} eps x + {d} eps^2)"
  force = "x^3 - eps/(1 + x^2)"
  expect expanded("({force})/{divisor}*{divisor}", "{center}/2", 4)
    == expanded(force, "{center}/2", 4)
}
