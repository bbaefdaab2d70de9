# lindstedt

Derives exact series for a slightly nonlinear oscillator by the Lindstedt method, and finds the
wrong entries in an existing table of them.

Build it with `stet release -o out/lindstedt`.

## Deriving a series

    $ out/lindstedt derive "x'' + x + eps x^3 = 0" --order 1
    # x'' + x + eps x^3 = 0, through eps^1
    # omega = sum of omega[n] eps^n, and omega^2 = sum of omega^2[n] eps^n
    # x = sum of x[n,k] eps^n cos(k tau), where tau = omega t
    amplitude: initial  # A is x at tau = 0

    omega[0] = 1
    omega^2[0] = 1
    x[0,1] = A

    omega[1] = 3/8 A^2
    omega^2[1] = 3/4 A^2
    x[1,1] = -1/32 A^3
    x[1,3] = 1/32 A^3

Without `--about`, the equation is a linear oscillator, plus any polynomial in `x` and `eps` whose
terms all have a factor of `eps`. Write it with whole numbers, `+ - * / ^` and parentheses, as in
`2 x'' + 3 x = eps (1 + x)^2 - eps^2 x^5/120`. If it begins with a minus, put it last, after `--`.
Where the linear frequency isn't 1, `omega[n]` is in units of it, and the heading says so with the
line `frequency: relative`.

In an equation, a table or `--at`, `/` divides by just the next factor, as in `3/8 A^2` and
`1/2 (x + x^2)`. But `3/2(4)` could mean 6 or 3/8, so a divisor can't be followed directly by
parentheses that mention no variable, with or without spaces. Write `3/2*(4)` or `3/(2(4))`.

The motion starts at rest. `--amplitude` says what A means, and `--at 1/2` puts a number in its
place.

| Convention | A is |
|-|-|
| `initial`, the default | x at tau = 0 |
| `fundamental` | the whole coefficient of cos(tau) |
| `swing` | half the difference between x at tau = 0 and at tau = pi |

With `--period`, each order also has a row `period[n]`, even if it's 0. That's the coefficient of
eps^n in the period, 2 pi / omega, in units of the linear period, so `period[0]` is always 1. For
the equation above, `period[1]` is `-3/8 A^2`. The heading gains a line on the period, and no
other line changes.

## Checking a table

    $ out/lindstedt compare "x'' + x + eps x^3 = 0" examples/duffing.txt
    # x'' + x + eps x^3 = 0, through eps^3
    # omega = sum of omega[n] eps^n, and omega^2 = sum of omega^2[n] eps^n
    # x = sum of x[n,k] eps^n cos(k tau), where tau = omega t
    amplitude: initial  # A is x at tau = 0

    line 11: x[2,3]
      table:   24/1024 A^5
      derived: -3/128 A^5

    line 6: omega[3]
      table:   81/2084 A^6
      derived: 81/2048 A^6

    Compared 8 entries through eps^3: 2 wrong, first at line 11, x[2,3].

A table has the format that `derive` prints, with any of the entries, in any order. It has to have
an `amplitude:` line, and the series is derived under that convention. A table of bare fractions
also needs a line such as `A = 1` or `A = 0`, but once one entry uses A, each is taken as written.
An entry uses A whenever A is written in its value, even if it cancels, as in `0 A`. Name `-` to
read standard input, and give `--order` to skip the higher entries.

A table may have one `frequency:` line, anywhere, to state its units. Entries of x are the same
under both.

| Line | `omega[n]` and `omega^2[n]` are |
|-|-|
| `frequency: relative` | in units of the linear frequency and of its square, as `derive` prints them |
| `frequency: absolute` | the relative values times the linear frequency and times its square |

So for `x'' + 4 x + eps x^3 = 0`, `omega[0]` is 1 in a relative table and 2 in an absolute one.
- If the linear frequency isn't 1, a table with an `omega` or `omega^2` entry to compare is refused
  without the line. Add `frequency: relative` to one that an earlier version of `derive` printed.
- If it isn't a fraction, as for `x'' + 2 x`, an absolute table with an `omega[n]` entry to compare
  is refused. Give `omega^2[n]` instead. Entries that `--order` skips count for neither rule.
- If it's 1, the line changes nothing and is never printed. Otherwise the heading repeats it.
- Every value in the report is in the table's units, and other conventions are tried in those units.

A table may also have `period[n]` entries, in units of the linear period, as `derive --period`
prints them. If the linear frequency isn't 1, a table with one to compare is refused unless it says
`frequency: relative`.

Wrong entries are listed lowest order first. The report also points out rows that are missing, which
don't count as wrong, and another convention if the table fits it better.

`compare` derives through the table's highest order before it reports anything, so a miscopied order
such as `omega[200]` can keep it busy. If that order is above 25 and no `--order` is given, it
first writes one line to standard error, with the order and the first line that has it.

Neither command derives beyond order 1000. A table with a higher entry to compare is refused in
place of that warning, and the message names the same line.

The exit code is 0 if no entry is wrong, 1 if one is, 2 for input that can't be used, and 3 if
output was lost.

Below order 1000, time is the limit. For `eps x^3`, order 100 takes about 2 seconds and order 200
about 30. A mixed force such as `eps (x^2 + x^3)` takes about 30 seconds at order 40. A number for A
makes a mixed force much quicker, unless it has a great many digits: `eps (x^2 + x^3 + x^4 + x^5)`
takes under a second at order 25 with `--at 1`, and about two minutes without. `compare` can take
about three times as long if entries are wrong, since it tries the other conventions.

## An orbit, as it's written

With `derive --about C`, or a line `about: C` anywhere in a table, the motion is a small oscillation
about x = C. Terms then need no factor of `eps`, and a divisor may be any formula in `x` and `eps`.
This checks r/a in powers of the eccentricity:

    $ out/lindstedt compare "x'' = (1 - eps^2)/x^3 - 1/x^2" examples/radius.txt
    # x'' = (1 - eps^2)/x^3 - 1/x^2, through eps^6
    # omega = sum of omega[n] eps^n, and omega^2 = sum of omega^2[n] eps^n
    # x = sum of x[n,k] eps^n cos(k tau), where tau = omega t
    amplitude: swing  # eps A is half the difference between x at tau = 0 and at tau = pi
    about: 1
    A = -1

    line 14: x[5,3]
      table:   45/182
      derived: 45/128

    line 16: x[6,4]
      table:   -2/5
      derived: 2/5

    Compared 14 entries through eps^6: 2 wrong, first at line 14, x[5,3].

To print that series, run `derive` with `--about 1 --at -1`.

- C is any fraction, written as for `--at`. At order 0, x is just `x[0,0]`, which is C.
- The motion starts at rest, and under each convention the amplitude of x - C is exactly eps A.
- A force of order eps at C is allowed, and gives `x[1,0]`.
- Order N gives every series through eps^N. Raising the order never changes an entry.
- `/` still divides by just the next factor, as in `eps/2 x^4`. But the heading can't show that, so
  the equation is refused where a paper may mean something else. Write `*` or more parentheses:
  - between a divisor that mentions a variable and the next factor, as in `1/x (1 + x)`,
  - where a divisor touches a variable or a `(`, as in `eps/2x^4` and `1/2(1 + x)`, and
  - where a divisor ends in an exponent, and `/` and a digit follow, as in `1/x^5/2`.
- Exponents are whole numbers, so `(1 + x)^3/2` is a cube, halved, and not the power 3/2.
- At x = C with eps = 0, no divisor may be 0, even one that would cancel. The force has to be 0
  there, and its linear part has to pull back. That part gives the linear frequency, which is 1/8
  for `x'' = 4/x^3 - 1/x^2` about 4.
- The heading gives the equation as it was typed, and other conventions are tried about the same C.

Order 20 of r/a takes about 0.2 seconds, order 40 about 12, and order 50 about 50. With `--at -1`,
order 50 takes under a second.

## The perihelion's advance

In `x'' + x = 1 + eps x^2`, t is the angle around the orbit, so the period is the angle from one
perihelion to the next.

    $ out/lindstedt derive "x'' + x = 1 + eps x^2" --about 1 --order 3 --period | grep period
    # period = 2 pi * sum of period[n] eps^n
    period[0] = 1
    period[1] = 1
    period[2] = 5/2
    period[3] = 15/2

The advance is that, less one turn: 2 pi (eps + 5/2 eps^2 + 15/2 eps^3 + ...) for each orbit.

## How far to trust it

**Checked on every run,** before a series or a report is printed
- Substituting the series into the equation leaves no error through the order. About C, the series
  is taken one order further for this, since that's what settles the last omega. It's substituted
  into the equation with its divisors, and not into an expansion of the force.
- The amplitude is exactly A under the stated convention. About C, x is C at order 0, and the
  amplitude of the rest is exactly eps A.
- omega doesn't change with time, and the series of omega^2 is its square.
- The period, where it's derived, doesn't change with time either.
- With a number for A, all that is checked either for every A or for that number. A series for just
  that number has to move from its first order, since any omega fits a motion that stands still. So
  where the number starts it at its own rest point, the series is checked for every amplitude of
  that number plus a multiple of eps, and one order further.

A series that failed would stop the program. A series can only hold cosines with constant
coefficients. So it starts at rest, and no term of it grows with time.

**Proved of a series**
- That check passes only a series of which those things are true. src/exactness.stet states them.
- Each value that `derive` prints or `compare` uses is the true coefficient of a series that passed
  the check. That holds in both units, and with a number in place of A.
- Through the order, a coefficient that's left out is 0. The exceptions are a period that wasn't
  asked for, and an absolute omega where the linear frequency wasn't found as a fraction.
- The period's series, times omega's in relative units, is exactly 1 through the order.
- Neither command asks the solver for an order beyond 1000.
- The arithmetic is exact: adding, multiplying, inverting and taking powers of fractions, and
  adding, subtracting, multiplying, dividing and twice differentiating series.

**Proved of a comparison**
- No line of a table is lost. Each line that isn't blank or just a comment gives one entry, or else
  the convention, the units, C or the value of A.
- A table is compared under the convention that it states, and with any units, C and value of A
  that it states.
- Units are never guessed. Unless the linear frequency is 1, a frequency is judged only if the table
  has a `frequency:` line, and a period only if that line says `relative`.
- A table that never mentions A is refused if any entry to compare ought to depend on A.
- An entry is marked wrong only if it really differs from the series: some power of A has a
  different number in front of it. Fractions needn't be in lowest terms.
- No wrong entry through the order is missed, and no entry beyond it is compared.
- No wrong entry has a lower order than the one that's reported first.
- The counts of compared, wrong and skipped entries are true.
- Once a table and its equation have been read, the table is refused only if:
  - it has no entry through the order, or has one to compare beyond order 1000,
  - it has no value for A, and no entry in which A is written,
  - it has a frequency or a period to compare, without the `frequency:` line that it needs, or
  - it has an absolute omega to compare, and the linear frequency wasn't found as a fraction.

Three facts are checked each time that they're needed: a common factor really divides, a divisor
isn't 0 where eps is 0, and the linear frequency is the positive square root of the stiffness (the 4
in `x'' + 4 x`). So the proofs rely on the claims of the `big` library, but not on its gcd or its
square root.

**Only tested**

The proofs begin once your text has been read, and end before the answer is turned into text. So
these are only tested:
- Reading the command line and passing its options on, reading and multiplying out an equation,
  decoding a table's file, and what each of its lines is taken to say.
- Which equations and lines are accepted, which are refused, and in what order. That includes
  `3/2(4)`, and a comment that may hide a line.
- All that's printed: the values and their lowest terms, the heading, the report and its line
  numbers, the warning of a high order, and the exit codes.
- That `--period` prints a row for each order, and changes no other line.
- That `compare` accepts what `derive` prints.

So are these:
- That the solver always finds a series that passes the check.
- That, about C or with a number for A, only the right omega can pass the check.
- That a series for one number is the general one with that number put in. Each solves the equation
  with the same amplitude, but it isn't proved that only one series can.
- That raising the order changes no entry.
- That the linear frequency is found whenever it's a fraction.
- The sequence of the wrong entries after the first, and the notes about missing rows and other
  conventions.

The tests include textbook values, and a separate program that substitutes the printed series
exactly, looks for drift over 60 turns by numerical integration, and plants slips in untidy tables
of both units. About a point, it substitutes into random forces as Python reads them, and holds r/a
through order 20 against its closed form in Bessel functions. It also multiplies the printed period
by omega, and holds a pendulum's period through order 20 against the elliptic integral.
