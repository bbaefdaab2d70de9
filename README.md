# lindstedt

Astronomy software often holds long tables of fractions that describe nearly circular motion, copied
from old derivations. This command checks such a table. You give it the equation of a slightly
nonlinear oscillator, and it derives the motion as a series in a small number, `eps`. It then prints
the coefficients, or tells you which entries of your table are wrong.

It uses the Lindstedt method, which corrects the frequency at each order so that no term grows with
time. Every fraction is exact.

## Deriving a series

Build the command, and ask for Duffing's oscillator through eps^1:

    $ stet release -o out/lindstedt
    $ out/lindstedt derive "x'' + x + eps x^3 = 0" --order 1
    # x'' + x + eps x^3 = 0, through eps^1
    # omega = sum of omega[n] eps^n, and omega^2 = sum of omega^2[n] eps^n
    # x = sum of x[n,k] eps^n cos(k tau), where tau = omega t
    amplitude: initial  # A is x at tau = 0

    omega[0] = 1
    omega^2[0] = 1
    x[0,1] = A

    omega[1] = 3/8 A^2
    omega^2[1] = 3/4 A^2
    x[1,1] = -1/32 A^3
    x[1,3] = 1/32 A^3

This says that a motion which starts at rest at x = A has the frequency omega = 1 + 3/8 eps A^2, and
that x is A cos(tau) + 1/32 eps A^3 (cos(3 tau) - cos(tau)).

## Checking a table

A table has the format that `derive` prints, with any of the entries, in any order. It has to have
an `amplitude:` line, which says what its A means. The table in examples/duffing.txt has two slips:

    $ out/lindstedt compare "x'' + x + eps x^3 = 0" examples/duffing.txt
    # x'' + x + eps x^3 = 0, through eps^3
    # omega = sum of omega[n] eps^n, and omega^2 = sum of omega^2[n] eps^n
    # x = sum of x[n,k] eps^n cos(k tau), where tau = omega t
    amplitude: initial  # A is x at tau = 0

    line 11: x[2,3]
      table:   24/1024 A^5
      derived: -3/128 A^5

    line 6: omega[3]
      table:   81/2084 A^6
      derived: 81/2048 A^6

    Compared 8 entries through eps^3: 2 wrong, first at line 11, x[2,3].

Wrong entries are listed lowest order first. The report also points out rows that are missing, which
don't count as wrong, and another meaning of A if the table fits it better.

The exit code is 0 if no entry is wrong, 1 if one is, 2 for input that can't be used, and 3 if
output was lost.

## What is proved, and what is only tested

The proofs begin once your text has been read, and end before the answer is turned into text. Some
of what follows speaks of options, units and a point C, which the finer rules explain further down.

### Checked on every run

Before anything is printed, the program checks the series that it found, and stops if that fails.
- Substituting the series into the equation leaves no error through the order. About C, the series
  is taken one order further for this, since that's what settles the last omega. It's substituted
  into the equation with its divisors, and not into an expansion of the force.
- The amplitude is exactly A under the stated convention. About C, x is C at order 0, and the
  amplitude of the rest is exactly eps A.
- Neither omega nor the period changes with time, and the series of omega^2 is omega's square.
- With a number for A, all that is checked either for every A or for that number. Any omega fits a
  motion that stands still. So where the number starts the motion at its own rest point, the series
  is checked for that number plus any multiple of eps, and one order further.
- The motion begins at the order where its amplitude comes in. With a number for A, the equation is
  also checked to be a linear oscillator, but for smaller terms.

A series can only hold cosines with constant coefficients. So it starts at rest, and no term of it
grows with time.

Three more facts are checked each time that they're needed. A common factor really divides, a
divisor isn't 0 where eps is 0, and the linear frequency is the positive square root of the
stiffness (the 4 in `x'' + 4 x`). So the proofs rely on the claims of the `big` library, but not on
its gcd or its square root.

### Proved of a series

- That check passes only a series of which those things are true. src/exactness.stet states them.
- Each value that `derive` prints or `compare` uses is the true coefficient of a series that passed
  the check. That holds in both units, and with a number in place of A.
- With a number for A, each entry is the general entry with that number put in. The general entry is
  the one that's derived with no number, for the same equation, convention, units and order.
- Through the order, a coefficient that's left out is 0. The exceptions are a period that wasn't
  asked for, and an absolute omega where the linear frequency wasn't found as a fraction.
- The period's series, times omega's in relative units, is exactly 1 through the order.
- Neither command asks the solver for an order beyond 1000.
- Adding, multiplying, inverting and taking powers of fractions are exact. So are adding,
  subtracting, multiplying, dividing and twice differentiating series.

### Proved of a comparison

- No line of a table is lost. Each line that isn't blank or just a comment gives one entry, or else
  the convention, the units, C or the value of A.
- A table is compared under the convention that it states, and with any units, C and value of A that
  it states.
- Units are never guessed. Unless the linear frequency is 1, a frequency is judged only if the table
  has a `frequency:` line, and a period only if that line says `relative`.
- A table that never mentions A is refused if any entry to compare ought to depend on A.
- An entry is marked wrong only if it really differs from the series, so that some power of A has a
  different number in front of it. Fractions needn't be in lowest terms.
- No wrong entry through the order is missed, and no entry beyond it is compared.
- No wrong entry has a lower order than the one that's reported first.
- The counts of compared, wrong and skipped entries are true.
- Once a table and its equation have been read, the table is refused only if:
  - it has no entry through the order, or has one to compare beyond order 1000,
  - it has no value for A, and no entry in which A is written,
  - it has a frequency or a period to compare, without the `frequency:` line that it needs, or
  - it has an absolute omega to compare, and the linear frequency wasn't found as a fraction.

### Only tested

- Reading is only tested. That covers the command line and passing its options on, multiplying out
  an equation, decoding a table's file, and what each of its lines is taken to say.
- So is which equations and lines are refused, and in what order. That includes `3/2(4)`, and a
  comment that may hide a line.
- Printing is only tested. That covers the values and their lowest terms, the heading, the report
  and its line numbers, the warning of a high order, and the exit codes.
- Tests show that the checks above always pass, and so that the solver always finds a series.
- Tests show that, about C and with no number for A, only the right omega can pass the check.
- Tests show that raising the order changes no entry, and that `compare` accepts what `derive`
  prints.
- Tests show that `--period` prints a row for each order, and changes no other line.
- Tests show that the linear frequency is found whenever it's a fraction.
- The sequence of the wrong entries after the first is only tested, and so are the notes about
  missing rows and other conventions.

The tests include textbook values, and a separate program, test/independent.py. It substitutes the
printed series exactly, looks for drift over 60 turns by numerical integration, and plants slips in
untidy tables of both units. About a point, it substitutes into random forces as Python reads them,
and holds r/a through order 20 against its closed form in Bessel functions. It also multiplies the
printed period by omega, and holds a pendulum's period through order 20 against the elliptic
integral.

## The finer rules

NOTES.md has the smallest of them, such as which fault is reported first.

### Writing an equation

Unless it's taken about a point, the equation is a linear oscillator, plus any polynomial in `x` and
`eps` whose terms all have a factor of `eps`. Write it with whole numbers, `+ - * / ^` and
parentheses, as in `2 x'' + 3 x = eps (1 + x)^2 - eps^2 x^5/120`. If it begins with a minus, put it
last, after `--`.

In an equation, a table or `--at`, `/` divides by just the next factor, as in `3/8 A^2` and
`1/2 (x + x^2)`. But `3/2(4)` could mean 6 or 3/8, so a divisor can't be followed directly by
parentheses that mention no variable, with or without spaces. Write `3/2*(4)` or `3/(2(4))`.
Exponents are whole numbers, so `(1 + x)^3/2` is a cube, halved, and not the power 3/2.

### The amplitude

The motion starts at rest. `--amplitude` chooses the convention that says what A means, and
`--at 1/2` puts a number in its place.

| Convention | A is |
|-|-|
| `initial`, the default | x at tau = 0 |
| `fundamental` | the whole coefficient of cos(tau) |
| `swing` | half the difference between x at tau = 0 and at tau = pi |

`compare` derives the series under the convention that the table states. A table of bare fractions
also needs a line such as `A = 1` or `A = 0`, but once one entry uses A, each is taken as written.
An entry uses A whenever A is written in its value, even if it cancels, as in `0 A`.

### The units of the frequency

Where the linear frequency isn't 1, `derive` gives `omega[n]` in units of it, and says so with the
line `frequency: relative`. A table may have one `frequency:` line, anywhere, to state its units.
Entries of x are the same under both.

| Line | `omega[n]` and `omega^2[n]` are |
|-|-|
| `frequency: relative` | in units of the linear frequency and of its square, as `derive` prints them |
| `frequency: absolute` | the relative values times the linear frequency and times its square |

So for `x'' + 4 x + eps x^3 = 0`, `omega[0]` is 1 in a relative table and 2 in an absolute one.
- If the linear frequency isn't 1, a table with an `omega` or `omega^2` entry to compare is refused
  without the line. Add `frequency: relative` to one that an earlier version of `derive` printed.
- If it isn't a fraction, as for `x'' + 2 x`, an absolute table with an `omega[n]` entry to compare
  is refused. Give `omega^2[n]` instead. Entries that `--order` skips count for neither rule.
- If it's 1, the line changes nothing and is never printed. Otherwise the heading repeats it.
- Every value in the report is in the table's units, and other conventions are tried in those units.

### The period

With `derive --period`, each order also has a row `period[n]`, even if it's 0. That's the
coefficient of eps^n in the period, 2 pi / omega, in units of the linear period, so `period[0]` is
always 1. For Duffing's oscillator, `period[1]` is `-3/8 A^2`. The heading gains a line on the
period, and no other line changes.

A table may have `period[n]` entries in the same units. If the linear frequency isn't 1, a table
with one to compare is refused unless it says `frequency: relative`.

### An orbit, as it's written

With `derive --about C`, or a line `about: C` anywhere in a table, the motion is a small oscillation
about the point x = C. Terms then need no factor of `eps`, and a divisor may be any formula in `x`
and `eps`. This checks an orbit's radius over its semimajor axis, r/a, in powers of the
eccentricity:

    $ out/lindstedt compare "x'' = (1 - eps^2)/x^3 - 1/x^2" examples/radius.txt
    # x'' = (1 - eps^2)/x^3 - 1/x^2, through eps^6
    # omega = sum of omega[n] eps^n, and omega^2 = sum of omega^2[n] eps^n
    # x = sum of x[n,k] eps^n cos(k tau), where tau = omega t
    amplitude: swing  # eps A is half the difference between x at tau = 0 and at tau = pi
    about: 1
    A = -1

    line 14: x[5,3]
      table:   45/182
      derived: 45/128

    line 16: x[6,4]
      table:   -2/5
      derived: 2/5

    Compared 14 entries through eps^6: 2 wrong, first at line 14, x[5,3].

To print that series, run `derive` with `--about 1 --at -1`.

- C is any fraction, written as for `--at`. At order 0, x is just `x[0,0]`, which is C.
- The motion starts at rest, and under each convention the amplitude of x - C is exactly eps A.
- A force of order eps at C is allowed, and gives `x[1,0]`.
- Order N gives every series through eps^N. Raising the order never changes an entry.
- At x = C with eps = 0, no divisor may be 0, even one that would cancel. The force has to be 0
  there, and its linear part has to pull back. That part gives the linear frequency, which is 1/8
  for `x'' = 4/x^3 - 1/x^2` about 4.
- The heading gives the equation as it was typed, and other conventions are tried about the same C.
- `/` still divides by just the next factor, as in `eps/2 x^4`. But the heading can't show that, so
  the equation is refused where a paper may mean something else. Write `*` or more parentheses:
  - between a divisor that mentions a variable and the next factor, as in `1/x (1 + x)`,
  - where a divisor touches a variable or a `(`, as in `eps/2x^4` and `1/2(1 + x)`, and
  - where a divisor ends in an exponent, and `/` and a digit follow, as in `1/x^5/2`.

### The perihelion's advance

In `x'' + x = 1 + eps x^2`, t is the angle around the orbit, so the period is the angle from one
perihelion to the next. The advance is that, less one turn.

    $ out/lindstedt derive "x'' + x = 1 + eps x^2" --about 1 --order 3 --period | grep period
    # period = 2 pi * sum of period[n] eps^n
    period[0] = 1
    period[1] = 1
    period[2] = 5/2
    period[3] = 15/2

So the advance is 2 pi (eps + 5/2 eps^2 + 15/2 eps^3 + ...) for each orbit. That holds only for a
nearly circular orbit, since `--about` makes the eccentricity as small as eps. For a fixed
eccentricity, write 1 + x in place of x, and leave `--about` out. A is then the eccentricity:

    $ out/lindstedt derive "x'' + x = eps (1 + x)^2" --order 2 --amplitude fundamental --period | grep period
    # period = 2 pi * sum of period[n] eps^n
    period[0] = 1
    period[1] = 1
    period[2] = 5/2 + 5/12 A^2

### Long tables, and the limits on the order

Give `compare` the name `-` to read a table from standard input, and `--order` to skip the higher
entries. It derives through the highest order that's left before it reports anything, so a miscopied
order such as `omega[200]` can keep it busy. If that order is above 25 and no `--order` is given, it
first writes one line to standard error, with the order and the first line that has it.

Neither command derives beyond order 1000. A table with a higher entry to compare is refused in
place of that warning, and the message names the same line.

Below order 1000, time is the limit.
- For `eps x^3`, order 100 takes about 2 seconds and order 200 about 30.
- A mixed force such as `eps (x^2 + x^3)` takes about 30 seconds at order 40.
- A number for A makes a mixed force much quicker, unless it has a great many digits. At order 25,
  `eps (x^2 + x^3 + x^4 + x^5)` takes under a second with `--at 1`, and about two minutes without.
- Order 20 of r/a takes about 0.2 seconds, order 40 about 12, and order 50 about 50. With `--at -1`,
  order 50 takes under a second.
- `compare` can take about three times as long if entries are wrong, since it tries the other
  conventions.

## Finding your way in the code

src/main.stet is the command, and its tests are in src/commands/, with a file for each subject.
src/oscillator.stet reads an equation, src/lindstedt.stet solves it, and src/substitution.stet
checks the solution. The check shares no more than arithmetic with the solver, so keep them apart.
src/existing.stet reads a table, and src/comparison.stet judges it. src/uniqueness.stet begins the
proof that a number for A gives the general entries.

Before you commit, run `stet prove --thorough` and `stet test --thorough --scripts`.
