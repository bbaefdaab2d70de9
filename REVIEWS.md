# Reviews

## 2027-01-09, at 1ccacb6: no bug found

### What was tried, on the built program
- 1,611 random oscillators at orders 0 to 4, with and without `--about` and `--at`, under each
  convention, with numbers of up to 400 bits. A separate program substituted each series exactly,
  and checked its amplitude, omega^2, the period times omega, and lowest terms. `--period` only
  added lines, and raising the order changed none. Another 389 had a divisor of 0, and were refused.
- `compare` on each of those tables, as printed and then shuffled, in both units, with each kind of
  line end and up to two slips. It found just the slips, lowest order first.
- 60,000 garbled equations, with no panic. Odd spellings, white space and options, by hand.
- A table cut short at every byte, given twice, reached through a link, in UTF-16 or with a byte
  order mark, and a report fed back in. Each was refused or judged rightly.
- A table of 200,000 entries (0.3 s) and one of 12 MB (4 s). The largest orders that README.md names
  took about one and a half times as long as it says, three at a time and not in a release build.

### For the owner to decide
Each of these looks deliberate, or is a gap that README.md or NOTES.md names, but could hurt a user.

1. **README.md's perihelion advance holds only for a nearly circular orbit, and doesn't say so.**
   `--about 1` makes the amplitude eps A, so the eccentricity doesn't show until `period[4]`, and
   the example stops at order 3. For a fixed eccentricity e, the coefficient of eps^2 is
   5/2 + 5/12 e^2, and not 5/2. Numerical integration gives 2.517 at e = 0.2, and 2.838 at e = 0.9.
   The program is right, and `derive "x'' + x = eps (1 + x)^2" --order 3 --period` prints that form.
   Should the example say so?
2. **A table that's right for A = 0, and doesn't say so, can be marked wrong.** NOTES.md says that a
   0 in place of a single power of A "is wrong for any motion". But with a constant force, A = 0 is
   a real motion. For `x'' + x + eps x^3 = eps`, take the lines `amplitude: initial`,
   `omega[0] = 1`, `omega[1] = 0` and `x[1,0] = 1`, all of which `derive --at 0` prints. `compare`
   marks `omega[1]` wrong, with exit code 1, and accepts it once `A = 0` is added. Other tables that
   leave out A's value are refused. Should this one be?
3. **A Latin-1 line break can still hide an entry, after some letters.** For
   `x'' + x + eps x^3 = 0`, the bytes
   `amplitude: initial\nomega[1] = 3/8 A^2\n# CAF\xc9\x85omega[2] = 1 A\n` give "Compared 1 entry
   through eps^1: no disagreement.", and exit code 0, since C9 85 is also a character in UTF-8. With
   `caf\xe9` the table is refused. NOTES.md allows this, and such a file should be very rare.
4. **About a point, a wildly miscopied order uses up memory, and not just time.** For
   `x'' + x = 1 + eps x^2`, the lines `amplitude: initial`, `about: 1` and `period[20000000] = 1`
   took 2.6 GB in the 3 seconds before the run was stopped. The warning is printed first, but it and
   README.md speak only of time. Order 2000 took 13 MB in that time. Should there be a limit?

## 2027-01-09, at 30f66ee: no wrong value, one slow case and two small mismatches

### What was tried, where the review above didn't look
- 8,000 tables against a separate model of the whole report: `--order`, skipped entries, missing
  rows, other conventions and refusals, with values factored, reordered and not in lowest terms.
- 5,000 random nested forces about a point, at orders 6 to 10, with implied products and `x''` in
  seven disguises. Python read each one too. 2,821 series passed its exact substitution, 1,441 forces
  were rightly refused for a divisor of 0, and 738 were refused for an unclear divisor.
- Three series at orders 20, 25 and 50, whose omega^2 and x matched a separate solver's, row by row.
- 4,000 fractions of up to about 20,000 digits, many at the edges of 64-bit words, for lowest terms,
  printing, and finding the linear frequency.
- A table through a slow pipe, a folder, odd file names, closed and full streams, and repeated
  options. The times of about 30 forces, such as a pendulum's, Lennard-Jones and an oblate planet's.

### Bugs, worst first
1. **With a number for A, a force of several terms takes minutes where seconds would do.**

       derive "x'' + x + eps (x^2 + x^3 + x^4 + x^5) = 0" --order 25 --at 1

   It should take seconds: a plain Python script gave the same 1,375 rows of omega^2 and x in 0.9 s,
   though without the program's check. The release build took 117 s. `compare` took 125 s on that
   table, with no warning, as the order isn't above 25. With its `A = 1` line left out, it took as
   long to refuse it. The answers are right, and README.md does say that time limits the order, but
   its only figure for a mixed force is 30 s at order 40.

   | Force, with `--at 1` | Order | Program | Python |
   |-|-|-|-|
   | `eps (x^2 + x^3 + x^4 + x^5 + x^6 + x^7)` | 20 | 281 s | 1.0 s |
   | `eps (x^2 + x^3)` | 50 | 117 s | 1.5 s |

The other two do little harm, and mending the words would do as well as mending the program.

2. **An entry `0 A` doesn't count as using A.** For `x'' + x + eps x^2 = 0`, take the lines
   `amplitude: initial`, `omega[1] = 0 A` and `omega[2] = -5/12`. README.md says that "once one entry
   uses A, each is taken as written", so `omega[2]` should be marked wrong. The table was refused,
   with "its entries leave out A". And `A = 1` with `omega[1] = 0 A` was accepted, though NOTES.md
   refuses a table that gives A a value and also uses A.
3. **`x''` in a divisor is reported before a divisor that's 0.** For
   `derive "x'' + x = 1/(x - 1) + 1/x''" --about 1 --order 1`, NOTES.md's order of faults calls for
   "division by zero". The program reported the misuse of `x''`, at column 25.

### For the owner to decide
- **About a point, the heading doesn't show how a `/` was read.** `/` divides by just the next
  factor, as you asked. So in `x'' = 1/x^3 - 1/x^2 - eps/2x^4`, the last term is eps x^4 / 2, though a
  paper would mean eps/(2 x^4). The lines `amplitude: initial`, `about: 1` and `omega[1] = 1/2` are
  right for the paper's force, and `omega[1]` is marked wrong, against 5/2. Likewise,
  `x'' + x/(1 + x^2)^3/2 = 0` about 0 is read as a cube, halved, and gives `omega[2] = -9/8 A^2`,
  where the power 3/2 has -9/16 A^2. Without C, the heading is multiplied out, so such a slip shows.
  About C, it repeats what was typed. Should these two spellings be refused, as `3/2(4)` is?
