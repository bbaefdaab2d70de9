# Reviews

## 2027-01-09, at 1ccacb6: no bug found

### What was tried, on the built program
- 1,611 random oscillators at orders 0 to 4, with and without `--about` and `--at`, under each
  convention, with numbers of up to 400 bits. A separate program substituted each series exactly,
  and checked its amplitude, omega^2, the period times omega, and lowest terms. `--period` only
  added lines, and raising the order changed none. Another 389 had a divisor of 0, and were refused.
- `compare` on each of those tables, as printed and then shuffled, in both units, with each kind of
  line end and up to two slips. It found just the slips, lowest order first.
- 60,000 garbled equations, with no panic. Odd spellings, white space and options, by hand.
- A table cut short at every byte, given twice, reached through a link, in UTF-16 or with a byte
  order mark, and a report fed back in. Each was refused or judged rightly.
- A table of 200,000 entries (0.3 s) and one of 12 MB (4 s). The largest orders that README.md names
  took about one and a half times as long as it says, three at a time and not in a release build.

### For the owner to decide
Each of these looks deliberate, or is a gap that README.md or NOTES.md names, but could hurt a user.

1. **README.md's perihelion advance holds only for a nearly circular orbit, and doesn't say so.**
   `--about 1` makes the amplitude eps A, so the eccentricity doesn't show until `period[4]`, and
   the example stops at order 3. For a fixed eccentricity e, the coefficient of eps^2 is
   5/2 + 5/12 e^2, and not 5/2. Numerical integration gives 2.517 at e = 0.2, and 2.838 at e = 0.9.
   The program is right, and `derive "x'' + x = eps (1 + x)^2" --order 3 --period` prints that form.
   Should the example say so?
2. **A table that's right for A = 0, and doesn't say so, can be marked wrong.** NOTES.md says that a
   0 in place of a single power of A "is wrong for any motion". But with a constant force, A = 0 is
   a real motion. For `x'' + x + eps x^3 = eps`, take the lines `amplitude: initial`,
   `omega[0] = 1`, `omega[1] = 0` and `x[1,0] = 1`, all of which `derive --at 0` prints. `compare`
   marks `omega[1]` wrong, with exit code 1, and accepts it once `A = 0` is added. Other tables that
   leave out A's value are refused. Should this one be?
3. **A Latin-1 line break can still hide an entry, after some letters.** For
   `x'' + x + eps x^3 = 0`, the bytes
   `amplitude: initial\nomega[1] = 3/8 A^2\n# CAF\xc9\x85omega[2] = 1 A\n` give "Compared 1 entry
   through eps^1: no disagreement.", and exit code 0, since C9 85 is also a character in UTF-8. With
   `caf\xe9` the table is refused. NOTES.md allows this, and such a file should be very rare.
4. **About a point, a wildly miscopied order uses up memory, and not just time.** For
   `x'' + x = 1 + eps x^2`, the lines `amplitude: initial`, `about: 1` and `period[20000000] = 1`
   took 2.6 GB in the 3 seconds before the run was stopped. The warning is printed first, but it and
   README.md speak only of time. Order 2000 took 13 MB in that time. Should there be a limit?
