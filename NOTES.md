# Notes

## Open questions about the spec
None.

## Rules that must always hold
1. Every fraction is exact. Nothing is rounded, however long the numbers get.
2. Substituting the printed series into my equation leaves no error through the order I asked for,
   about any C, and no term that grows with time survives.
3. The starting conditions hold exactly: the motion starts at rest, with the amplitude as stated.
   About C, the amplitude of x - C is eps A.
4. Every entry, the last omega included, is exactly that of the force as I wrote it. Raising the
   order never changes one, and with any number for A, each is the general one with that number put
   in.
5. The printed series of the period, times that of omega, is exactly 1 through the order. `--period`
   only adds lines, and every other line is printed unchanged.
6. An entry of my table is marked wrong only when both sides use the same stated amplitude
   convention, the same units of frequency and the same C, and the two values really differ. So a
   table that never mentions A is refused if any entry to compare ought to depend on A.
7. No wrong entry is missed, in either unit, and the one reported first is of the lowest order.
8. What `derive` prints, `compare` accepts with no disagreement.

## Other rules that a user would notice

### Formulas
- A decimal is refused, in an equation or a table, since it has probably been rounded.
- Two numbers side by side are refused, so that `1 024` is never read as a product.
- An order, a harmonic or an exponent has to fit in 32 bits, and parentheses nest under 1,000 deep.
- The force can't depend on `x'`, and `x''` can only be multiplied by a number. That goes by what's
  left once the equation is multiplied out, so about C, `(x x'' + 1)/x` is allowed. `x''` can't be
  in a divisor.

### Tables
- A table is refused if it gives an entry, a convention or C twice, has no entry to compare, or
  gives A a value and also uses A in an entry.
- A table's line ends at LF, CR LF or a lone CR, and so does its comment, which may be in any
  encoding that extends ASCII.
- A table is refused if, within one comment, an `=` or an `amplitude:`, `frequency:` or `about:`
  line follows a vertical tab, a form feed, U+0085, U+2028 or U+2029. Some programs show those as
  line breaks, so the comment may hide a line. The byte 0x85 is U+0085 in Latin-1 but an ellipsis on
  Windows, so where it isn't part of a UTF-8 character, it counts only if a line of a table starts
  right after it.

### Which fault is reported
- About C, a mistake in spelling is reported first, then a divisor that's 0, then a misuse of `x''`,
  and then the rest point and the linear part. A `/` that's in doubt counts as a mistake in
  spelling, and so does `x''` in a divisor.
- Without C, an equation is pointed to `--about` only if it's refused for a divisor that depends on
  x or for a term with no eps. `x/(1 + eps)` and `x'' = 1 - x^2` aren't, though C may mend them.
- If the equation and the table are both refused, the equation's fault is reported. But if C might
  mend it and the table has an `about:` line, the table's is. A message that points to `about:`
  gives the table's fault too.
- The faults that need no deriving come first, and an order beyond 1000 is the last of them. None of
  them comes with the warning of a high order. Leaving out A is found only after deriving.

### What's printed
- `derive` leaves out the coefficients of x that are 0, even `x[0,0]` about 0, and prints those of
  the frequency and the period.
- Within one order, disagreements are listed as omega, omega^2, the period, and then x by harmonic.
- A report's heading has the line on the period only if a period is compared.
- A missing row is pointed out only between the lowest and highest order that the table gives for
  that series.
- Another convention is suggested whenever it would leave fewer wrong entries. They're still wrong
  under the stated one, so the exit code stays 1.
