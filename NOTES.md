# Notes

## Open questions about the spec
None.

## Rules that must always hold
1. Every fraction is exact. Nothing is rounded, however long the numbers get.
2. Substituting the printed series into my equation leaves no error through the order I asked for.
3. The starting conditions hold exactly: the motion starts at rest, with the amplitude as stated.
4. No term that grows with time survives.
5. An entry of my table is marked wrong only when both sides use the same stated amplitude
   convention and the same units of frequency, and the two values really differ.
6. No wrong entry is missed, in either unit, and the one reported first is of the lowest order.
7. What `derive` prints, `compare` accepts with no disagreement.

## Other rules that a user would notice
- A decimal is refused, in an equation or a table, since it has probably been rounded.
- Two numbers side by side are refused, so that `1 024` is never read as a product.
- The force can't depend on `x'`, and `x''` can only be multiplied by a number.
- An order, a harmonic or an exponent has to fit in 32 bits, and parentheses nest under 1,000 deep.
- `derive` leaves out the coefficients of x that are 0, and prints those of the frequency.
- Within one order, disagreements are listed as omega, omega^2, and then x by harmonic.
- A table is refused if it gives an entry or a convention twice, has no entry to compare, or gives
  A a value and also uses A in an entry.
- A table that never mentions A is refused if an entry ought to depend on A. The exception is a 0 in
  place of a single power of A, which is wrong for any motion.
- A table that's refused before anything is derived, as for its units, gets no warning of its order.
- A missing row is pointed out only between the lowest and highest order that the table gives for
  that series.
- Another convention is suggested whenever it would leave fewer wrong entries. They're still wrong
  under the stated one, so the exit code stays 1.
- A table's comments may be in any encoding that extends ASCII.
- A table's line ends at LF, CR LF or a lone CR, and so does its comment.
- A table is refused if, within one comment, an `=`, an `amplitude:` line or a `frequency:` line
  follows a vertical tab, a form feed, U+0085, U+2028 or U+2029. Some programs show those as line
  breaks, so the comment may hide a line. The byte 0x85 is U+0085 in Latin-1 but an ellipsis on
  Windows, so where it isn't part of a UTF-8 character, it counts only if a line of a table starts
  right after it.
