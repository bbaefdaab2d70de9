# Notes

## Open questions about the spec
- **Is a row that a table leaves out a disagreement?** Old tables are often cut short on purpose, or
  give only the frequency. So a missing row is pointed out, but only a listed entry can be wrong.
- **Which amplitude conventions do the tables use?** The spec names none. There are three here: the
  starting displacement, the coefficient of the fundamental, and half the swing. A table that fixes
  the amplitude in another way, such as by the energy, is refused.

## Rules that must always hold
1. Every fraction is exact. Nothing is rounded, however long the numbers get.
2. Substituting the printed series into my equation leaves no error through the order I asked for.
3. The starting conditions hold exactly: the motion starts at rest, with the amplitude as stated.
4. No term that grows with time survives.
5. An entry of my table is marked wrong only when both sides use the same stated amplitude
   convention, and the two values really differ.
6. No wrong entry is missed, and the one reported first is the one of the lowest order.
