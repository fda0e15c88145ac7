# Notes

## Open questions
1. Is a shoulder a peak? Rules 3 and 4 disagree when a weak line is over m/R from a tall one, with a
   slightly weaker line between them. Today it's a peak of its own if that line is under 7/8 of it. So
   Sn at resolution 34 gives 118.39 and a 6% peak at 123.91, though Gaussian peaks would show one hump
   with a shoulder. The alternative is to need a dip in the signal, which would hide small peaks
   beside tall ones.
2. How deep does a valley have to be? README.md gives today's figures, which assume Gaussian peaks
   with m/R as their width at half height. An instrument whose R goes by a 10% valley would separate
   more than is predicted.
3. Should the library limit its own memory? Today rule 6 holds for memory only if the caller uses
   `isotopes_TRY` with a limit, as the small caller does. The alternative is a new setting for the most
   lines, with an error of its own, which changes the C interface.

## Rules that must always hold
1. I never lose a peak that reaches my cutoff, however large the molecule is. A peak that I see at a
   low cutoff is still there at a higher one that it reaches.
2. The peaks that I get and the probability that was discarded add up to 1.
3. Peaks that my instrument can't separate come back as one, at their weighted center. One smooth
   hump on my instrument is one peak, whatever my cutoff.
4. Peaks that my instrument can separate stay apart, even with faint ones between them.
5. A mistyped formula or an unknown element gets an error that points to the spot, and never a guess.
6. Nothing that I type, and no bad number in the table or the settings, crashes my software.

## Other rules
- Of two peaks, the lighter one's mass sets the width m/R. So R = 100 just separates 100 from 101.
- The floor of a valley is never a peak of its own. It's cut at about its lowest point, and each part
  counts toward the hump on its side. An exactly level floor may go mostly to one side.
- Two lines that are from 1 to 1.25 m/R apart are cut halfway, if what's within m/R of each, on either
  side, is under an eighth of it.
- A line under a millionth of the lines within m/R on each side has no say in where the valleys are.
  It counts toward the peak whose slope it's on.
- In finding valleys, heights or distances within a part in 100,000 are a tie, which the lighter side wins.
- A peak's height is its total probability, so an unresolved hump counts by its area.
- A peak that's under the cutoff by two parts in a million or less is kept too.
- With a cutoff of 0, only probabilities under about 1e-308 are lost, and `discarded` is 0.
- A symbol is a capital and all the small letters after it. `Co` is never read as `CO`.
- A count can't be 0 or begin with 0, since `C02` is most likely a slip for `CO2`.
- Spaces, square brackets, dots, charge signs and a leading count are all errors.
- If several groups are never closed, the error points to the innermost.
- An element can have at most 2^63 − 1 atoms.
- The formula is checked first, then the table, then the settings. Only the first problem is reported.
- Only the elements that the formula names are checked, so a table may list others with no abundances.
- An element's abundances have to add up to 1 within 0.001, and are then scaled to exactly 1.
  Percentages are refused, and so is a symbol that's listed twice.
- Masses are from 1e-100 to 1e100, and the resolution from 1 to 1e12, so that doubles can hold the work.
- The work limit counts each pair of lines that's combined, and each pair that's too close to separate.
- A charge that would leave the lightest ion with no mass, even by rounding, is refused.
