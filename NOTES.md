# Notes

## Rules that must always hold
1. I never lose a peak that reaches my cutoff, however large the molecule is. A peak that I see at a
   low cutoff is still there at a higher one that it reaches.
2. The peaks that I get and the probability that was discarded add up to 1.
3. Peaks that my instrument can't separate come back as one, at their weighted center. One smooth
   hump on my instrument is one peak, whatever my cutoff.
4. Peaks that my instrument can separate stay apart, even with faint ones between them.
5. A mistyped formula, ion or label, an unknown element, or text that writes its counts both ways gets
   an error that points to the spot, and never a guess.
6. Nothing that I type, and no bad number in the table or the settings, crashes my software. Limiting
   memory is my software's job.
7. An ion gives exactly the peaks of its atoms written out as one formula with its charge.
8. A loss never takes an atom that isn't there.
9. When I get peaks for pasted text, they're exactly the peaks of that text without its spaces.
10. The same figures give exactly the same peaks, in any order of the table's rows and of their isotopes.

## Other rules
These are the ones that neither SPEC.md nor README.md gives.

### Peaks
- Of two peaks, the lighter one's mass sets the width m/R. So R = 100 just separates 100 from 101.
- A shoulder is a peak of its own, in spite of rule 3, if it's over m/R from a taller line and the line
  between them is under 7/8 of it.
- A broad valley has to be a few percent deep, and one that's under m/R across has to be between an
  eighth and a fifth.
- The floor of a valley is never a peak of its own. It's cut at about its lowest point, and each part
  counts toward the hump on its side. An exactly level floor may go mostly to one side.
- Two lines that are from 1 to 1.25 m/R apart are cut halfway, if what's within m/R of each, on either
  side, is under an eighth of it.
- A line under a millionth of the lines within m/R on each side has no say in where the valleys are.
  It counts toward the peak whose slope it's on.
- In finding valleys, heights or distances within a part in 100,000 are a tie, which the lighter side wins.
  So an exact tie, such as made-up elements give, goes the same way at every cutoff.
- A peak that's under the cutoff by two parts in a million or less is kept too.
- With a cutoff of 0, only probabilities under about 1e-308 are lost, and `discarded` is 0.

### Formulas, labels and ions
- A symbol is a capital and all the small letters after it. `Co` is never read as `CO`.
- A count can't be 0 or begin with 0, since `C02` is most likely a slip for `CO2`.
- A formula can't begin with a count.
- A label's mass number and figure may begin with 0. Figures are compared exactly, however long they are.
- A label is never the same as a bare symbol, even if its element has only that isotope, or its figure
  is the table's own.
- A term ends at the next sign or at the ion's `]`, and a group that's still open there is never closed.
- An empty ion is an error, and doesn't mean that there's no ion.
- An ion's charge can be at most 2^63 − 1, either way.
- The limit of 2^63 − 1 atoms of an element counts its labeled ones. In an ion, it holds before the
  losses, and the error points to the `M` with its count, or to the term with its sign, that passes it.

### Which mistake is blamed
- In an ion, the spelling comes first, then the limit on atoms, then the losses.
- A label is read from the left, so an unknown element in it comes before a later misspelling. Once it's
  spelled right, its isotope is checked, then its figure, then that there's an isotope to take the rest.
- An unclosed group is met at the end of the formula, and the innermost is blamed.
- Too many atoms in a formula are blamed on the symbol, label or group, with its count, that passes the limit.
- A `[` with no digit after it is blamed itself, in a formula and in an ion's term, as in `[M+[Fe]]+`.
- Of the spaces that can't be ignored, the first is blamed.
- In telling whether misspelled text also writes its counts both ways, a number is only a count if it
  follows a symbol, a label or a `)`. So `C 8 h10` and `K 4 [Fe]2` are blamed at the `h` and the `[`,
  but `C 8 Qq2` at its first space.
- An error covers the ignored spaces inside it, but none around it. An empty text is blamed at byte 0.

### The table and the settings
- An element is checked even if the ion loses all of it.
- A charge that would leave the lightest ion with no mass, even by rounding, is refused.
  That's an error in the settings, even if the charge is the ion's.
- The small caller takes its second argument for an ion unless it's a number.
