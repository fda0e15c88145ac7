# Notes

## Open questions
- **What happens to a row of peaks, each too close to the next, whose ends are far apart?** SPEC.md
  wants neighbors merged and the ends apart, and no answer does both. We go by what the instrument
  would show. If the signal dips between the ends they stay apart, and if it's one hump, as a protein
  is at low resolution, it's one peak.
- **Does the charge add protons?** We assume not. The formula is the whole ion's, and the charge only
  takes away or adds electrons.

## Rules that must always hold
1. I never lose a peak that reaches my cutoff, however large the molecule is.
2. The peaks that I get and the probability that was discarded add up to 1.
3. Peaks that my instrument can't separate come back as one, at their weighted center.
4. Peaks that my instrument can separate stay apart, even with faint ones between them.
5. A mistyped formula or an unknown element gets an error that points to the spot, and never a guess.
6. Nothing that I type, and no bad number in the table or the settings, crashes my software.
