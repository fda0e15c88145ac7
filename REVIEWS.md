# Reviews

## 2027-01-07, of c387888
**No bug found.** All of this went through the built C library, from a caller that isn't committed.
- **Pruning.** 10,000 drawn molecules, with labels and without, each at six cutoffs. No peak was lost or
  regrouped, the probabilities and `discarded` added up to 1, and the mean mass was right.
- **Merging.** Over 200,000 pairs of a formula and a resolution, 25,000 of them in fine structure, against
  a Gaussian plot of the lines. No valley over a fifth deep was bridged, between tops that reach 0.3% of
  the tallest. In 200,000 made-up rows of separable lines with faint ones between them, no peak went missing.
- **Pasted text.** 150,000 formulas and ions with stray spaces and typos, against the same text without
  its spaces. The peaks were the same to the bit. A refusal that differed had a split number or symbol,
  in those that I read.
- **Extremes.** 196,000 calls with masses from 1e-100 to 1e100, counts up to 2^61, labels with 400
  decimals and the largest charges. Also a million nested groups, and 3,000 different labels. None
  panicked, or gave a peak that wasn't finite.

### For the owner to decide
None of these breaks a written rule, but each could hurt a user.
1. **A count with a space on both sides gives another compound, with no warning.** `NaCl 2 H2O` gives
   110.938, which is NaCl2H2O. The dihydrate is at 93.980. A charge pasted with no sign goes the same
   way, so `Sn 2` is two tin atoms. This is open question 2 in NOTES.md.
2. **`C 8H10` and `H 2O` are refused,** though the ticket says to ignore every space. This is open
   question 1 in NOTES.md.
3. **A shoulder that becomes a peak needn't be weak.** `peaks C25H38NO13Cl2 0 351 0.01` gives 630.39
   (100%) and 632.75 (85%), where a Gaussian plot has just one top. That follows the rule for shoulders
   in NOTES.md, but that rule speaks of a weak line, and README.md's example is 6%. It's common for
   chlorine compounds when m/R is a little under 2.
4. **A cutoff of 0 can take hundreds of times as long as a tiny one.** Titin,
   `peaks C169719H270466N45688O52238S911 1 1e6 0`, took 56 s. With a cutoff of 1e-12, it printed the same
   one peak in 0.15 s. Insulin at 1e6 took 6 s, against 0.07 s at 1e-9. README.md warns of the memory
   that a cutoff near 0 takes, but not of the time.
