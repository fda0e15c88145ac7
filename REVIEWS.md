# Reviews

## 2027-01-07, of c387888
**No bug found.** All of this went through the built C library, from a caller that isn't committed.
- **Pruning.** 10,000 drawn molecules, with labels and without, each at six cutoffs. No peak was lost or
  regrouped, the probabilities and `discarded` added up to 1, and the mean mass was right.
- **Merging.** Over 200,000 pairs of a formula and a resolution, 25,000 of them in fine structure, against
  a Gaussian plot of the lines. No valley over a fifth deep was bridged, between tops that reach 0.3% of
  the tallest. In 200,000 made-up rows of separable lines with faint ones between them, no peak went missing.
- **Pasted text.** 150,000 formulas and ions with stray spaces and typos, against the same text without
  its spaces. The peaks were the same to the bit. A refusal that differed had a split number or symbol,
  in those that I read.
- **Extremes.** 196,000 calls with masses from 1e-100 to 1e100, counts up to 2^61, labels with 400
  decimals and the largest charges. Also a million nested groups, and 3,000 different labels. None
  panicked, or gave a peak that wasn't finite.

### For the owner to decide
None of these breaks a written rule, but each could hurt a user.
1. **A count with a space on both sides gives another compound, with no warning.** `NaCl 2 H2O` gives
   110.938, which is NaCl2H2O. The dihydrate is at 93.980. A charge pasted with no sign goes the same
   way, so `Sn 2` is two tin atoms. This is open question 2 in NOTES.md.
2. **`C 8H10` and `H 2O` are refused,** though the ticket says to ignore every space. This is open
   question 1 in NOTES.md.
3. **A shoulder that becomes a peak needn't be weak.** `peaks C25H38NO13Cl2 0 351 0.01` gives 630.39
   (100%) and 632.75 (85%), where a Gaussian plot has just one top. That follows the rule for shoulders
   in NOTES.md, but that rule speaks of a weak line, and README.md's example is 6%. It's common for
   chlorine compounds when m/R is a little under 2.
4. **A cutoff of 0 can take hundreds of times as long as a tiny one.** Titin,
   `peaks C169719H270466N45688O52238S911 1 1e6 0`, took 56 s. With a cutoff of 1e-12, it printed the same
   one peak in 0.15 s. Insulin at 1e6 took 6 s, against 0.07 s at 1e-9. README.md warns of the memory
   that a cutoff near 0 takes, but not of the time.

## 2027-01-07, of 50bc6af
**One bug found, in speed.** I found no wrong peak. All of this went through the built C library, from
callers that aren't committed, mostly with a table of 33 real elements.

### Bug: a large metal cluster takes minutes at some resolutions, and seconds at a higher one
The charge is 1 and the cutoff 0.01. In each row, both resolutions give the same number of peaks, with the
same tallest one.

| Formula | Peaks | Slow | Quick |
|-|-|-|-|
| `Mo132O372C60H234` | 163 | 511 s at R = 1e6, and 185 s at 7e5 | 18 s at 1.4e6 |
| `Pd84O42C56H84P42O224` | 104 | 78 to 109 s at 1e6 | 4 s at 1.1e6 |
| `Sn64` | 105 | 86 s at 7e5, and 38 s at 5e5 | 3 s at 1e6 |

The small caller has tin, so it shows this too:
```sh
out/peaks Sn48 1 5e5 0.01    # 91 peaks, in 35 s
out/peaks Sn48 1 7e5 0.01    # 91 peaks, in 1.2 s
out/peaks Sn64 1 7e5 0.01    # "this needs more than the work limit: raise that, or lower the resolution"
out/peaks Sn64 1 1e6 0.01    # 105 peaks, in 2.7 s
```
- **The right answer** is those peaks, in no more than about the time that the higher resolution takes. The
  library itself shows that seconds will do, and README.md says that time grows with the resolution. The
  first two formulas are modeled on known molybdenum and palladium clusters, and 5e5 to 1e6 are ordinary
  settings for an FT-ICR instrument.
- **What it did:** it took about 25 times as long. With a work limit, it refused a formula that it answers
  at a higher resolution, and told the user to lower it. The four proteins that I timed had no such jump.

### What else I tried
- **The C side.** Eight threads at once on small stacks, with heaps and without, while some ran out of
  memory. Also 33,000 calls with a small heap limit, a host that changes the rounding mode, flushes to zero
  or traps on floats, null texts, and empty rows in the table. No answer changed, and valgrind saw no leak or race.
- **True positions and heights.** 1,400 predictions with metals, at charges from −30 to 7, against a separate
  convolution by whole daltons. The same peaks, to 3e-7 Da and a part in 100,000.
- **Faint peaks.** 85,000 pairs of a formula and a resolution, against a Gaussian plot of the exact lines.
  Every top down to a millionth of the tallest had its own peak, if its valleys were over a fifth deep.
- **One hump is one peak.** 10,000 even clusters with gaps under 15/16 of m/R, with labels and without, at
  cutoffs down to 0. Each was one peak, at its average mass.
- **The work limit.** Of 2,000 drawn calls with a limit of 1e7, at R up to 1e12, the slowest took 3.8 s.
  That's within README.md's 400 ns a pair.
- **Text with no spaces.** 100,000 formulas and ions, with typos and without, got the same peaks or the same
  error as before the ticket (2c1a9e7), and as quickly.

### For the owner to decide
Neither breaks a written rule, but each could hurt a user.
1. **A label without its brackets, in an ion, is a count, with no warning.** `CH4` as `[M+37Cl]-` gains 37
   chlorines, and gives peaks from 1311.88 up. She most likely meant `[M+[37Cl]]-`, at 53.00. The grammar
   can't tell that from `[M+2H]2+`, and README.md doesn't warn of it.
2. **The order of the table can regroup peaks at the limit of resolution.** Shuffling its rows and their isotopes
   did so for 2 of 10,000 drawn molecules. `Cu2Au2Sn3C54H13` at R = 789945 has a 58% peak at 1538.6045 in
   one order, and in another has 54% at 1538.6042 and 3.4% at 1538.6103. README.md lets such a close call go
   either way, but two programs with the same figures can then disagree.
