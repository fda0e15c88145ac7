# isotopes
A library for C programs that turns a chemical formula into the cluster of peaks that a mass
spectrometer should show. You pass the formula, the charge or an ion such as `[M+H]+`, the
resolution, a cutoff and your own table of isotopes. It returns each peak's m/z and height, and how
much probability it discarded.

## Try it
```sh
stet release isotopes.stet --lib c -o out
cc -O2 -iquote out hosts/c/peaks.c out/libisotopes.a -pthread -o out/peaks
out/peaks CHCl3 1 2000 0.02    # formula, charge, resolution, cutoff
```
```
             m/z  probability    height
       117.91383   4.3013e-01  100.000% |########################################
       119.91088   4.1287e-01   95.987% |######################################
       121.90793   1.3210e-01   30.712% |############
       123.90498   1.4089e-02    3.276% |#
       discarded   1.0813e-02
```
An ion can go in place of the charge, as in `out/peaks '[13C:99%]6H12O6' '[M-H]-' 5000 0.001`.
Either can be pasted with its spaces:
```sh
out/peaks 'C8 H10 N4 O2' '[M + H]+' 5000 0.001    # the same peaks as C8H10N4O2 as [M+H]+
```

## Call it
out/isotopes.h documents each field. Build this as peaks.c is built above.
```c
#include <stdio.h>
#include "isotopes.h"

int main(void) {
  isotopes_Isotope x[] = {{.mass = 10, .abundance = 0.5}, {.mass = 11, .abundance = 0.5}};
  isotopes_Element table[] = {{.symbol = {(const uint8_t *)"X", 1}, .isotopes = {x, 2}}};
  isotopes_Bytes formula = {(const uint8_t *)"(X)2", 4};
  isotopes_Settings settings = {.charge = 0, .resolution = 1000, .cutoff = 0.001, .work_limit = 1000000000};

  // Without a heap that has a limit, a call that runs out of memory would abort the program.
  isotopes_Heap heap = {.limit = 1000 * 1000 * 1000};
  isotopes_ClusterOrProblem result;
  isotopes_TryStatus status =
    isotopes_TRY(&heap, result = isotopes_predict(formula, (isotopes_ElementSlice){table, 1}, &settings));

  bool is_ok = status == isotopes_RETURNED && result.kind == isotopes_ClusterOrProblem_ok;
  if (is_ok) {
    for (size_t i = 0; i < result.ok.peaks.size; i++) {
      printf("%g %g\n", result.ok.peaks.data[i].mz, result.ok.peaks.data[i].height);  // 20 0.5, 21 1, 22 0.5
    }
  } else if (status == isotopes_RETURNED) {
    isotopes_Text message = isotopes_describe(&result.failed);
    fprintf(stderr, "%.*s\n", (int)message.size, message.data);
    isotopes_drop_Text(&message);
  } else {
    fprintf(stderr, "%s\n", status == isotopes_OUT_OF_MEMORY ? "this needs too much memory" : isotopes_stopped());
  }

  isotopes_free_heap(&heap);  // This frees the result too.
  return is_ok ? 0 : 1;
}
```
The library keeps no state, so threads may call it at once, each with its own heap. Limiting memory is
your job, as above: a very high resolution with a cutoff near 0 can take many gigabytes, and running
out aborts the process unless the call is inside `isotopes_TRY`.

- **The formula** has symbols, labels, counts and parentheses to any depth, as in `((CH3)3C)2O`.
  Anything else but spaces is an error that gives the bytes to underline.
- **Spaces** are ignored in the formula and the ion, so pass the text just as it was pasted. Tabs,
  carriage returns and line feeds are ignored only before or after the whole text, and a no-break or
  thin space never is. A text with nothing else in it is empty. A space is still an error where
  ignoring it would be a guess:
  - between two digits, since `CuSO4 5H2O` doesn't have 45 oxygens
  - between a letter and a small letter, since `C o` may not be cobalt
  - between a symbol, label or group and a count that touches the next one, as in `NaCl 2H2O` or
    `H 2O`
  - between a symbol, label or group and its count, if another count in that text touches its own.
    So `C8 H10` and `C 8 H 10` are accepted, but `NaCl 2 H2O`, `C8 H 10` and `(CH3) 2 CO` aren't. The
    formula and the ion are each judged alone. A label's own numbers, an ion's charge, and the number
    before `M` or before a term play no part.

  That last rule has a limit: **`NaCl 2 HCl` is still `NaCl2HCl`,** since no count in it touches. Write
  a salt or a hydrate with a group, as in `NaCl (HCl)2`.
- **A label** goes wherever a symbol does. `[13C]` is the one isotope of C in your table whose mass
  rounds to 13, with a half rounding up, even if its abundance there is 0. `[13C:99.5%]` is that isotope
  99.5% of the time, for each atom independently, and the rest is shared among the other isotopes in
  your table's proportions. A label is an error if no isotope or several fit, if its figure isn't over
  0 and at most 100, or if no other isotope has any abundance to take the rest.
- **An ion** is a second text, for `isotopes_predict_ion(formula, ion, table, &settings)`. In
  `[2M+Na-2H2O]3+`, M is the formula, each count multiplies the molecule or the whole term after it,
  and `3+` is the charge, which the terms needn't explain. There are no abbreviations. The
  charge setting has to be 0 or the ion's. All gains come first, and then the losses from the left. A
  loss takes only what it names, so `-H` never takes a `[2H]`, and `-[13C]` takes a `[13C:100%]` but
  never a `[13C:99%]`. The first loss that lacks its atoms is an error, and so is an ion with none left.

  **A number before a term is always a count.** `[M+37Cl]-` adds 37 chlorines, with no warning. The
  isotope is written `[M+[37Cl]]-`.
- **An error** is a `bad_formula` or a `bad_ion`, whose bytes are in that text as it was pasted, or
  else is about the table, the settings or the work. A misspelled ion or label points to the first
  character that can't belong. If it stops short, it has size 0 and points to the end, before any
  spaces or line breaks there.
- **The charge** gives m/z = (mass − charge × the electron's mass) / |charge|. It adds no protons, so
  write those in the formula, or use an ion. With 0, you get neutral masses.
- **The resolution** R is m/Δm, where Δm is a peak's width at half height, and is the same at every
  mass. Two peaks less than m/R apart are merged at their weighted center, and two that are at least
  that far apart aren't. A row of peaks that are each too close to the next goes by what the
  instrument would show. Each hump is one peak, and humps with a valley between them stay apart,
  unless it's shallow. A broad valley has to be a few percent deep, and one that's under m/R across
  has to be between an eighth and a fifth. So if a cluster's peaks are evenly spaced, rise to one top
  and then fall, and every gap is under 15/16 of m/R, it's one peak, at its average mass. That's so
  for any size, charge and cutoff. A shoulder can still be a peak of its own, if the lines between it
  and the top are weaker than it is. Sn at 34 gives 118.39, and a 6% peak at 123.91. **Such a
  shoulder can be nearly as tall as the top:** `C25H38NO13Cl2` at 351 gives 100% and 85%.
- **At the limit of resolution,** where the gaps are within 1/16 of m/R, peaks may be grouped in any
  way, and a cluster may come back partly merged. Insulin, C257H383N65O77S6, at 5790 gives one single
  peak and then two lumps.
- **The cutoff** is a fraction of the tallest peak, and applies after merging. You get every peak that
  reaches it. While it works, the library prunes at most a millionth of such a peak's probability from
  the whole molecule. `discarded` is that, plus the peaks under the cutoff. Raising the cutoff doesn't
  regroup the peaks that are left, unless a call is so close that this millionth tips it. An exact tie,
  such as made-up elements give, goes the same way at every cutoff.
- **The table's order** makes no difference. The same figures give the same peaks and `discarded`, to
  the last bit, in any order of the rows and of their isotopes. Only which problem a bad table is
  refused for may depend on it.
- **Accuracy.** Lines much closer than m/R are combined early, which blurs them by up to about 1/16 of
  m/R. So fine structure right at the limit of resolution may be grouped either way.
- **Time** grows with the resolution. Albumin (66 kDa) takes 0.04 s at R = 1e6, and titin (3.8 MDa)
  takes 1 s at 1e7. Sn64 takes 2 s at 7e5. Sn1000 takes 4 s at 2e5, and far longer at 1e7, so set
  `work_limit` if a person is waiting. You then get an error, and never a rougher answer. A pair
  usually takes about 10 ns, and up to 400 ns where millions of lines are all separated. The limit
  doesn't cover reading the text, which is only slow if thousands of different labels are inside
  thousands of parentheses. With a cutoff of 1e-12 or more, lowering the resolution makes a noticeable
  wait, or work of over 1,000 pairs, at most about three times as large.

  **A cutoff of 0 can take hundreds of times as long as 1e-12.** With it, a lower resolution can also
  count ten times the work of a higher one, as for Mg600 at 3.4e4 and 3.6e4.

## What's proved, and what's tested
The library reads your text, works out the molecule's *lines* (each is a mass and its probability),
and merges those into peaks. The proofs cover much of the reading and the merging. Working out the
lines and pruning them is only tested, so it isn't proved that a peak has the true position or height,
or that pruning never loses a peak that reaches your cutoff.

**Proved, for every input:**
- **Pasted text.** Just the spaces, tabs and line breaks that are described above are ignored, and the
  rules below are about the text that's left. An error covers the same characters in the text as it was
  pasted. Whenever pasted text has peaks, the same text with no spaces, tabs or line breaks has the same
  ones, to the last bit. No text has peaks if spaces part two digits, or a letter and a small letter,
  or if it writes its counts both ways. Which numbers are counts is only tested in an ion, and in text
  that has another mistake.
- **Mistakes.** A formula is refused exactly when it breaks the grammar, names an element that the
  table lacks, has a label that's an error as above, or has over 2^63 − 1 atoms of an element. The error
  gives the exact bytes of the first mistake that's met from the left. An unclosed group is met at the
  end, and the error points to the innermost. Too many atoms are blamed on the symbol, label or group,
  with its count, that passes the limit.
- **Counts.** The atoms of each element and of each label are counted exactly, through any depth of
  groups.
- **Ions.** An ion that's accepted follows the grammar, and has the charge that's written. Its atoms are
  exactly its gains less its losses, and no loss takes an atom that isn't there. If an ion is refused
  for missing atoms, it's spelled right, and the error points to the first loss that lacks them. Every
  error in an ion points inside it, or to its end.
- **An ion's peaks** are, to the last bit, those of any formula that has the same atoms, with the ion's
  charge, whenever both are accepted.
- **The table and the settings.** A mass, abundance, total of abundances, resolution, cutoff or work
  limit that's out of range is refused. So is a repeated symbol, or a charge setting that's neither 0
  nor the ion's. None of these is blamed falsely. Only the elements that the formula or the ion names
  are checked. A problem in the formula is reported first, then one in the ion, the table or the
  settings, and then too much work. With no work limit, nothing is refused as too much work.
- **Merging.** Every line that was worked out goes into just one peak. A peak has the total probability
  of a run of neighboring lines, and is at their weighted center, as doubles work those out. Every m/z
  is positive, and no two neighboring peaks that you get are too close.
- **Gaps.** No peak reaches across an empty gap that can be separated, and if all the lines are too
  close to one another, there's one peak. These two take it that the lines are finite and in order,
  which is only tested.
- **"Too close"** means under m/R apart, to within 2e-14 of m, for m/z from 1e-20 to 1e20.
- **The cutoff.** Of the peaks that merging makes, you get every one that reaches the cutoff, and none
  that's short by more than two parts in a million. Heights are relative to the tallest. `discarded` is
  the sum of the other peaks and of what pruning reported.
- **No crash or hang.** `predict`, `predict_ion` and `describe` always end, though that may take very
  long. No index is out of range, and no integer overflows. Only the four checks below, or running out
  of memory, can stop a call.

**Checked at run time:** that a bin has a width, that a sum falls in the window that starts at it, that
pruning leaves a line, and that only a positive charge is blamed for leaving no mass. Only a bug in the
library should make one fail, which stops the call as running out of memory does. tests/accuracy.tests
tries numbers from all over their ranges.

**Only tested:**
- That the lines are the molecule's true ones. That includes scaling the abundances, sharing out a
  label's figure, the charge, the blur, that pruning loses no peak that matters, and that the
  probabilities and `discarded` add up to 1, with labels or without.
- That a good ion is accepted. For a misspelling, an unknown element or a bad label in an ion, which
  error you get and just where it points.
- Where the valleys are in a row of lines with no empty gap. So it's only tested that a hump is one
  peak, that a valley parts two, and that faint lines don't join two.
- That the cutoff doesn't change how peaks are grouped.
- That the order of the table doesn't change the peaks, or whether it's refused.
- When a positive charge is too high, when a work limit is passed, and that lowering the resolution
  doesn't triple the work. Times were only measured by hand.

| Tests | What they compare a prediction with |
|-|-|
| tests/accuracy.tests | Every choice of isotopes for small molecules, and exact binomials for very large ones, with labels and without |
| tests/ion_model.tests | The same atoms counted by hand, the grammar a byte at a time, text whose counts are known, and the same text without its spaces |
| tests/ion_examples.tests | The owner's figures for ions, labels and pasted text |
| tests/fine_structure.tests | Every line of small real molecules, at resolutions that partly merge them |
| tests/cutoffs.tests | The same molecule at a lower cutoff, with real and made-up elements |
| tests/table_order.tests | The same figures in other orders |
| tests/work.tests | The work at other resolutions, and the owner's figures for metal clusters |
| tests/humps.tests | Drawn humps of many shapes, proteins and pairs of humps |
| tests/valleys.tests | A plot of what an instrument would show of uneven rows of lines |
| test/hosts.sh | Figures for made-up elements, three proteins and titin, all through C |

## Where things are
| File | What it does |
|-|-|
| isotopes.stet | What C calls, and how the cutoff sets the allowance for pruning |
| src/pasting.stet | Takes the spaces out of pasted text, and finds an error's place in it |
| src/formula.stet, src/ions.stet | Read the formula and the ion |
| src/labels.stet, src/composition.stet | Work out what a label means, and count atoms by their kind |
| src/elements.stet | Checks the table |
| src/distribution.stet, src/convolution.stet | Combine the distributions, and prune them |
| src/merging.stet | Merges what the instrument can't separate |
| src/*_rules.stet, src/formula_lemmas.stet, src/*_law.stet | The terms that the claims use, and their lemmas. None of it is built |
| hosts/c/ | The small caller, and the C tests with made-up elements |
