# isotopes
This library tells a C program what cluster of peaks a compound should show in a mass spectrometer.
You pass it a chemical formula, a charge, the instrument's resolution, a cutoff and your own table of
isotopes. It returns each peak's m/z and height, and how much probability it discarded.

## Try it
These commands build the library and a small caller, which has a table of eleven elements, and then
plot chloroform.
```sh
stet release isotopes.stet --lib c -o out
cc -O2 -iquote out hosts/c/peaks.c out/libisotopes.a -pthread -o out/peaks
out/peaks CHCl3 1 2000 0.02    # formula, charge, resolution, cutoff
```
```
             m/z  probability    height
       117.91383   4.3013e-01  100.000% |########################################
       119.91088   4.1287e-01   95.987% |######################################
       121.90793   1.3210e-01   30.712% |############
       123.90498   1.4089e-02    3.276% |#
       discarded   1.0813e-02
```
A peak's probability is its share of all the ions, and its height is that relative to the tallest
peak. The probabilities and `discarded` add up to 1. An ion can go in place of the charge, and either
text can be pasted with its spaces:
```sh
out/peaks 'C8 H10 N4 O2' '[M + H]+' 5000 0.001
```

## Call it from C
This program makes up an element X, and prints the peaks of two atoms of it. Build it as peaks.c is
built above. out/isotopes.h documents each field.
```c
#include <stdio.h>
#include "isotopes.h"

int main(void) {
  isotopes_Isotope x[] = {{.mass = 10, .abundance = 0.5}, {.mass = 11, .abundance = 0.5}};
  isotopes_Element table[] = {{.symbol = {(const uint8_t *)"X", 1}, .isotopes = {x, 2}}};
  isotopes_Bytes formula = {(const uint8_t *)"(X)2", 4};
  isotopes_Settings settings = {.charge = 0, .resolution = 1000, .cutoff = 0.001, .work_limit = 1000000000};

  // Without a heap that has a limit, a call that runs out of memory would abort the program.
  isotopes_Heap heap = {.limit = 1000 * 1000 * 1000};
  isotopes_ClusterOrProblem result;
  isotopes_TryStatus status =
    isotopes_TRY(&heap, result = isotopes_predict(formula, (isotopes_ElementSlice){table, 1}, &settings));

  bool is_ok = status == isotopes_RETURNED && result.kind == isotopes_ClusterOrProblem_ok;
  if (is_ok) {
    for (size_t i = 0; i < result.ok.peaks.size; i++) {
      printf("%g %g\n", result.ok.peaks.data[i].mz, result.ok.peaks.data[i].height);  // 20 0.5, 21 1, 22 0.5
    }
  } else if (status == isotopes_RETURNED) {
    isotopes_Text message = isotopes_describe(&result.failed);
    fprintf(stderr, "%.*s\n", (int)message.size, message.data);
    isotopes_drop_Text(&message);
  } else {
    fprintf(stderr, "%s\n", status == isotopes_OUT_OF_MEMORY ? "this needs too much memory" : isotopes_stopped());
  }

  isotopes_free_heap(&heap);  // This frees the result too.
  return is_ok ? 0 : 1;
}
```
The library keeps no state, so threads may call it at once, each with its own heap.

**Limiting memory is your job.** A very high resolution with a cutoff near 0 can take many gigabytes,
and running out aborts the process unless the call is inside `isotopes_TRY`, as it is above.

### What you pass
**The formula** has symbols, counts, parentheses to any depth and isotope labels, as in `((CH3)3C)2O`
or `[13C]6H12O6`. Anything else but spaces is an error.

**The table** lists each element once, with its isotopes in any order. A mass is in daltons, from
1e-100 to 1e100. An element's abundances are fractions that add up to 1 within 0.001, and are then
scaled to exactly 1. Only the elements that the formula or the ion names are checked.

**The charge** gives m/z = (mass − charge × the electron's mass) / |charge|, and 0 gives neutral
masses. It adds no protons, so write those in the formula, or pass an ion such as `[M+H]+` to
`isotopes_predict_ion(formula, ion, table, &settings)`.

**The resolution** R is m/Δm, where Δm is a peak's width at half height. It's from 1 to 1e12, and is
the same at every mass. Two peaks less than m/R apart are merged at their weighted center, and two that
are at least that far apart aren't.

**The cutoff** is a fraction of the tallest peak, from 0 to 1. It applies after merging, and you get
every peak that reaches it.

**The work limit** makes a long call give up, and 0 means no limit. Set one if a person is waiting. A
billion usually allows about ten seconds. Past the limit you get an error, and never a rougher answer.

### Errors
A failed call reports just its first problem, and `isotopes_describe` puts that in words. The formula
is checked first, then the ion, the table, the settings and the work. A `bad_formula` or a `bad_ion`
gives the bytes to underline, in that text as you passed it. A misspelled ion or label is blamed at the
first character that can't belong. If it stops short, the error has size 0 and points to the end,
before any spaces or line breaks there.

### Warnings
- **A number before an ion's term is always a count.** `[M+37Cl]-` adds 37 chlorines, with no warning.
  The isotope is written `[M+[37Cl]]-`.
- **`NaCl 2 HCl` is read as `NaCl2HCl`.** Write a salt or a hydrate with a group, as in `NaCl (HCl)2`.
- **A shoulder can be a peak of its own, and nearly as tall as the top.** That happens if what lies
  between them is weaker than the shoulder. Sn at R = 34 gives 118.39 and a 6% peak at 123.91, and
  `C25H38NO13Cl2` at 351 gives 100% and 85%.
- **Peaks whose gaps are within 1/16 of m/R may be grouped in any way,** so a cluster may come back
  partly merged. Insulin, C257H383N65O77S6, at 5790 gives one single peak and then two lumps.
- **A cutoff of 0 can take hundreds of times as long as 1e-12.**

## The fine points
### Labels
A label goes wherever a symbol does. `[13C]` is the one isotope of C in your table whose mass rounds to
13, with a half rounding up, even if its abundance there is 0. `[13C:99.5%]` is that isotope 99.5% of
the time, for each atom independently, and the other isotopes share the rest in your table's
proportions. A label is an error if no isotope or several fit, if its figure isn't over 0 and at most
100, or if no other isotope has any abundance to take the rest.

### Ions
In `[2M+Na-2H2O]3+`, M is the formula, and each count multiplies the molecule or the whole term after
it. There are no abbreviations. `3+` is the charge, which the terms needn't explain, and the charge
setting has to be 0 or the same.

All gains come first, and then the losses from the left. A loss takes only what it names, so `-H` never
takes a `[2H]`, and `-[13C]` takes a `[13C:100%]` but never a `[13C:99%]`. The first loss that lacks its
atoms is an error, and so is an ion with no atoms left.

### Pasted text
Spaces are ignored in the formula and the ion. Tabs, carriage returns and line feeds are ignored only
before or after the whole text, and a no-break or thin space never is. A text with nothing else in it
is empty. A space is still an error in four places, where ignoring it would be a guess:
- It can't part two digits, since `CuSO4 5H2O` doesn't have 45 oxygens.
- It can't part a letter from a small letter, since `C o` may not be cobalt.
- It can't come between a symbol, label or group and a count that touches the next one, as in
  `NaCl 2H2O` or `H 2O`.
- It can't come before a count if another count in that text touches its own symbol, label or group. So
  `C8 H10` and `C 8 H 10` are accepted, but `NaCl 2 H2O`, `C8 H 10` and `(CH3) 2 CO` write their counts
  both ways. The formula and the ion are each judged alone. A label's own numbers, an ion's charge, and
  the number before `M` or before a term play no part.

### How the peaks are made
A *line* is one mass that the molecule can have, with its probability. The library works out the lines,
merges them into peaks, and then applies the cutoff.

While it works, it prunes lines that are too faint to matter. Together they're at most a millionth of a
peak at the cutoff, and `discarded` is that plus the peaks under the cutoff. Raising the cutoff doesn't
regroup the peaks that are left, unless a call is so close that this millionth tips it. It also joins
lines that are much closer than m/R early on, which blurs them by up to about 1/16 of m/R. So fine
structure right at the limit of resolution may be grouped either way.

A row of lines that are each too close to the next goes by what the instrument would show. Each hump is
one peak, and humps with a valley between them stay apart, unless the valley is shallow. So if a
cluster's lines are evenly spaced, rise to one top and then fall, and every gap is under 15/16 of m/R,
it's one peak at its average mass, for any size, charge and cutoff.

### Time and work
Time grows with the resolution. Albumin (66 kDa) takes 0.04 s at R = 1e6, and titin (3.8 MDa) takes 1 s
at 1e7. Sn64 takes 2 s at 7e5. Sn1000 takes 4 s at 2e5, and far longer at 1e7.

The library combines two parts of a molecule by adding each line of one to each line of the other. Each
such *pair* counts one toward the work limit, and in merging, so do every 32 pairs of lines that are too
close to separate. A pair usually takes about 10 ns, and up to 400 ns where millions of lines are all
separated. The limit doesn't cover reading the text, which is only slow if thousands of different
labels are inside thousands of parentheses.

With a cutoff of 1e-12 or more, lowering the resolution makes a noticeable wait, or work of over 1,000
pairs, at most about three times as large. That bound doesn't cover a cutoff of 0, where Mg600 counts
ten times as much work at 3.4e4 as at 3.6e4.

## What's proved, and what's tested
The proofs cover much of reading your text and of merging the lines. Working out the lines and pruning
them is only tested. So it isn't proved that a peak has the true position or height, or that pruning
never loses a peak that reaches your cutoff.

### Proved for every input
- **Pasted text.** Just the spaces, tabs and line breaks that are described above are ignored. The
  rules below are about the text that's left, and an error covers the same characters in the text as it
  was pasted. Whenever pasted text has peaks, the same text without those blanks has exactly the same
  ones. No text has peaks if spaces part two digits, or a letter and a small letter, or if it writes
  its counts both ways. Which numbers are counts is only tested in an ion, and in text that has
  another mistake.
- **Formulas.** A formula is refused exactly when it breaks the grammar, names an element that the
  table lacks, has a bad label, or has over 2^63 − 1 atoms of an element. The error gives the exact
  bytes of the first mistake that's met from the left. Otherwise the atoms of each element and of each
  label are counted exactly.
- **Ions.** An ion that's accepted follows the grammar, has the charge that's written, and has exactly
  its gains less its losses. No loss takes an atom that isn't there. An ion that's refused for missing
  atoms is spelled right, and the first loss that lacks them is blamed. Every error in an ion points
  inside it, or to its end. An ion has exactly the peaks of any formula with the same atoms and charge,
  whenever both are accepted.
- **The table and the settings.** A mass, abundance, total of abundances, resolution, cutoff or work
  limit that's out of range is refused. So is a repeated symbol, or a charge setting that's neither 0
  nor the ion's. None of these is blamed falsely, and only the elements that are named are checked.
  Problems come in the order given above. With no work limit, nothing is refused as too much work.
- **Merging.** Every line goes into just one peak. A peak has the total probability of a run of
  neighboring lines, and is at their weighted center, as doubles work those out. Every m/z is positive,
  and no two neighboring peaks are too close. That means under m/R apart, to within 2e-14 of m, for m/z
  from 1e-20 to 1e20.
- **Gaps.** No peak reaches across an empty gap that can be separated, and lines that are all too close
  to one another are one peak. These two take it that the lines are finite and in order, which is only
  tested.
- **The cutoff.** Of the peaks that merging makes, you get every one that reaches the cutoff, and none
  that's short by more than two parts in a million. Heights are relative to the tallest. `discarded` is
  the sum of the other peaks and of what pruning reported.
- **No crash or hang.** `predict`, `predict_ion` and `describe` always end, though that may take very
  long. Only running out of memory, or one of the four checks below, can stop a call.

### Checked at run time
The library checks that the bins in which it joins lines have a width, that a sum falls in the window
of bins that starts at it, that pruning leaves a line, and that only a positive charge is blamed for
leaving no mass. Only a bug in the library should make one of these fail, which stops the call as
running out of memory does.

### Only tested
- The lines are the molecule's true ones. That covers scaling the abundances, sharing out a label's
  figure, the charge, the blur, that pruning loses no peak that matters, and that the probabilities and
  `discarded` add up to 1.
- A good ion is accepted, and a misspelling, an unknown element or a bad label in one gets the right
  error at the right spot.
- In a row of lines with no empty gap, a hump is one peak, a valley parts two, and faint lines don't
  join two.
- The cutoff doesn't change how peaks are grouped.
- The order of the table changes neither the answer, to the last bit, nor whether the table is refused.
  It may change which problem is named.
- A positive charge is refused just when it's too high, and a call just when it passes its work limit.
- Lowering the resolution doesn't triple the work. Times were only measured by hand.

## Working on the library
`stet prove --thorough` proves the claims, and `stet test --thorough --scripts` runs the tests. NOTES.md
has the rules that must always hold and the smaller ones, and AGENTS.md says where things are.
