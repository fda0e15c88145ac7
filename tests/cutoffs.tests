// The cutoff only chooses among the peaks, and doesn't change how the lines are grouped into them.

import random
import ../isotopes { Settings, predict }
import ../src/elements { Element, Isotope }
import ./drawn_molecules { draw_molecule, draw_resolution, formula_of }
import ./real_elements { real }

// Expects each higher cutoff to give just the peaks of the lowest that reach it.
fn expect_same_peaks(formula: Str, resolution: F64, cutoffs: [F64], elements: [Element] = real) {
  settings = Settings { charge: 0, resolution, cutoff: cutoffs[0] }
  all = predict(formula, elements, settings).peaks
  for cutoff in cutoffs[1..] {
    expected = all.filter(peak => peak.height >= cutoff * (1.0 - 2e-6))
    found = predict(formula, elements, Settings { ..settings, cutoff }).peaks
    expect found.size == expected.size
    for i, peak in expected {
      expect found[i].mz.is_near(peak.mz, 1e-4 * peak.mz / resolution)
      expect found[i].probability.is_near(peak.probability, 1e-6 * peak.probability)
    }
  }
}

// With bins that began at the lightest line left, the peak of 22% at 829.085 was lost at 1e-6.
test "pruning the lightest lines doesn't move the bins" {
  expect_same_peaks("C23H41N8O8SSn2", 355_163.0, [1e-12, 1e-6, 0.1])
}

// The first lost a peak of 9% when the steps were planned by the lists' full sizes.
test "pruning doesn't change the order of the steps" {
  expect_same_peaks("C10H17NOCl6", 385.0, [1e-12, 1e-8, 0.01])
  expect_same_peaks("C33N12O5S6Cl5Sn", 1122.0, [1e-12, 0.5])
}

test "a line that's faint enough to be pruned doesn't decide where the valleys are" {
  expect_same_peaks("C57H42N10O12S7", 549_059.0, [1e-12, 1e-8])
}

test "any small molecule has the same peaks at every cutoff that they reach" (seed: u64) {
  var rng = random.new(seed)
  molecule = draw_molecule(edit rng, 5000.0)
  resolution = draw_resolution(edit rng, molecule)
  expect_same_peaks(formula_of(molecule), resolution, [0.0, 1e-8, 1e-4, 0.01, 0.5, 1.0])
}

test "any small labeled molecule has the same peaks at every cutoff that they reach" (seed: u64) {
  var rng = random.new(seed)
  molecule = draw_molecule(edit rng, 500.0)
  label = ["2H", "13C", "15N", "18O", "34S", "37Cl"][rng.below(6)]
  figure = ["5", "50", "98", "99.9"][rng.below(4)]
  formula = "{formula_of(molecule)}[{label}:{figure}%]{1 + rng.below(6)}"
  expect_same_peaks(formula, draw_resolution(edit rng, molecule), [0.0, 1e-8, 1e-4, 0.01, 0.5, 1.0])
}

// Round numbers give exact ties, and here the peak of 49% at 397.25 was lost at 1e-4.
test "the cutoff doesn't settle a tie" {
  a = [Isotope { mass: 13.0, abundance: 0.2 }, Isotope { mass: 15.0, abundance: 0.8 }]
  b = [Isotope { mass: 103.0, abundance: 0.75 }, Isotope { mass: 104.0, abundance: 0.25 }]
  elements = [Element { symbol: "A", isotopes: a }, Element { symbol: "B", isotopes: b }]
  expect_same_peaks("A20B", 213.0, [0.0, 1e-4, 0.01], elements)
}

// Returns isotopes such as a person would make up, with round masses and abundances.
fn draw_round(edit rng: random.Rng, lightest: F64) -> List<Isotope> {
  weights = List.filled_by(2 + rng.below(2), _ => F64(1 + rng.below(4)))
  var isotopes = List<Isotope>(), mass = lightest
  for weight in weights {
    isotopes.push(Isotope { mass, abundance: weight / weights.sum() })
    mass += [0.1, 0.5, 1.0, 2.0, 3.0, 5.0][rng.below(6)]
  }

  isotopes
}

test "made-up elements have the same peaks at every cutoff, for all their ties" (seed: u64) {
  var rng = random.new(seed)
  for _ in 0..10 {
    (a, b) = (draw_round(edit rng, 10.0), draw_round(edit rng, 100.0))
    elements = [Element { symbol: "A", isotopes: a }, Element { symbol: "B", isotopes: b }]
    (a_count, b_count) = (10 + rng.below(20), 1 + rng.below(2))
    resolution = F64(10 * a_count + 100 * b_count) / (10.0).pow(rng.float() - 0.5)
    expect_same_peaks("A{a_count}B{b_count}", resolution.round(), [0.0, 1e-4, 0.01, 0.5], elements)
  }
}

test "the charge doesn't move the bins either, even at the limit of resolution" {
  settings = Settings { charge: 0, resolution: 5790.0, cutoff: 0.001 }
  neutral = predict("C257H383N65O77S6", real, settings).peaks
  ion = predict("C257H383N65O77S6", real, Settings { ..settings, charge: each(1, -1, 5) }).peaks
  expect ion.map(peak => peak.probability) == neutral.map(peak => peak.probability)
}
