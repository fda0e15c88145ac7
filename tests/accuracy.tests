// Compares `predict` with slow models that share none of its code.

import random
import ../isotopes { Cluster, Settings, predict }
import ../src/elements { Element, Isotope }

data TruePeak { mass: F64, probability: F64 }

fn tallest_of(truth: [TruePeak]) -> F64 {
  truth.map(peak => peak.probability).max() else panic("there's always a peak")
}

// Expects every true peak that reaches the cutoff, no others, and the rest counted as discarded.
// `truth` is sorted by mass.
fn expect_truth(cluster: Cluster, truth: [TruePeak], cutoff: F64) {
  tallest = tallest_of(truth)
  least = cutoff * tallest
  var at = 0, left_out = 0.0
  for peak in truth {
    if cluster.peaks.get(at) is some(found) and found.mz.is_near(peak.mass, 1e-6) {
      expect peak.probability >= least * 0.99999
      expect found.probability.is_near(peak.probability, least * 1e-6 + peak.probability * 1e-8)
      expect found.height.is_near(peak.probability / tallest, found.height * 3e-6)
      at += 1
    } else {
      expect peak.probability < least
      left_out += peak.probability
    }
  }

  expect at == cluster.peaks.size
  expect cluster.discarded.is_near(left_out, least * 1e-6 + left_out * 1e-8)
  expect (cluster.peaks.sum(peak => peak.probability) + cluster.discarded).is_near(1.0, 1e-12)
}

// Merges the lines that have the same mass when it's rounded to a multiple of `unit`.
fn grouped(lines: [TruePeak], unit: F64) -> List<TruePeak> {
  lines
    .filter(line => line.probability > 0.0)
    .sorted_by(line => line.mass)
    .chunks_by(line => (line.mass / unit).round())
    .map(group => {
      probability = group.sum(line => line.probability)
      TruePeak {
        mass: group.sum(line => line.mass * (line.probability / probability)),
        probability,
      }
    })
}

// An isotope weighs 100, plus some whole daltons, plus a few thousandths.
type Small = u8 where it <= 3
type Drawn { daltons: Small, thousandths: Small, rarity: Small, weight: u8 }
type DrawnElement = List<Drawn> where 1 <= it.size <= 3
type Atoms = List<Bool> where 1 <= it.size <= 7

fn isotopes_of(element: DrawnElement) -> List<Isotope> {
  weights = element.map(drawn => (F64(drawn.weight) + 1.0) * (0.01).powi(drawn.rarity))
  List.filled_by(element.size, i => Isotope {
    mass: 100.0 + F64(element[i].daltons) + F64(element[i].thousandths) / 1000.0,
    abundance: weights[i] / weights.sum(),
  })
}

test "small molecules match a list of every choice of isotopes" (
  x: DrawnElement,
  y: DrawnElement,
  atoms: Atoms,
) {
  (xs, ys) = (isotopes_of(x), isotopes_of(y))
  var lines: List<TruePeak> = [TruePeak { mass: 0.0, probability: 1.0 }]
  for is_x in atoms {
    isotopes = if is_x { xs } else { ys }
    lines = lines.flat_map(line => isotopes.map(isotope => TruePeak {
      mass: line.mass + isotope.mass,
      probability: line.probability * isotope.abundance,
    }))
  }

  formula = atoms.map(is_x => if is_x { "X" } else { "Y" }).join("")
  elements = [Element { symbol: "X", isotopes: xs }, Element { symbol: "Y", isotopes: ys }]

  // The instrument separates every line, or only whole daltons, or nothing.
  for (resolution, unit) in [(1e7, 0.001), (2000.0, 1.0), (10.0, 1e6)] {
    for cutoff in [0.0, 1e-9, 1e-3, 0.3] {
      cluster = predict(formula, elements, Settings { charge: 0, resolution, cutoff })
      expect_truth(cluster, grouped(lines, unit), cutoff)
    }
  }
}

// Which of four isotopes a label names, and its figure in tenths of a percent.
type Tenths = Int where 1 <= it <= 1000
type Labeled = List<(Small, Tenths)?> where 1 <= it.size <= 6

test "labeled molecules match a list of every choice of isotopes" (atoms: Labeled, rarity: Small) {
  rare = 0.1 * (0.001).powi(rarity)
  isotopes = [
    Isotope { mass: 102.002, abundance: 0.3 },
    Isotope { mass: 100.0, abundance: 0.7 - rare },
    Isotope { mass: 103.999, abundance: 0.0 },
    Isotope { mass: 100.997, abundance: rare },
  ]

  var formula = "", lines: List<TruePeak> = [TruePeak { mass: 0.0, probability: 1.0 }]
  for atom in atoms {
    var chances = isotopes.map(isotope => isotope.abundance)
    if atom is some((named, tenths)) {
      formula.add("[{[102, 100, 104, 101][named]}X:{tenths / 10}.{tenths % 10}%]")
      rest = F64(1000 - tenths) / 1000.0 / (1.0 - chances[named])
      for edit chance in chances { chance *= rest }
      chances[named] = F64(tenths) / 1000.0
    } else {
      formula.add("X")
    }

    lines = lines.flat_map(line => List.filled_by(4, i => TruePeak {
      mass: line.mass + isotopes[i].mass,
      probability: line.probability * chances[i],
    }))
  }

  for (resolution, unit) in [(1e7, 0.001), (2000.0, 1.0), (10.0, 1e6)] {
    for cutoff in [0.0, 1e-9, 1e-3, 0.3] {
      settings = Settings { charge: 0, resolution, cutoff }
      cluster = predict(formula, [Element { symbol: "X", isotopes }], settings)
      expect_truth(cluster, grouped(lines, unit), cutoff)
    }
  }
}

// Returns the lines of an element with two isotopes, out to 12 standard deviations and 30 atoms
// more.
fn binomial(count: Int, isotopes: [Isotope; 2]) -> List<TruePeak> {
  [light, heavy] = isotopes
  n = F64(count)
  var lines = List<TruePeak>()
  for heavy_atoms in 0..=count {
    k = F64(heavy_atoms)
    if (k - n * heavy.abundance).abs() > 12.0 * (n * heavy.abundance).sqrt() + 30.0 { continue }
    ln_choices = (n + 1.0).ln_gamma() - (k + 1.0).ln_gamma() - (n - k + 1.0).ln_gamma()
    probability = (ln_choices + k * heavy.abundance.ln() + (n - k) * light.abundance.ln()).exp()
    lines.push(TruePeak { mass: (n - k) * light.mass + k * heavy.mass, probability })
  }

  lines
}

test "a very large molecule keeps peaks whose every line is under the cutoff" {
  xs = [Isotope { mass: 12.0, abundance: 0.99 }, Isotope { mass: 13.0, abundance: 0.01 }]
  ys = [Isotope { mass: 14.0, abundance: 0.99 }, Isotope { mass: 15.0001, abundance: 0.01 }]
  (x_lines, y_lines) = (binomial(50_000, xs), binomial(30_001, ys))
  lines = x_lines.flat_map(x => y_lines.map(y => TruePeak {
    mass: x.mass + y.mass,
    probability: x.probability * y.probability,
  }))

  truth = grouped(lines, 1.0)
  expect tallest_of(lines) < 0.1 * tallest_of(truth)

  elements = [Element { symbol: "X", isotopes: xs }, Element { symbol: "Y", isotopes: ys }]
  for cutoff in [1.0, 0.1, 1e-4, 1e-12] {
    settings = Settings { charge: 0, resolution: 3e6, cutoff }
    expect_truth(predict("(X5Y3)10000Y", elements, settings), truth, cutoff)
  }

  // An instrument that can't separate whole daltons sees one peak, at the average mass.
  for resolution in [100.0, 1e4, 3e5, 9e5] {
    settings = Settings { charge: 0, resolution, cutoff: 1e-4 }
    expect_truth(predict("(X5Y3)10000Y", elements, settings), grouped(lines, 1e9), 1e-4)
  }
}

// The table's X has one mass and no spread, so pruning has to go by the labels' own abundances.
test "a very large labeled molecule keeps its peaks" {
  xs = [Isotope { mass: 12.0, abundance: 1.0 }, Isotope { mass: 13.0001, abundance: 0.0 }]
  enriched = [Isotope { ..xs[1], abundance: 0.985 }, Isotope { ..xs[0], abundance: 0.015 }]
  half = xs.map(isotope => Isotope { ..isotope, abundance: 0.5 })
  halves = binomial(1001, [half[0], half[1]])
  lines = binomial(50_000, enriched).flat_map(a => halves.map(b => TruePeak {
    mass: a.mass + b.mass + 120.0,
    probability: a.probability * b.probability,
  }))

  truth = grouped(lines, 1.0001)
  for cutoff in [1.0, 0.1, 1e-4, 1e-12] {
    settings = Settings { charge: 0, resolution: 3e6, cutoff }
    formula = "[13X:98.5%]50000[13X:50%]1001X10"
    expect_truth(predict(formula, [Element { symbol: "X", isotopes: xs }], settings), truth, cutoff)
  }
}

// Masses in 16ths of a dalton give rows of peaks that are partly separated.
type Crowded = List<(u8, u8)> where 1 <= it.size <= 4
type Count = Int where 1 <= it <= 40

test "any molecule keeps its total and its mean, with its peaks apart" (
  drawn: Crowded,
  count: Count,
  sharpness: u16,
  charge: i8,
) {
  total = drawn.sum(((_, weight)) => F64(weight) + 1.0)
  isotopes = drawn.map(((mass, weight)) => Isotope {
    mass: 50.0 + F64(mass) / 16.0,
    abundance: (F64(weight) + 1.0) / total,
  })

  settings = Settings { charge, resolution: F64(sharpness) + 1.0, cutoff: 0.0 }
  cluster = predict("X{count}", [Element { symbol: "X", isotopes }], settings)

  mass = F64(count) * isotopes.sum(isotope => isotope.mass * isotope.abundance)
  mean_mz = (mass - F64(charge) * 0.000548579909) / max(F64(charge).abs(), 1.0)
  peaks = cluster.peaks
  expect cluster.discarded == 0.0 and peaks.sum(peak => peak.probability).is_near(1.0, 1e-12)
  expect peaks.sum(peak => peak.probability * peak.mz).is_near(mean_mz, 1e-9)
  for i in 1..peaks.size {
    expect peaks[i - 1].mz / (peaks[i].mz - peaks[i - 1].mz) <= settings.resolution * (1.0 + 1e-9)
  }
}

test "numbers at the ends of their ranges give a whole answer" {
  (light, heavy) = each((1e-100, 2e-100), (1e-100, 1e100), (1e100, 1e100), (1.0, 1.0 + 1e-15))
  rare = each(0.5, 1e-300, 5e-324)
  isotopes = [
    Isotope { mass: light, abundance: 1.0 - rare },
    Isotope { mass: heavy, abundance: rare },
  ]
  for formula in ["X", "X3", "X9223372036854775807"] {
    for resolution in [1.0, 1e12] {
      for cutoff in [0.0, 5e-324, 1.0] {
        for charge in [0, Int.min_value()] {
          settings = Settings { charge, resolution, cutoff, work_limit: 100_000 }
          cluster = predict(formula, [Element { symbol: "X", isotopes }], settings) catch problem {
            expect problem == :too_much_work and formula.size > 2
            continue
          }

          expect cluster.peaks.all(peak => peak.mz > 0.0 and peak.mz.is_finite())
          expect cluster.peaks.any(peak => peak.height == 1.0)
          expect (cluster.peaks.sum(peak => peak.probability) + cluster.discarded).is_near(
            1.0,
            1e-12,
          )
        }
      }
    }
  }
}

test "figures at the ends of their range give a whole answer" {
  (zeros, nines) = ("0".repeat(400), "9".repeat(400))
  figure = each("0.{zeros}1", "0.{zeros[..300]}1", "99.{nines[..300]}", "99.{nines}")
  isotopes = [
    Isotope { mass: 1.0, abundance: 1.0 },
    Isotope { mass: 2.0, abundance: each(0.0001, 5e-324) },
  ]
  for formula in ["[1X:{figure}%]", "[2X:{figure}%]3", "[1X:{figure}%]9223372036854775807"] {
    for resolution in [1.0, 1e12] {
      for cutoff in [0.0, 1.0] {
        settings = Settings { charge: 0, resolution, cutoff }
        cluster = predict(formula, [Element { symbol: "X", isotopes }], settings)
        expect cluster.peaks.all(peak => peak.mz > 0.0 and peak.mz.is_finite())
        expect (cluster.peaks.sum(peak => peak.probability) + cluster.discarded).is_near(1.0, 1e-12)
      }
    }
  }
}

test "a very faint peak at a very small mass isn't lost" {
  isotopes = [Isotope { mass: 1e-100, abundance: 1.0 }, Isotope { mass: 2e-100, abundance: 1e-250 }]
  settings = Settings { charge: 0, resolution: 10.0, cutoff: 0.0 }
  peaks = predict("X", [Element { symbol: "X", isotopes }], settings).peaks
  expect peaks.map(peak => peak.probability) == [1.0, 1e-250]
}

// Returns masses and abundances from anywhere in their ranges, and often almost the same mass.
fn wild_isotopes(edit rng: random.Rng) -> List<Isotope> {
  base = (10.0).pow(198.0 * rng.float() - 99.0)
  weights = [1.0, wild_fraction(edit rng), wild_fraction(edit rng)]
  weights.map(weight => Isotope {
    mass: if rng.below(3) == 0 {
      (10.0).pow(198.0 * rng.float() - 99.0)
    } else {
      base * (1.0 + (10.0).pow(-17.0 * rng.float()))
    },
    abundance: weight / weights.sum(),
  })
}

fn wild_fraction(edit rng: random.Rng) -> F64 { (10.0).pow(-330.0 * rng.float().powi(4)) }

test "the unit of mass doesn't change the peaks, however faint" (seed: u64) {
  var rng = random.new(seed)
  weights = [1.0, wild_fraction(edit rng), wild_fraction(edit rng)]
  isotopes =
    weights.map(weight => Isotope { mass: 1.0 + rng.float(), abundance: weight / weights.sum() })
  formula = "X{1 + rng.below(20)}"
  settings = Settings { charge: 0, resolution: (10.0).pow(4.0 * rng.float()), cutoff: 0.0 }
  expected = predict(formula, [Element { symbol: "X", isotopes }], settings).peaks

  // A power of two changes no digit of a mass.
  for unit in [(2.0).powi(-330), (2.0).powi(330)] {
    scaled = isotopes.map(isotope => Isotope { ..isotope, mass: isotope.mass * unit })
    found = predict(formula, [Element { symbol: "X", isotopes: scaled }], settings).peaks
    expect found.map(peak => peak.probability) == expected.map(peak => peak.probability)
    for i, peak in expected { expect (found[i].mz / unit).is_near(peak.mz, 1e-12) }
  }
}

fn wild_count(edit rng: random.Rng) -> Int { 1 + rng.below(1 << rng.below(63)) }

test "numbers from anywhere in their ranges give a whole answer" (seed: u64) {
  var rng = random.new(seed)
  (xs, ys) = (wild_isotopes(edit rng), wild_isotopes(edit rng))
  elements = [Element { symbol: "X", isotopes: xs }, Element { symbol: "Y", isotopes: ys }]
  (x_count, y_count) = (wild_count(edit rng), wild_count(edit rng))
  settings = Settings {
    charge: 1 - wild_count(edit rng),
    resolution: (10.0).pow(12.0 * rng.float()),
    cutoff: wild_fraction(edit rng),
    work_limit: 100_000,
  }

  cluster = predict("X{x_count}Y{y_count}", elements, settings) catch problem {
    expect problem == :too_much_work and max(x_count, y_count) > 8
    return
  }

  expect cluster.peaks.all(peak => peak.mz > 0.0 and peak.mz.is_finite())
  expect cluster.peaks.map(peak => peak.height).max() == 1.0
  expect (cluster.peaks.sum(peak => peak.probability) + cluster.discarded).is_near(1.0, 1e-12)
}
