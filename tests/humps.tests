// What the instrument shows as one hump is one peak, and humps with a valley between stay apart.

import ../isotopes { Cluster, Settings, predict }
import ../src/elements { Element }
import ./helpers { expect_peaks, isotope }
import ./real_elements { tin }

const made_up: [Element; 3] = [
  Element { symbol: "A", isotopes: [isotope(10.0, 0.5), isotope(11.0, 0.5)] },
  Element { symbol: "X", isotopes: [isotope(100.0, 0.5), isotope(140.0, 0.5)] },
  Element {
    symbol: "W",
    isotopes: [isotope(100.0, 0.49), isotope(101.0, 0.02), isotope(102.0, 0.49)],
  },
]

fn cluster_of(formula: Str, resolution: F64, cutoff: F64 = 0.001) -> Cluster {
  predict(formula, made_up, Settings { charge: 0, resolution, cutoff })
}

// Returns each peak's m/z and probability.
fn rounded(cluster: Cluster) -> List<(F64, F64)> {
  cluster.peaks.map(peak => (peak.mz.round_to(3), peak.probability.round_to(6)))
}

test "an unresolved cluster is one peak" {
  expect rounded(cluster_of("A20", 104.0)) == [(210.0, 1.0)]
  for resolution in 1..=937 {
    for cutoff in [0.0, 0.001] {
      expect rounded(cluster_of("A100", F64(resolution), cutoff)) == [(1050.0, 1.0)]
    }
  }
}

test "two unresolved clusters are two peaks" {
  expect rounded(cluster_of("A40X", each(259.0, 279.0))) == [(520.0, 0.5), (560.0, 0.5)]
}

test "a faint isotope doesn't join the two beside it" {
  peaks = cluster_of("W", 70.0).peaks
  expect peaks.size == 2 and peaks[0].mz.is_near(100.0, 0.05) and peaks[1].mz.is_near(102.0, 0.05)
}

test "a resolved cluster keeps all of its peaks" {
  peaks = rounded(cluster_of("A20", 300.0, 0.0))
  expect peaks.map(peak => peak.0) == List.filled_by(21, i => F64(200 + i))
  expect peaks[10] == (210.0, 0.176197)
}

test "tin has the shoulder that README.md gives" {
  found = predict("Sn", [tin], Settings { charge: 0, resolution: 34.0, cutoff: 0.01 })
  expect_peaks(found, [(118.39083, 0.9421), (123.90528, 0.0579)])
}

fn expect_one_peak(cluster: Cluster, mz: F64) {
  expect cluster.peaks.size == 1
  expect cluster.peaks[0].mz.is_near(mz, 0.001) and cluster.peaks[0].probability.is_near(1.0, 1e-6)
}

// Widths of a peak, in daltons, that don't separate gaps of a dalton. The signal's ripples change
// their pattern where a peak is a whole number of gaps wide, so those are tried closely.
fn unresolved_widths(nudge: u8) -> List<F64> {
  fraction = F64(nudge) / 256.0
  var widths: List<F64> = [1.072 + fraction / 50.0, 1.1 + fraction, 2.0 + 60.0 * fraction]
  for gaps in [2.0, 3.0, 4.0] {
    for step in 0..6 { widths.push(gaps * (1.0 - (F64(step) + fraction) / 100.0)) }
  }

  widths
}

// Each isotope is less abundant than the one that's nearer the top, by a step of one of these
// kinds.
table Fall | factor: F64 {
  level    | 1.0
  slight   | 0.999
  gentle   | 0.9
  half     | 0.5
  steep    | 0.01
}

type Slope = List<Fall> where it.size <= 30

test "evenly spaced peaks that rise to one top and fall are one peak, whatever their shape" (
  before: Slope,
  after: Slope,
  nudge: u8,
) {
  var weights: List<F64> = [1.0]
  for fall in before { weights.insert(0, weights[0] * fall.factor) }
  for fall in after { weights.push(weights[weights.size - 1] * fall.factor) }

  // At the lowest mass, peaks are several times wider at one end of the cluster than at the other.
  for lightest in [10.0, 100.0, 1e5] {
    isotopes =
      List.filled_by(weights.size, i => isotope(lightest + F64(i), weights[i] / weights.sum()))
    elements = [Element { symbol: "Q", isotopes }]
    mean = isotopes.sum(one => one.mass * one.abundance)
    for width in unresolved_widths(nudge) {
      for cutoff in [0.0, 0.001] {
        settings = Settings { charge: 0, resolution: max(lightest / width, 1.0), cutoff }
        expect_one_peak(predict("Q", elements, settings), mean)
      }
    }
  }
}

// These are simpler than the real ones, but still give a protein's peaks a fine structure.
const organic: [Element; 3] = [
  Element { symbol: "C", isotopes: [isotope(12.0, 0.9893), isotope(13.00335, 0.0107)] },
  Element { symbol: "N", isotopes: [isotope(14.00307, 0.99636), isotope(15.00011, 0.00364)] },
  Element { symbol: "S", isotopes: [isotope(31.97207, 0.9575), isotope(33.96787, 0.0425)] },
]

type Residues = Int where 20 <= it <= 2000
type Decades = u8 where it <= 9

test "an unresolved protein is one peak, whatever its size, charge and cutoff" (
  residues: Residues,
  charge: i8,
  decades: Decades,
  nudge: u8,
) {
  counts = [5 * residues, 4 * residues / 3, residues.ceil_div(25)]
  var lightest = -F64(charge) * 0.000548579909, mean = lightest
  for i, element in organic {
    lightest += F64(counts[i]) * element.isotopes[0].mass
    mean += F64(counts[i]) * element.isotopes.sum(one => one.mass * one.abundance)
  }

  for width in unresolved_widths(nudge) {
    // The width is at the center of the cluster, unless that's too narrow for its light end.
    resolution = min(mean / width, lightest / 1.072)
    settings = Settings { charge, resolution, cutoff: (0.1).powi(decades) }
    cluster = predict("C{counts[0]}N{counts[1]}S{counts[2]}", organic, settings)
    expect_one_peak(cluster, mean / max(F64(charge).abs(), 1.0))
  }
}

type Atoms = Int where 10 <= it <= 100

test "two humps with a valley between them are one peak each" (
  atoms: Atoms,
  extra_gap: u8,
  share: u8,
  nudge: u8,
) {
  deviation = F64(atoms).sqrt() / 2.0
  center = 100.0 + 10.5 * F64(atoms)
  heavy = 0.1 + 0.8 * F64(share) / 255.0
  for width in unresolved_widths(nudge) {
    // Each hump reaches 3 standard deviations and a width. They may share a long, faint valley.
    gap = (6.0 * deviation + 2.0 * width).ceil() + F64(extra_gap / 4)
    pair = Element {
      symbol: "Y",
      isotopes: [isotope(100.0, 1.0 - heavy), isotope(100.0 + gap, heavy)],
    }

    for cutoff in [0.0, 0.001] {
      settings = Settings { charge: 0, resolution: (100.0 + 10.0 * F64(atoms)) / width, cutoff }
      peaks = predict("A{atoms}Y", [made_up[0], pair], settings).peaks
      expect peaks.size == 2

      // The humps' tails cross in the valley, so even the best cut moves them a little.
      expect peaks[0].mz.is_near(center, deviation / 10.0)
      expect peaks[1].mz.is_near(center + gap, deviation / 10.0)
      expect peaks[1].probability.is_near(heavy, 0.002)
    }
  }
}

test "a shallow valley still parts two humps" {
  // The valley is about 83% of their height, or 91%.
  pair = Element { symbol: "Y", isotopes: [isotope(100.0, 0.5), isotope(each(126.0, 124.0), 0.5)] }
  for width in unresolved_widths(each(0, 100, 200)).filter(width => width < 5.0) {
    settings = Settings {
      charge: 0,
      resolution: min(4300.0 / width, 4100.0 / 1.072),
      cutoff: 0.001,
    }

    peaks = predict("A400Y", [made_up[0], pair], settings).peaks
    expect peaks.size == 2 and peaks[0].probability.is_near(0.5, 0.02)
  }
}

test "a faint isotope on the flank of one peak doesn't join it to the next" {
  // A peak is a dalton wide, so only the faint one is too close to the first.
  isotopes = [isotope(1000.0, 0.48), isotope(1000.995, 0.04), isotope(1001.08, 0.48)]
  settings = Settings { charge: 0, resolution: 1000.0, cutoff: 0.001 }
  expect rounded(predict("Q", [Element { symbol: "Q", isotopes }], settings))
    == [(1000.0, 0.48), (1001.073, 0.52)]
}

// Where a faint isotope is, in 256ths of the way from one peak to the other, and how faint.
type Faint = List<(u8, Decades)> where it.size <= 12

test "faint peaks don't join two that can be separated, however unequal those are" (
  faint: Faint,
  extra_gap: u8,
  decades: Decades,
) {
  // A peak is a dalton wide, so no faint one is far enough from both to be a peak of its own. All
  // of them together are under an eighth of the smaller peak.
  gap = 1.07 + 0.92 * F64(extra_gap) / 256.0
  smaller = (0.1).powi(decades)
  for (left, right) in [(1.0, smaller), (smaller, 1.0)] {
    rows = [(0.0, left), (gap, right)]
      + faint.map(((at, rarity)) => (gap * F64(at) / 256.0, smaller * 0.01 * (0.1).powi(rarity)))
    total = rows.sum(row => row.1)
    isotopes = rows.map(((offset, weight)) => isotope(1000.0 + offset, weight / total))
    settings = Settings { charge: 0, resolution: 1000.0, cutoff: 0.0 }
    peaks = predict("Q", [Element { symbol: "Q", isotopes }], settings).peaks
    expect peaks.size == 2
    expect peaks[0].mz.is_near(1000.0, 0.1 * gap) and peaks[1].mz.is_near(1000.0 + gap, 0.1 * gap)
  }
}

test "a deep valley parts two humps, though it's under a width across" {
  // A peak is a dalton wide. The humps are 1.7 apart, and the signal falls by a third between them.
  isotopes = [(1.8, 5.0), (2.1, 5.0), (3.1, 5.0), (3.6, 5.0), (3.9, 8.0), (4.3, 2.0)].map(
    ((offset, weight)) => isotope(1000.0 + offset, weight / 30.0)
  )
  settings = Settings { charge: 0, resolution: 1000.0, cutoff: 0.001 }
  expect rounded(predict("Q", [Element { symbol: "Q", isotopes }], settings))
    == [(1001.95, 0.333333), (1003.665, 0.666667)]
}
