// Compares partly merged fine structure with a slow model that shares no code with `predict`.
//
// The model lists every line of a molecule exactly. It cuts that list wherever an instrument
// plainly separates it, and leaves the close calls open, as README.md does.

import random
import ../isotopes { Peak, Settings, predict }
import ../src/elements { Isotope }
import ./drawn_molecules { Atoms, draw_molecule, draw_resolution, formula_of }
import ./real_elements { real }

data TrueLine { mass: F64, probability: F64 }

// Returns a line for each way to share `count` atoms among the isotopes.
fn multinomial(count: Int, isotopes: [Isotope]) -> List<TrueLine> {
  first = isotopes[0]
  if isotopes.size == 1 {
    return [TrueLine { mass: F64(count) * first.mass, probability: first.abundance.powi(count) }]
  }

  var lines = List<TrueLine>(), choices = 1.0
  for taken in 0..=count {
    for rest in multinomial(count - taken, isotopes[1..]) {
      lines.push(TrueLine {
        mass: F64(taken) * first.mass + rest.mass,
        probability: choices * first.abundance.powi(taken) * rest.probability,
      })
    }

    choices *= F64(count - taken) / F64(taken + 1)
  }

  lines
}

fn true_lines(molecule: [Atoms]) -> List<TrueLine> {
  var lines: List<TrueLine> = [TrueLine { mass: 0.0, probability: 1.0 }]
  for atoms in molecule {
    of_element = multinomial(atoms.count, atoms.element.isotopes)
    lines = lines.flat_map(line => of_element.map(other => TrueLine {
      mass: line.mass + other.mass,
      probability: line.probability * other.probability,
    }))
  }

  lines.sorted_by(line => line.mass)
}

fn weight(lines: [TrueLine]) -> F64 { lines.sum(line => line.probability) }

fn between(lines: [TrueLine], low: F64, high: F64) -> [TrueLine] {
  lines[
    lines.partition_point(line => line.mass < low)..lines.partition_point(line => line.mass <= high)
  ]
}

fn peaks_between(peaks: [Peak], low: F64, high: F64) -> [Peak] {
  peaks[
    peaks.partition_point(peak => peak.mz < low)..peaks.partition_point(peak => peak.mz <= high)
  ]
}

// Cuts the lines at each empty gap that's plainly wider than a peak.
fn islands(lines: [TrueLine], resolution: F64) -> List<List<TrueLine>> {
  var found = List<List<TrueLine>>()
  for at, line in lines {
    if at == 0 or widths(lines[at - 1], line, resolution) >= 17.0 / 16.0 { found.push([]) }
    found[found.size - 1].push(line)
  }

  found
}

fn widths(lighter: TrueLine, heavier: TrueLine, resolution: F64) -> F64 {
  (heavier.mass - lighter.mass) / (lighter.mass / resolution)
}

// An island's peaks have all of its probability, and its center. A narrow island is one peak.
fn expect_islands(peaks: [Peak], lines: [TrueLine], resolution: F64) {
  var matched = 0
  for island in islands(lines, resolution) {
    (first, last) = (island[0], island[island.size - 1])
    found = peaks_between(peaks, first.mass - 1e-9, last.mass + 1e-9)
    total = weight(island)
    center = island.sum(line => line.mass * (line.probability / total))
    expect found.sum(peak => peak.probability).is_near(total, 1e-12 * total)
    expect found.sum(peak => peak.mz * (peak.probability / total)).is_near(center, 1e-9)
    if widths(first, last, resolution) <= 15.0 / 16.0 { expect found.size == 1 }
    expect_weighted_centers(found, island, resolution)
    matched += found.size
  }

  expect matched == peaks.size
}

// Inside an island, a line that has nearly all the probability within a little over a width of it
// has a valley on each side. Two such lines are in different peaks, whatever lies between them.
fn expect_strong_lines_apart(peaks: [Peak], lines: [TrueLine], resolution: F64) {
  for island in islands(lines, resolution) {
    strong = island.count(line => {
      reach = 1.125 * line.mass / resolution
      line.probability >= 0.9 * weight(between(island, line.mass - reach, line.mass + reach))
    })

    if strong > 1 {
      expect peaks_between(peaks, island[0].mass - 1e-9, island[island.size - 1].mass + 1e-9).size
        >= strong
    }
  }
}

// Every peak is at the weighted center of the next run of lines. Binning may share the line at the
// end of a run between two peaks, so runs are measured out by probability.
fn expect_weighted_centers(peaks: [Peak], lines: [TrueLine], resolution: F64) {
  total = weight(lines)
  var at = 0, used = 0.0
  for peak in peaks {
    var needed = peak.probability, moment = 0.0
    while needed > 0.0 and at < lines.size {
      left = lines[at].probability - used
      moment += min(needed, left) * (lines[at].mass - peak.mz)
      if needed < left { used += needed } else { (at, used) = (at + 1, 0.0) }
      needed -= left
    }

    // A fainter peak's run would be lost in the rounding of those before it.
    if peak.probability > 1e-8 * total {
      expect (moment / peak.probability).abs() <= peak.mz / resolution / 16.0
    }
  }
}

fn expect_model(molecule: [Atoms], resolution: F64) {
  settings = Settings { charge: 0, resolution, cutoff: 0.0 }
  peaks = predict(formula_of(molecule), real, settings).peaks
  lines = true_lines(molecule)
  expect_islands(peaks, lines, resolution)
  expect_strong_lines_apart(peaks, lines, resolution)
}

test "partly merged fine structure agrees with a list of every line" (seed: u64) {
  var rng = random.new(seed)
  molecule = draw_molecule(edit rng, 5000.0)
  expect_model(molecule, draw_resolution(edit rng, molecule))
}

// A drawn resolution seldom comes this near the limit.
test "a gap that's only just plain enough still parts two peaks" (seed: u64) {
  var rng = random.new(seed)
  molecule = draw_molecule(edit rng, 500.0)
  lines = true_lines(molecule)
  for _ in 0..20 {
    at = rng.below(lines.size - 1)
    expect_model(molecule, 1.07 * lines[at].mass / (lines[at + 1].mass - lines[at].mass))
  }
}

test "the M+1 peak of HCN comes apart one isotope at a time" {
  // 15N is 6.3 mDa below 13C, and 2H is 2.9 mDa above it.
  (resolution, expected) = each(
    (3000.0, "28.01269"),
    (6000.0, "28.00793 28.01428"),
    (11_000.0, "28.00793 28.01425 28.01718"),
  )

  peaks = predict("HCN", real, Settings { charge: 0, resolution, cutoff: 1e-5 }).peaks
  expect peaks_between(peaks, 27.5, 28.5).map(peak => peak.mz.to_fixed(5)).join(" ") == expected
}
