// Plots what an instrument would show of uneven rows of lines, and expects a peak for each hump.

import random
import ../isotopes { Peak, Settings, predict }
import ../src/elements { Element, Isotope }

data Point { mass: F64, height: F64 }

// Each isotope is a Gaussian whose width at half height is its mass over the resolution.
fn plot(isotopes: [Isotope], resolution: F64) -> List<Point> {
  var points = List<Point>(), mass = isotopes[0].mass * (1.0 - 1.0 / resolution)
  while mass < isotopes[isotopes.size - 1].mass * (1.0 + 1.0 / resolution) {
    height = isotopes.sum(isotope => {
      deviation = isotope.mass / resolution / 2.35482
      isotope.abundance * (-0.5 * ((mass - isotope.mass) / deviation).powi(2)).exp()
    })

    points.push(Point { mass, height })
    mass += mass / resolution / 16.0
  }

  points
}

// Returns the top of each hump whose signal falls by a fifth, on both sides, before it's any
// higher.
fn tops(points: [Point]) -> List<F64> {
  var found = List<F64>()
  for at, point in points {
    if falls(points[at + 1..], point.height) and falls(points[..at].reversed(), point.height) {
      found.push(point.mass)
    }
  }

  found
}

fn falls(slope: [Point], top: F64) -> Bool {
  for point in slope {
    if point.height > top { return false }
    if point.height < 0.8 * top { return true }
  }

  false
}

// Returns which peak has the isotope that's nearest to a mass. Peaks take up the isotopes in order.
fn owner(mass: F64, isotopes: [Isotope], peaks: [Peak]) -> Int {
  at = isotopes.find_min_by(isotope => (isotope.mass - mass).abs()) else panic("there are some")
  var left = isotopes[..at].sum(isotope => isotope.abundance) + isotopes[at].abundance / 2.0
  for index, peak in peaks {
    left -= peak.probability
    if left < 0.0 { return index }
  }

  panic("the peaks don't add up to 1")
}

// A peak is a dalton wide here, so each line is too close to the next, and often only just.
fn draw_row(edit rng: random.Rng) -> List<Isotope> {
  weights = List.filled_by(4 + rng.below(8), _ => 0.1 + rng.float())
  var isotopes = List<Isotope>(), mass = 1000.0
  for weight in weights {
    isotopes.push(Isotope { mass, abundance: weight / weights.sum() })
    mass += if rng.below(3) == 0 { 1.0 - 0.1 * rng.float() } else { 0.7 * rng.float() }
  }

  isotopes
}

test "each hump that a slightly worse instrument shows has a peak of its own" (seed: u64) {
  var rng = random.new(seed)
  for _ in 0..10 {
    isotopes = draw_row(edit rng)
    settings = Settings { charge: 0, resolution: 1000.0, cutoff: 0.0 }
    peaks = predict("Q", [Element { symbol: "Q", isotopes }], settings).peaks
    owners = tops(plot(isotopes, 937.5)).map(top => owner(top, isotopes, peaks))
    for i in 1..owners.size { expect owners[i - 1] < owners[i] }
  }
}

test "faint lines don't join two peaks of like height, even near the limit" (seed: u64) {
  var rng = random.new(seed)
  for _ in 0..10 {
    gap = 1.07 + 0.9 * rng.float().powi(4)
    (left, right) = (1.0 + rng.float().powi(2), 1.0 + rng.float().powi(2))
    var rows: List<(F64, F64)> = [(0.0, left), (gap, right)]

    // Together they're under an eighth of either peak. Most are only just too close to one of them.
    count = 1 + rng.below(3)
    for _ in 0..count {
      reach = 1.0 - rng.float().powi(4)
      rows.push(
        (if rng.below(2) == 0 { reach } else { gap - reach }, 0.12 * rng.float() / F64(count))
      )
    }

    total = rows.sum(row => row.1)
    isotopes = rows.map(row => Isotope { mass: 1000.0 + row.0, abundance: row.1 / total })
    settings = Settings { charge: 0, resolution: 1000.0, cutoff: 0.0 }
    peaks = predict("Q", [Element { symbol: "Q", isotopes }], settings).peaks
    expect peaks.size == 2
    expect peaks[0].mz.is_near(1000.0, gap / 8.0) and peaks[1].mz.is_near(1000.0 + gap, gap / 8.0)
  }
}
