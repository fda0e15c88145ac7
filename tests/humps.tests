// What the instrument shows as one hump is one peak, and humps with a valley between stay apart.

import ../isotopes { Cluster, Settings, predict }
import ../src/elements { Element, Isotope }

fn isotope(mass: F64, abundance: F64) -> Isotope { Isotope { mass, abundance } }

const made_up: [Element; 3] = [
  Element { symbol: "A", isotopes: [isotope(10.0, 0.5), isotope(11.0, 0.5)] },
  Element { symbol: "X", isotopes: [isotope(100.0, 0.5), isotope(140.0, 0.5)] },
  Element {
    symbol: "W",
    isotopes: [isotope(100.0, 0.49), isotope(101.0, 0.02), isotope(102.0, 0.49)],
  },
]

fn cluster_of(formula: Str, resolution: F64, cutoff: F64 = 0.001) -> Cluster {
  predict(formula, made_up, Settings { charge: 0, resolution, cutoff })
}

// Returns each peak's m/z and probability.
fn rounded(cluster: Cluster) -> List<(F64, F64)> {
  cluster.peaks.map(peak => (peak.mz.round_to(3), peak.probability.round_to(6)))
}

test "an unresolved cluster is one peak" {
  expect rounded(cluster_of("A20", 104.0)) == [(210.0, 1.0)]
  for resolution in 1..=937 {
    for cutoff in [0.0, 0.001] {
      expect rounded(cluster_of("A100", F64(resolution), cutoff)) == [(1050.0, 1.0)]
    }
  }
}

test "two unresolved clusters are two peaks" {
  expect rounded(cluster_of("A40X", each(259.0, 279.0))) == [(520.0, 0.5), (560.0, 0.5)]
}

test "a faint isotope doesn't join the two beside it" {
  peaks = cluster_of("W", 70.0).peaks
  expect peaks.size == 2 and peaks[0].mz.is_near(100.0, 0.05) and peaks[1].mz.is_near(102.0, 0.05)
}

test "a resolved cluster keeps all of its peaks" {
  peaks = rounded(cluster_of("A20", 300.0, 0.0))
  expect peaks.map(peak => peak.0) == List.filled_by(21, i => F64(200 + i))
  expect peaks[10] == (210.0, 0.176197)
}
