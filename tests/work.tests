// Lowering the resolution doesn't make a prediction much more work.

import ../isotopes { Cluster, Settings, predict }
import ../src/elements { Element, Isotope }
import ./helpers { metals, natural }

const phosphorus = Element { symbol: "P", isotopes: [Isotope { mass: 30.973762, abundance: 1.0 }] }

fn cluster(formula: Str, resolution: F64, work_limit: Int, cutoff: F64 = 0.01) -> Cluster {
  settings = Settings { charge: 1, resolution, cutoff, work_limit }
  predict(formula, natural[..] + metals[..] + [phosphorus], settings)
}

fn expect_outline(found: Cluster, size: Int, first: F64, last: F64, tallest: (F64, F64)) {
  expect found.peaks.size == size
  expect found.peaks[0].mz.is_near(first, 1e-4) and found.peaks[size - 1].mz.is_near(last, 1e-4)
  expect found.peaks.first_where(peak => peak.height == 1.0) is some(top)
    and top.mz.is_near(tallest.0, 1e-4)
    and top.probability.is_near(tallest.1, 1e-5)
}

// The peaks are the owner's figures. Work limits stand in for times, at about 2e8 pairs a second.
test "Sn48 is quick at an FT-ICR's resolution" {
  set_time_limit(120s)
  found = cluster("Sn48", each(5e5, 6e5), 200_000_000)
  expect_outline(found, 91, 5653.3089, 5743.32967, (5698.31482, 0.02658))
}

test "so is Sn64" {
  set_time_limit(120s)
  found = cluster("Sn64", 7e5, 400_000_000)
  expect_outline(found, 105, 7545.74582, 7649.77002, (7596.75321, 0.02301))
}

test "so is a palladium cluster" {
  set_time_limit(120s)
  found = cluster("Pd84O42C56H84P42O224", 1e6, 400_000_000)
  expect_outline(found, 104, 15_202.16181, 15_305.16609, (15_252.16171, 0.02311))
}

test "so is a molybdenum cluster" {
  set_time_limit(120s)
  expect cluster("Mo132O372C60H234", 4e5, 1_000_000_000).peaks.size == 163
}
