// Lowering the resolution doesn't make a prediction much more work. That bound doesn't cover a
// cutoff of 0, since the steps have to be the same at every cutoff, and are chosen for usual ones.

import random
import ../isotopes { Cluster, Settings, predict }
import ./real_elements { real }

fn cluster_within(formula: Str, resolution: F64, work_limit: Int, cutoff: F64 = 0.01) -> Cluster {
  settings = Settings { charge: 1, resolution, cutoff, work_limit }
  predict(formula, real, settings)
}

fn expect_outline(found: Cluster, size: Int, first: F64, last: F64, tallest: (F64, F64)) {
  expect found.peaks.size == size
  expect found.peaks[0].mz.is_near(first, 1e-4) and found.peaks[size - 1].mz.is_near(last, 1e-4)
  expect found.peaks.first_where(peak => peak.height == 1.0) is some(top)
    and top.mz.is_near(tallest.0, 1e-4)
    and top.probability.is_near(tallest.1, 1e-5)
}

// The peaks are the owner's figures. Work limits stand in for times, at about 2e8 pairs a second.
test "Sn48 is quick at an FT-ICR's resolution" {
  set_time_limit(120s)
  found = cluster_within("Sn48", each(5e5, 6e5), 200_000_000)
  expect_outline(found, 91, 5653.3089, 5743.32967, (5698.31482, 0.02658))
}

test "Sn64 is quick at an FT-ICR's resolution" {
  set_time_limit(120s)
  found = cluster_within("Sn64", 7e5, 400_000_000)
  expect_outline(found, 105, 7545.74582, 7649.77002, (7596.75321, 0.02301))
}

test "a palladium cluster is quick at an FT-ICR's resolution" {
  set_time_limit(120s)
  found = cluster_within("Pd84O42C56H84P42O224", 1e6, 400_000_000)
  expect_outline(found, 104, 15_202.16181, 15_305.16609, (15_252.16171, 0.02311))
}

test "a molybdenum cluster is quick at an FT-ICR's resolution" {
  set_time_limit(120s)
  expect cluster_within("Mo132O372C60H234", 4e5, 1_000_000_000).peaks.size == 163
}

fn is_within(work_limit: Int, formula: Str, resolution: F64, cutoff: F64) -> Bool {
  _ = cluster_within(formula, resolution, work_limit, cutoff) catch problem {
    expect problem == :too_much_work
    return false
  }

  true
}

// Under this, where a bin's edge falls can matter more than the resolution does.
const least_work = 1000

// Goes up through the resolutions by a factor of `step`, and expects none to need under a third of
// a lower one's work. That's only measured up to `most_work`.
fn expect_steady_work(formula: Str, cutoff: F64, step: F64 = 1.5, most_work: Int = 10_000_000) {
  // Some lower resolution needed more than this.
  var exceeded = 0, resolution = 10.0
  while resolution < 1e9 {
    if exceeded > 0 {
      expect not is_within(exceeded / 3, formula, resolution, cutoff)
    }

    while exceeded < most_work {
      next = max(exceeded * 5 / 4, least_work)
      if is_within(next, formula, resolution, cutoff) { break }
      exceeded = next
    }

    resolution *= step
  }
}

test "lowering the resolution never triples a metal's work" {
  set_time_limit(120s)
  expect_steady_work(each("Sn8", "Sn12", "Sn16", "Pd16", "Pd24", "Mo12", "Mo20"), each(0.01, 1e-12))
}

test "lowering the resolution never triples a small molecule's work" {
  expect_steady_work(each("C8H10N4O2", "C60Br24Cl6", "Cu2Au2Sn3C54H13"), each(0.01, 1e-12))
}

test "lowering the resolution never triples a drawn formula's work" (seed: u64) {
  set_time_limit(120s)
  var rng = random.new(seed), formula = ""
  symbols = ["H", "C", "N", "O", "S", "Cl", "Br", "Sn", "Cu", "Au", "Pd", "Mo"]
  for _ in 0..=rng.below(3) {
    symbol = symbols[rng.below(symbols.size)]
    formula.add("{symbol}{1 + rng.below(2 << rng.below(8))}")
  }

  cutoff = [1.0, 0.01, 1e-6, 1e-12][rng.below(4)]
  expect_steady_work(formula, cutoff, step: 2.0 + rng.float(), most_work: 500_000)
}
