// What several files of tests share.

import ../isotopes { Cluster, Peak }
import ../src/elements { Isotope }
import ../src/formula { Mistake }

pub fn isotope(mass: F64, abundance: F64) -> Isotope { Isotope { mass, abundance } }

// The owner's figures give a position to 0.0001, and a probability to 0.00001.
pub fn is_at(peak: Peak, mz: F64, probability: F64) -> Bool {
  peak.mz.is_near(mz, 1e-4) and peak.probability.is_near(probability, 1e-5)
}

// Expects just these peaks, each given by its m/z and its probability.
pub fn expect_peaks(found: Cluster, expected: [(F64, F64)]) {
  expect found.peaks.size == expected.size
  for i, (mz, probability) in expected { expect is_at(found.peaks[i], mz, probability) }
}

pub fn tallest(found: Cluster) -> Peak {
  found.peaks.max_by(peak => peak.probability) else panic("there's always a peak")
}

// Returns a mistake's kind, where it starts and the bytes of `text` that it covers.
pub fn quoted(found: Mistake, text: Str) -> Text {
  "{found.kind.name} {found.start} {text[found.start..found.start + found.size]}".trim()
}
