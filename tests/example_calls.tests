// Makes the calls in the owner's examples, with their table and their usual settings.

import ../isotopes { Cluster, Settings, predict, predict_ion }
import ../src/elements { Element }
import ./helpers { isotope }
import ./real_elements { real }

const made_up: [Element; 5] = [
  Element { symbol: "A", isotopes: [isotope(10.0, 0.5), isotope(11.0, 0.5)] },
  Element { symbol: "M", isotopes: [isotope(5.0, 1.0)] },
  Element { symbol: "X", isotopes: [isotope(10.0, 0.5), isotope(11.0, 0.5)] },
  Element { symbol: "Y", isotopes: [isotope(1.0, 1.0)] },
  Element {
    symbol: "Z",
    isotopes: [isotope(20.0, 0.6), isotope(21.0, 0.1), isotope(22.0, 0.3), isotope(24.0, 0.0)],
  },
]

pub const usual = Settings { charge: 0, resolution: 5000.0, cutoff: 0.001 }

pub fn cluster(formula: Str, ion: Str? = none, settings: Settings = usual) -> Cluster {
  elements = real[..] + made_up[..]
  if ion is some(text) {
    predict_ion(formula, text, elements, settings)
  } else {
    predict(formula, elements, settings)
  }
}

// Returns which text the mistake is in, its kind, its first byte and its size.
pub fn blamed(formula: Str, ion: Str?) -> Text {
  _ = cluster(formula, ion) catch problem {
    return match problem {
      :bad_formula(found) => "formula {found.kind.name} {found.start} {found.size}"
      :bad_ion(found) => "ion {found.kind.name} {found.start} {found.size}"
      else => isotopes.describe(problem)
    }
  }

  "nothing"
}
