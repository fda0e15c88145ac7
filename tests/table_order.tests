// The same figures give exactly the same peaks, in any order of the table's rows and isotopes.

import random
import ../isotopes { Cluster, Settings, predict, predict_ion }
import ../src/elements { Element, Isotope }
import ./real_elements { carbon, copper, gold, hydrogen, tin }

test "a close call goes the same way with the table reversed" {
  rows = [hydrogen, carbon, copper, tin, gold]
  settings = Settings { charge: 0, resolution: 789_945.0, cutoff: 0.01 }
  expected = predict("Cu2Au2Sn3C54H13", rows, settings)
  expect predict("Cu2Au2Sn3C54H13", rows.reversed(), settings) == expected

  isotopes = rows.map(row => row.isotopes.reversed())
  mirrored =
    List.filled_by(rows.size, i => Element { symbol: rows[i].symbol, isotopes: isotopes[i] })
  expect predict("Cu2Au2Sn3C54H13", mirrored, settings) == expected
  expect predict("Cu2Au2Sn3C54H13", mirrored.reversed(), settings) == expected
}

// Returns none if the table is refused, since the flaw that's named may depend on its order.
fn outcome(
  formula: Str,
  ion: Str,
  isotopes: [List<Isotope>],
  order: [Int],
  settings: Settings,
) -> Cluster? {
  elements = order.map(i => Element { symbol: ["X", "Y", "Z"][i], isotopes: isotopes[i] })
  predict_ion(formula, ion, elements, settings) catch problem {
    expect problem is :bad_table(_)
    return none
  }
}

// Only the first isotope has a mass number of 20. The others may share a mass, or never occur. The
// total may be right at the edge of what's accepted, where the order of a sum could tip it.
fn draw_isotopes(edit rng: random.Rng) -> List<Isotope> {
  weights = List.filled_by(2 + rng.below(4), i => if i > 1 and rng.below(4) == 0 {
    0.0
  } else {
    0.1 + rng.float()
  })

  total = [1.0, 1.0, 0.9995, 1.001000000001][rng.below(4)]
  List.filled_by(weights.size, i => Isotope {
    mass: 20.0 + if i == 0 { rng.float() / 10.0 } else { 1.003 * F64(1 + rng.below(3)) },
    abundance: weights[i] / weights.sum() * total,
  })
}

test "any table gives the same peaks in any order, or is refused in every order" (seed: u64) {
  var rng = random.new(seed)
  var isotopes = List.filled_by(3, _ => draw_isotopes(edit rng)), order: List<Int> = [0, 1, 2]

  // Two elements may have the same figures, or differ only in their counts.
  if rng.below(4) == 0 { isotopes[1] = isotopes[0] }
  var formula = ""
  for atom in ["X", "Y", "Z", "[20X]", "[20X:90%]", "[20Z:0.5%]"] {
    if formula.is_empty() or rng.below(3) > 0 { formula.add("{atom}{1 + rng.below(4)}") }
  }

  ion = ["[M]+", "[2M+Z]3-", "[M+Y2-X]+"][rng.below(3)]
  resolution = (10.0).pow(1.0 + 4.0 * rng.float())
  settings = Settings { charge: 0, resolution, cutoff: [0.0, 1e-4, 0.1][rng.below(3)] }
  expected = outcome(formula, ion, isotopes, order, settings)
  for _ in 0..3 {
    rng.shuffle(edit order)
    for edit row in isotopes { rng.shuffle(edit row) }
    expect outcome(formula, ion, isotopes, order, settings) == expected
  }
}
