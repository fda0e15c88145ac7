// Real elements, whose isotopes give a fine structure, and small molecules that are made of them.

import random
import ../src/elements { Element, Isotope }

fn isotope(mass: F64, abundance: F64) -> Isotope { Isotope { mass, abundance } }

pub const natural: [Element; 8] = [
  Element { symbol: "H", isotopes: [isotope(1.00782503, 0.999885), isotope(2.01410178, 0.000115)] },
  Element { symbol: "C", isotopes: [isotope(12.0, 0.9893), isotope(13.00335484, 0.0107)] },
  Element { symbol: "N", isotopes: [isotope(14.003074, 0.99636), isotope(15.0001089, 0.00364)] },
  Element {
    symbol: "O",
    isotopes: [
      isotope(15.99491462, 0.99757),
      isotope(16.99913176, 0.00038),
      isotope(17.99915961, 0.00205),
    ],
  },
  Element {
    symbol: "S",
    isotopes: [
      isotope(31.97207117, 0.9499),
      isotope(32.97145891, 0.0075),
      isotope(33.967867, 0.0425),
      isotope(35.96708071, 0.0001),
    ],
  },
  Element { symbol: "Cl", isotopes: [isotope(34.96885268, 0.7576), isotope(36.9659026, 0.2424)] },
  Element { symbol: "Br", isotopes: [isotope(78.9183376, 0.5069), isotope(80.9162897, 0.4931)] },
  Element {
    symbol: "Sn",
    isotopes: [
      isotope(111.904824, 0.0097),
      isotope(113.902783, 0.0066),
      isotope(114.903345, 0.0034),
      isotope(115.901743, 0.1454),
      isotope(116.902954, 0.0768),
      isotope(117.901607, 0.2422),
      isotope(118.903311, 0.0859),
      isotope(119.902202, 0.3258),
      isotope(121.903444, 0.0463),
      isotope(123.905277, 0.0579),
    ],
  },
]

pub const metals: [Element; 4] = [
  Element { symbol: "Cu", isotopes: [isotope(62.929598, 0.6915), isotope(64.92779, 0.3085)] },
  Element { symbol: "Au", isotopes: [isotope(196.966569, 1.0)] },
  Element {
    symbol: "Pd",
    isotopes: [
      isotope(101.905602, 0.0102),
      isotope(103.904031, 0.1114),
      isotope(104.90508, 0.2233),
      isotope(105.90348, 0.2733),
      isotope(107.903892, 0.2646),
      isotope(109.905172, 0.1172),
    ],
  },
  Element {
    symbol: "Mo",
    isotopes: [
      isotope(91.906808, 0.1453),
      isotope(93.905085, 0.0915),
      isotope(94.905839, 0.1584),
      isotope(95.904676, 0.1667),
      isotope(96.906018, 0.096),
      isotope(97.905405, 0.2439),
      isotope(99.907472, 0.0982),
    ],
  },
]

// Returns a number of atoms for each of the `natural` elements, with at most `max_lines` ways to
// choose their isotopes.
pub fn draw_counts(edit rng: random.Rng, max_lines: F64) -> List<Int> {
  most = [20, 60, 12, 8, 5, 8, 5, 2]
  loop {
    counts = most.map(limit => if rng.below(2) == 0 { 0 } else { 1 + rng.below(limit) })
    var lines = 1.0
    for i, count in counts {
      for k in 1..natural[i].isotopes.size { lines *= F64(count + k) / F64(k) }
    }

    if 1.0 < lines <= max_lines { return counts }
  }
}

pub fn formula_of(counts: [Int]) -> Text {
  var formula = ""
  for i, count in counts {
    if count > 0 { formula.add("{natural[i].symbol.utf8_lossy()}{count}") }
  }

  formula
}

// Returns a resolution that partly merges the fine structure, or now and then the whole daltons.
pub fn draw_resolution(edit rng: random.Rng, counts: [Int]) -> F64 {
  var lightest = 0.0
  for i, count in counts { lightest += F64(count) * natural[i].isotopes[0].mass }
  decades = if rng.below(4) == 0 { rng.float() - 0.4 } else { 2.0 * rng.float() - 3.5 }
  max(lightest / (10.0).pow(decades), 1.0)
}
