// The real elements that the tests use. Those that the small caller has too have its figures.

import ../src/elements { Element }
import ./helpers { isotope }

pub const hydrogen = Element {
  symbol: "H",
  isotopes: [isotope(1.00782503, 0.999885), isotope(2.01410178, 0.000115)],
}

pub const carbon = Element {
  symbol: "C",
  isotopes: [isotope(12.0, 0.9893), isotope(13.00335484, 0.0107)],
}

pub const nitrogen = Element {
  symbol: "N",
  isotopes: [isotope(14.003074, 0.99636), isotope(15.0001089, 0.00364)],
}

pub const oxygen = Element {
  symbol: "O",
  isotopes: [
    isotope(15.99491462, 0.99757),
    isotope(16.99913176, 0.00038),
    isotope(17.99915961, 0.00205),
  ],
}

pub const sodium = Element { symbol: "Na", isotopes: [isotope(22.98976928, 1.0)] }

pub const phosphorus = Element { symbol: "P", isotopes: [isotope(30.973762, 1.0)] }

pub const sulfur = Element {
  symbol: "S",
  isotopes: [
    isotope(31.97207117, 0.9499),
    isotope(32.97145891, 0.0075),
    isotope(33.967867, 0.0425),
    isotope(35.96708071, 0.0001),
  ],
}

pub const chlorine = Element {
  symbol: "Cl",
  isotopes: [isotope(34.96885268, 0.7576), isotope(36.9659026, 0.2424)],
}

pub const potassium = Element {
  symbol: "K",
  isotopes: [
    isotope(38.96370649, 0.932581),
    isotope(39.96399817, 0.000117),
    isotope(40.96182526, 0.067302),
  ],
}

pub const copper = Element {
  symbol: "Cu",
  isotopes: [isotope(62.929598, 0.6915), isotope(64.92779, 0.3085)],
}

pub const bromine = Element {
  symbol: "Br",
  isotopes: [isotope(78.9183376, 0.5069), isotope(80.9162897, 0.4931)],
}

pub const molybdenum = Element {
  symbol: "Mo",
  isotopes: [
    isotope(91.906808, 0.1453),
    isotope(93.905085, 0.0915),
    isotope(94.905839, 0.1584),
    isotope(95.904676, 0.1667),
    isotope(96.906018, 0.096),
    isotope(97.905405, 0.2439),
    isotope(99.907472, 0.0982),
  ],
}

pub const palladium = Element {
  symbol: "Pd",
  isotopes: [
    isotope(101.905602, 0.0102),
    isotope(103.904031, 0.1114),
    isotope(104.90508, 0.2233),
    isotope(105.90348, 0.2733),
    isotope(107.903892, 0.2646),
    isotope(109.905172, 0.1172),
  ],
}

pub const tin = Element {
  symbol: "Sn",
  isotopes: [
    isotope(111.904824, 0.0097),
    isotope(113.902783, 0.0066),
    isotope(114.903345, 0.0034),
    isotope(115.901743, 0.1454),
    isotope(116.902954, 0.0768),
    isotope(117.901607, 0.2422),
    isotope(118.903311, 0.0859),
    isotope(119.902202, 0.3258),
    isotope(121.903444, 0.0463),
    isotope(123.905277, 0.0579),
  ],
}

pub const gold = Element { symbol: "Au", isotopes: [isotope(196.966569, 1.0)] }

pub const real: [Element; 15] = [
  hydrogen,
  carbon,
  nitrogen,
  oxygen,
  sodium,
  phosphorus,
  sulfur,
  chlorine,
  potassium,
  copper,
  bromine,
  molybdenum,
  palladium,
  tin,
  gold,
]
