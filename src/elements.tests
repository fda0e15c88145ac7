fn check(rows: [(F64, F64)]) -> List<(F64, F64)> {
  isotopes = rows.map(((mass, abundance)) => Isotope { mass, abundance })
  checked = checked_isotopes([Element { symbol: "X", isotopes }], 0)
  checked.map(isotope => (isotope.mass, isotope.abundance))
}

test "isotopes are sorted, and those that never occur are left out" {
  expect check([(12.0, 0.25), (11.0, 0.0), (10.0, 0.75)]) == [(10.0, 0.75), (12.0, 0.25)]
}

test "rounded abundances are scaled to add up to 1" {
  expect check([(10.0, 0.4999), (11.0, 0.4999)]) == [(10.0, 0.5), (11.0, 0.5)]
}

test "abundances that are off by just 0.001 are accepted" {
  expect check([(10.0, 0.5), (11.0, 0.499)]).size == 2
}

type Thousandths = List<u8> where it.size <= 3

test "abundances in thousandths are accepted exactly when they total 999 to 1001" (
  drawn: Thousandths,
) {
  first = [100] + drawn.map(each => Int(each))
  for total in 997..=1003 {
    rows = (first + [total - first.sum()]).map(each => (10.0, F64(each) / 1000.0))
    is_accepted = (check(rows).size > 0) catch _ { false }
    expect is_accepted == (999 <= total <= 1001)
  }
}

test "a mass has to be a positive number" {
  mass = each(0.0, -1.0, 1e-101, 1e101, F64.nan(), F64.infinity())
  expect check([(10.0, 0.5), (mass, 0.5)]) fails Flaw { kind: :bad_mass, element: 0 }
}

test "an abundance has to be a fraction" {
  abundance = each(-0.1, 98.9, F64.nan(), F64.infinity())
  expect check([(10.0, 1.0), (11.0, abundance)]) fails Flaw { kind: :bad_abundance, element: 0 }
}

test "abundances that are far from adding up to 1 are refused" {
  expect check([]) fails Flaw { kind: :bad_total, element: 0 }
  expect check([(10.0, 0.5), (11.0, each(0.498, 0.502))]) fails Flaw { kind: :bad_total, .. }
}

test "a symbol that's listed twice is refused, and doesn't spoil the others" {
  isotopes = [Isotope { mass: 1.0, abundance: 1.0 }]
  elements = ["A", "B", "B"].map(symbol => Element { symbol, isotopes })
  expect checked_isotopes(elements, 0).size == 1
  expect checked_isotopes(elements, 1) fails Flaw { kind: :repeated_symbol, element: 1 }
}
