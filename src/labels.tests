const z: [(F64, F64); 4] = [(22.0, 0.3), (20.0, 0.6), (24.0, 0.0), (21.0, 0.1)]

fn isotopes_of(rows: [(F64, F64)]) -> List<Isotope> {
  rows.map(((mass, abundance)) => Isotope { mass, abundance })
}

fn label(mass_number: Str, figure: Str, rows: [(F64, F64)] = z) -> Label {
  (whole, decimals) = figure.cut('.')
  label_of(Spelling { mass_number, whole, decimals: decimals else "" }, isotopes_of(rows))
}

// Returns each mass and its abundance, or what's wrong.
fn outcome(mass_number: Str, figure: Str, rows: [(F64, F64)] = z) -> Text {
  found = label(mass_number, figure, rows) catch kind { return "{kind.name}" }
  labeled_isotopes(found, isotopes_of(rows))
    .map(isotope => "{isotope.mass}:{isotope.abundance.round_to(12)}")
    .join(" ")
}

test "the rest is shared among the other isotopes, in the table's proportions" {
  expect outcome("21", "100") == "21:1"
  expect outcome("21", "70") == "20:0.2 21:0.7 22:0.1"
  expect outcome("21", "0.55") == "20:0.663 21:0.0055 22:0.3315"
  expect outcome("24", "100") == "24:1"
  expect outcome("24", "50") == "20:0.3 21:0.05 22:0.15 24:0.5"
}

test "just one mass has to round to the mass number, with a half rounding up" {
  rows = [(10.5, 0.25), (12.49, 0.25), (13.5, 0.5), (14.4, 0.0), (0.4, 0.0), (1e30, 0.0)]
  expect ["11", "12", "012", "0", "1" + "0".repeat(30)].map(
    each => label(each, "100", rows).isotope
  ) == [0, 1, 1, 4, 5]
  expect outcome(each("10", "13", "9".repeat(400)), "100", rows) == "unknown_isotope"
  expect outcome("14", "100", rows) == "ambiguous_isotope"
}

test "a figure is over 0 and at most 100, to its last digit" {
  zeros = "0".repeat(400)
  for figure in ["0", "0.0", "101", "100.1", "100.{zeros}1", "1{zeros}"] {
    expect outcome("21", figure) == "bad_percentage"
  }

  expect outcome("21", "100.{zeros}") == "21:1"
  expect outcome("21", "0.{zeros}1") == "20:0.666666666667 21:0 22:0.333333333333"
}

test "a figure under 100 needs another isotope with some abundance" {
  rows = [(1.0, 1.0), (2.0, 0.0)]
  expect outcome("1", each("99", "99.99999999999999999999"), rows) == "no_other_isotope"
  expect outcome("1", "100.0", rows) == "1:1"
  expect outcome("2", "99", rows) == "1:0.01 2:0.99"
}

test "labels are the same exactly when their isotopes and figures are equal" {
  expect label("21", "99") == label(each("21", "021"), each("99.0", "099.000"))
  expect label("21", "99") != label("21", each("9.9", "99.00000000000000000001"))
  expect label("21", "99") != label("22", "99")
}

test "a tiny rest keeps its digits" {
  found = labeled_isotopes(label("21", "99.99999999999999999997"), isotopes_of(z))
  expect found[0].abundance.is_near(2e-22, 1e-36) and found[2].abundance.is_near(1e-22, 1e-36)
}
