import ./tests/helpers { isotope }

const made_up: [Element; 5] = [
  Element { symbol: "A", isotopes: [isotope(10.0, 0.5), isotope(11.0, 0.5)] },
  Element { symbol: "B", isotopes: [isotope(100.0, 0.75), isotope(100.1, 0.25)] },
  Element { symbol: "M", isotopes: [isotope(5.0, 1.0)] },
  Element { symbol: "R", isotopes: [isotope(1.0, 0.99), isotope(2.0, 0.01)] },
  Element { symbol: "Bad", isotopes: [isotope(1.0, 0.5)] },
]

const sharp = Settings { charge: 0, resolution: 1e6, cutoff: 0.0 }

// Shows each peak's m/z and probability, and then what was discarded.
fn shown(text: Str, settings: Settings = sharp) -> Text {
  cluster = predict(text, made_up, settings) catch problem { return describe(problem) }
  peaks = cluster.peaks.map(peak => "{peak.mz.round_to(6)}:{peak.probability.round_to(9)}")
  "{peaks.join(" ")} -{cluster.discarded.round_to(9)}"
}

test "small formulas give what one works out by hand" {
  expect shown("M3") == "15:1 -0"
  expect shown("A2") == "20:0.25 21:0.5 22:0.25 -0"
  expect shown("(A(M)2)3") == "60:0.125 61:0.375 62:0.375 63:0.125 -0"
  expect shown("AB") == "110:0.375 110.1:0.125 111:0.375 111.1:0.125 -0"
}

test "heights are relative to the tallest peak" {
  expect predict("A2", made_up, sharp).peaks.map(peak => peak.height) == [0.5, 1.0, 0.5]
}

test "the charge takes away or adds electrons, and divides the mass" {
  expect shown("A", Settings { ..sharp, charge: 1 }) == "9.999451:0.5 10.999451:0.5 -0"
  expect shown("A", Settings { ..sharp, charge: 2 }) == "4.999451:0.5 5.499451:0.5 -0"
  expect shown("A", Settings { ..sharp, charge: -2 }) == "5.000549:0.5 5.500549:0.5 -0"
}

test "the resolution decides what's merged" {
  expect shown("B", Settings { ..sharp, resolution: 1000.0 }) == "100:0.75 100.1:0.25 -0"
  expect shown("B", Settings { ..sharp, resolution: 999.0 }) == "100.025:1 -0"
  expect shown("AB", Settings { ..sharp, resolution: 500.0 }) == "110.025:0.5 111.025:0.5 -0"
  expect shown("AB", Settings { ..sharp, resolution: 1.0 }) == "110.525:1 -0"
}

test "the charge doesn't change what can be separated" {
  charge = each(1, -1, 50)
  expect predict("B", made_up, Settings { ..sharp, charge, resolution: 1010.0 }).peaks.size == 2
  expect predict("B", made_up, Settings { ..sharp, charge, resolution: 990.0 }).peaks.size == 1
}

test "a peak right at the cutoff is kept, and those under it are counted as discarded" {
  expect shown("A4", Settings { ..sharp, cutoff: 1.0 / 6.0 })
    == "40:0.0625 41:0.25 42:0.375 43:0.25 44:0.0625 -0"
  expect shown("A4", Settings { ..sharp, cutoff: 0.1667 }) == "41:0.25 42:0.375 43:0.25 -0.125"
  expect shown("A3", Settings { ..sharp, cutoff: 1.0 }) == "31:0.375 32:0.375 -0.25"
}

test "the cutoff applies to merged peaks, and not to the lines in them" {
  // Each line of the outer peaks is under half as likely as the likeliest line.
  expect shown("A2B", Settings { charge: 0, resolution: 500.0, cutoff: 0.5 })
    == "120.025:0.25 121.025:0.5 122.025:0.25 -0"
}

test "every way to write a formula gives the same answer" {
  settings = Settings { charge: 1, resolution: 3e4, cutoff: 1e-4 }
  expect predict(each("R60B6A12", "(A2(R5)2B)6", "B3A6R60A6B3"), made_up, settings)
    == predict("A12B6R60", made_up, settings)
}

test "a label gives its own isotopes, however the formula is written" {
  expect shown("[11A]A") == "21:0.5 22:0.5 -0"
  expect shown("[2R:90%]2") == "2:0.01 3:0.18 4:0.81 -0"

  settings = Settings { charge: 1, resolution: 3e4, cutoff: 1e-4 }
  expect predict("[2R:9.10%]7[1R:30%]7R7[2R:9.2%]7", made_up, settings)
    == predict("([2R:9.2%]R[1R:30%][2R:9.1%])7", made_up, settings)
}

test "a label's element is checked, but after the label" {
  expect shown("[1Bad]") == "element 5 of the table: its abundances don't add up to 1"
  expect shown("Bad[2Bad]") == "character 4: no isotope in the table has this mass number"
}

test "a problem says where it is" {
  expect shown("A2(BQ)3") == "character 5: this element isn't in the table"
  expect shown("A2(B") == "character 3: this parenthesis is never closed"
  expect shown("ABad") == "element 5 of the table: its abundances don't add up to 1"
  expect predict("A", [], sharp) fails :bad_formula(Mistake { kind: :unknown_element, .. })
}

test "a setting that's out of range is refused" {
  resolution = each(0.0, -1.0, 0.99, 1.1e12, F64.infinity(), F64.nan())
  expect predict("A", made_up, Settings { ..sharp, resolution }) fails :bad_setting(:resolution)
  cutoff = each(-0.1, 1.1, F64.nan())
  expect predict("A", made_up, Settings { ..sharp, cutoff }) fails :bad_setting(:cutoff)
  charge = each(18_229, Int.max_value())
  expect predict("A", made_up, Settings { ..sharp, charge }) fails :bad_setting(:charge)
  expect predict("A", made_up, Settings { ..sharp, work_limit: -1 }) fails :bad_setting(:work_limit)
}

test "a charge that leaves only a rounding error of mass is refused" {
  isotopes = [isotope(2.6122852811623811e-05, 0.5), isotope(1.0, 0.5)]
  expect predict("X21", [Element { symbol: "X", isotopes }], Settings {
    ..sharp,
    charge: 1,
  }) fails :bad_setting(:charge)
}

test "the work limit stops a prediction, and never changes one" {
  // Squaring A takes 3 pairs, and joining the result to the molecule takes 3.
  expect shown("A2", Settings { ..sharp, work_limit: 6 }) == shown("A2")
  expect predict("A2", made_up, Settings { ..sharp, work_limit: 5 }) fails :too_much_work

  // Merging those three lines takes 3 pairs, which count as one more.
  blurred = Settings { ..sharp, resolution: 1.0 }
  expect shown("A2", Settings { ..blurred, work_limit: 7 }) == "21:1 -0"
  expect predict("A2", made_up, Settings { ..blurred, work_limit: 6 }) fails :too_much_work

  endless = Settings { charge: 0, resolution: 1e12, cutoff: 0.0, work_limit: 1_000_000 }
  expect predict("A999999999999B999999999", made_up, endless) fails :too_much_work
}

test "the work limit covers merging too" {
  // Each of these takes one pair to work out, and is then within a width of hundreds of others.
  isotopes = List.filled_by(1000, i => isotope(F64(i + 1), 0.001))
  settings = Settings { ..sharp, resolution: 1.0, work_limit: 2000 }
  expect predict("X", [Element { symbol: "X", isotopes }], settings) fails :too_much_work
}

// Returns the lines that `predict` would merge.
fn unmerged_lines(formula: Str, elements: [Element], settings: Settings) -> List<Line> {
  check_settings(settings)
  spectrum_of(parts_of(read_formula(formula, elements), elements), settings).lines
}

type Rows = List<(u16, u8)> where 1 <= it.size <= 3
type Count = Int where 1 <= it <= 20

// The claims on `merge` about gaps rely on this.
test "the lines that are merged are finite, and in order" (rows: Rows, count: Count, charge: i8) {
  total = rows.sum(((_, weight)) => F64(weight) + 1.0)
  isotopes =
    rows.map(((mass, weight)) => isotope(1.0 + F64(mass) / 1000.0, (F64(weight) + 1.0) / total))
  for resolution in [1.0, 1e3, 1e12] {
    settings = Settings { charge, resolution, cutoff: 1e-3 }
    lines = unmerged_lines("X{count}A3", [Element { symbol: "X", isotopes }, made_up[0]], settings)
    expect lines.all(line => line.mass.is_finite()) and lines.is_sorted_by(line => line.mass)
  }
}

test "no prediction merges more close pairs than 32 times its limit" (
  rows: Rows,
  count: Count,
  sharpness: u8,
) {
  isotopes = rows.map(row => isotope(1.0 + F64(row.0), 1.0 / F64(rows.size)))
  (formula, elements) = ("X{count}A3", [Element { symbol: "X", isotopes }, made_up[0]])
  settings = Settings { ..sharp, resolution: F64(sharpness) + 1.0 }
  lines = unmerged_lines(formula, elements, settings)
  close =
    lines.sum(a => lines.count(b => 0.0 < b.mass - a.mass < 0.999 * a.mass / settings.resolution))
  limited = Settings { ..settings, work_limit: max((close + 31) / 32, 1) }
  expect predict(formula, elements, limited) fails :too_much_work
}

test "the formula is checked first, then the table, then the settings" {
  bad = Settings { ..sharp, resolution: 0.0 }
  expect predict("Bad)", made_up, bad) fails :bad_formula(_)
  expect predict("Bad", made_up, bad) fails :bad_table(_)
}

test "an ion is checked after the formula, and before the table and the settings" {
  bad = Settings { ..sharp, charge: 2, resolution: 0.0 }
  expect predict_ion("Bad)", "M", made_up, bad) fails :bad_formula(_)
  expect predict_ion("Bad", "[M-A]+", made_up, bad) fails :bad_ion(_)
  expect predict_ion("Bad", "[M]+", made_up, bad) fails :bad_table(_)
  expect predict_ion("A", "[M]+", made_up, bad) fails :bad_setting(:ion_charge)
  expect predict_ion("A", "[M]2+", made_up, bad) fails :bad_setting(:resolution)
  expect predict_ion("A", "[M]18229+", made_up, sharp) fails :bad_setting(:charge)
}

test "an element is checked even if it's only in the ion, or is all lost" {
  (formula, ion) = each(("A", "[M+Bad]+"), ("ABad", "[M-Bad]+"), ("A", "[M-[1Bad]+[1Bad]]+"))
  expect predict_ion(formula, ion, made_up, sharp) fails :bad_table(Flaw { element: 4, .. })
}

test "a message says if its problem is in the ion" {
  problem = Problem.bad_ion(Mistake { kind: :missing_atoms, start: 2, size: 2 })
  expect describe(problem) == "character 3 of the ion: there aren't enough of these atoms to lose"
}
