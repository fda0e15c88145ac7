// The owner's examples of ions and labels.

import ../isotopes { Settings, describe }
import ./example_calls { blamed, cluster, usual }
import ./helpers { expect_peaks, is_at, tallest }

test "caffeine takes adducts" {
  caffeine = "C8H10N4O2"
  protonated = cluster(caffeine, "[M+H]+")
  expect_peaks(protonated, [(195.08765, 0.89872), (196.09015, 0.09272), (197.09225, 0.00803)])
  expect protonated == cluster("C8H11N4O2", settings: Settings { ..usual, charge: 1 })
  for (ion, mz) in [
    ("[M]+", 194.07983),
    ("[M-H]-", 193.0731),
    ("[M+K]+", 233.04353),
    ("[2M+Na]+", 411.14997),
  ] {
    expect cluster(caffeine, ion).peaks[0].mz.is_near(mz, 1e-4)
  }

  expect cluster(caffeine, "[M+H]+", Settings { ..usual, charge: 1 }) == protonated
  expect cluster(caffeine, "[M+H]+", Settings { ..usual, charge: each(2, -1) }) fails :bad_setting(
    :ion_charge
  )
}

test "gains and losses may come in any order" {
  expect_peaks(cluster("X2Y2", "[2M+3Y-X]2+"), [
    (18.49945, 0.125),
    (18.99945, 0.375),
    (19.49945, 0.375),
    (19.99945, 0.125),
  ])
  expect_peaks(cluster("X2Y2", "[M-3X+X2]-"), [(12.00055, 0.5), (13.00055, 0.5)])

  glucose = cluster("C6H12O6", "[M+H-H2O]+")
  expect glucose == cluster("C6H12O6", "[M-H2O+H]+")
  expect glucose.peaks.size == 3 and is_at(glucose.peaks[0], 163.0601, 0.92499)
}

test "a labeled atom can be lost" {
  found = cluster("C[2H]Cl3", "[M-[2H]]-")
  expect found == cluster("CCl3", settings: Settings { ..usual, charge: -1 })
  expect is_at(found.peaks[0], 116.90711, 0.43018)
}

test "labels need no ion" {
  expect_peaks(cluster("[21Z:70%]"), [(20.0, 0.2), (21.0, 0.7), (22.0, 0.1)])
  expect_peaks(cluster("([21Z:70%]Y)2"), [
    (42.0, 0.04),
    (43.0, 0.28),
    (44.0, 0.53),
    (45.0, 0.14),
    (46.0, 0.01),
  ])
  expect_peaks(cluster("[24Z]Z"), [(44.0, 0.6), (45.0, 0.1), (46.0, 0.3)])
}

test "labeled glucose" {
  pure = cluster("[13C]6H12O6", "[M-H]-")
  expect pure.peaks.size == 3 and is_at(pure.peaks[0], 185.07624, 0.98426)
  expect_peaks(cluster("[13C:99%]6H12O6", "[M-H]-"), [
    (183.06953, 0.00142),
    (184.07289, 0.05617),
    (185.07624, 0.92688),
    (186.08049, 0.00398),
    (187.08049, 0.01143),
  ])

  expect is_at(tallest(cluster("[13C:99%]6H12O6", "[M-[13C:99.0%]O2-H]-")), 140.08306, 0.94073)
}

test "labeled ubiquitin" {
  settings = Settings { charge: 0, resolution: 30_000.0, cutoff: 0.01 }
  enriched = cluster("C378H629[15N:98%]105O118S", "[M+10H]10+", settings)
  expect enriched.peaks.size == 17 and is_at(tallest(enriched), 867.63973, 0.14942)
  expect enriched.peaks[0].mz.is_near(866.94008, 1e-4)
  expect enriched.peaks[16].mz.is_near(868.54164, 1e-4)

  pure = cluster("C378H629[15N]105O118S", "[M+10H]10+", settings)
  expect pure.peaks.size == 13 and is_at(tallest(pure), 867.83911, 0.17635)
}

test blamed {
  "CCl4", "[M-H]-"                => "ion missing_atoms 2 2"
  "CCl4", "[M-2Cl-3Cl]+"          => "ion missing_atoms 6 4"
  "CCl4", "[M-CCl4]+"             => "ion no_atoms_left 0 9"
  "C[2H]Cl3", "[M-H]-"            => "ion missing_atoms 2 2"
  "[13C:99%]6H12O6", "[M-[13C]]-" => "ion missing_atoms 2 6"
  "CH4", "M+H"                    => "ion unexpected_character 0 1"
  "CH4", "[M+H]"                  => "ion unexpected_end 5 0"
  "CH4", "[M+2H]+2"               => "ion unexpected_character 7 1"
  "CH4", "[M+]+"                  => "ion unexpected_character 3 1"
  "CH4", "[M+0H]+"                => "ion bad_count 3 1"
  "CH4", "[M+Xx]+"                => "ion unknown_element 3 2"
  "Qq", "M+H"                     => "formula unknown_element 0 2"
  "H4[14C]", none                 => "formula unknown_isotope 2 5"
  "[13C:101%]", none              => "formula bad_percentage 0 10"
  "[1Y:99%]", none                => "formula no_other_isotope 0 8"
  "[13C:0.99]", none              => "formula unexpected_character 9 1"
  "K4[Fe(CN)6]", none             => "formula unexpected_character 2 1"
}

test "a label isn't its bare symbol, even if the element has just that isotope" {
  expect_peaks(cluster("NaCl", "[M-Na]-"), [(34.9694, 0.7576), (36.96645, 0.2424)])
  expect blamed("NaCl", "[M-[23Na]]-") == "ion missing_atoms 2 7"
}

test "a label isn't its bare symbol, even if it has the table's own abundances" {
  expect_peaks(cluster("A[10A:50%]"), [(20.0, 0.25), (21.0, 0.5), (22.0, 0.25)])
  expect_peaks(cluster("A[10A:50%]", "[M-A]+"), [(9.99945, 0.5), (10.99945, 0.5)])
  expect blamed("A[10A:50%]", "[M-A2]+") == "ion missing_atoms 2 3"
}

test "the work limit holds for an ion as for its formula" {
  enough = Settings { charge: 0, resolution: 1e6, cutoff: 0.0, work_limit: 13 }
  peaks = [(29.99945, 0.125), (30.99945, 0.375), (31.99945, 0.375), (32.99945, 0.125)]
  expect_peaks(cluster("A", "[3M]+", enough), peaks)
  expect_peaks(cluster("A3", none, Settings { ..enough, charge: 1 }), peaks)

  too_little = Settings { ..enough, work_limit: 12 }
  expect cluster("A", "[3M]+", too_little) fails :too_much_work
  expect cluster("A3", none, Settings { ..too_little, charge: 1 }) fails :too_much_work
  expect describe(:too_much_work)
    == "this needs more than the work limit: raise that, or lower the resolution"
}
