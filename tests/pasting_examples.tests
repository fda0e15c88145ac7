// The owner's examples of pasted text.

import ./example_calls { blamed, cluster }
import ./helpers { expect_peaks, is_at, tallest }

test "pasted text has the peaks of the same text without its spaces" {
  caffeine = cluster("C8 H10 N4 O2", "[M + H]+")
  expect_peaks(caffeine, [(195.08765, 0.89872), (196.09015, 0.09272), (197.09225, 0.00803)])
  expect caffeine == cluster("C8H10N4O2", "[M+H]+")

  glucose = cluster("\t C6H12O6 \r\n", "[M + H - H2O]+\n")
  expect glucose.peaks.size == 3 and is_at(glucose.peaks[0], 163.0601, 0.92499)

  expect_peaks(cluster("( X   Y )2"), [(22.0, 0.25), (23.0, 0.5), (24.0, 0.25)])
  ether = cluster("((C H3)3 C)2 O")
  expect ether == cluster("C8H18O") and is_at(ether.peaks[0], 130.13577, 0.91342)

  expect_peaks(cluster("X2 Y2", "[2M + 3Y - X]2+"), [
    (18.49945, 0.125),
    (18.99945, 0.375),
    (19.49945, 0.375),
    (19.99945, 0.125),
  ])

  labeled = cluster("[13C:99%]6 H12 O6", "[M - H]-")
  expect labeled.peaks.size == 5 and is_at(tallest(labeled), 185.07624, 0.92688)
}

test "a text with only blanks is empty" {
  expect blamed(each("", "  \n"), none) == "formula empty_formula 0 0"
  expect blamed("CH4", each("", "  ")) == "ion unexpected_end 0 0"
}

test "what isn't an ordinary space is still refused" {
  expect blamed(each("C8\tH10", "C8,H10", "C8\r\nH10", "C8.H10"), none)
    == "formula unexpected_character 2 1"
  expect blamed("C8\u{a0}H10", none) == "formula unexpected_character 2 2"
  expect blamed("C8\u{2009}", none) == "formula unexpected_character 2 3"
  expect blamed(" 2 H2O", none) == "formula unexpected_character 1 1"
  expect blamed("Me OH", none) == "formula unknown_element 0 2"
  expect blamed("CH4", "[M +\tH]+") == "ion unexpected_character 4 1"
}

test "an error points into the text as it was pasted" {
  expect blamed("\t C8 H10 Xx4 O2\n", none) == "formula unknown_element 9 2"
  expect blamed("H4 [ 14C ] 2", "[M]+") == "formula unknown_isotope 3 7"
  expect blamed("C Cl4", " [M - 2Cl - 3Cl ]+") == "ion missing_atoms 10 5"
  expect blamed("C Cl4", " [M - C Cl4]+\n") == "ion no_atoms_left 1 12"
  expect blamed("C H4", "[M + H] \n") == "ion unexpected_end 7 0"
}

test "a space is refused where ignoring it would be a guess" {
  expect blamed(each("K2SO4 5H2O", "CH3Cl 2H2O", "C2H6S n"), none)
    == "formula unexpected_character 5 1"
  expect blamed("CH4", "[M + 1 2H]+") == "ion unexpected_character 6 1"
  expect blamed("CH4", "[M + Na 2H]+") == "ion unexpected_character 7 1"

  // The first mistake from the left is still the one that's reported.
  expect blamed("Xx C1 2", none) == "formula unknown_element 0 2"
  expect blamed("C1 2 Xx", none) == "formula unexpected_character 2 1"
}

test "a text that writes its counts both ways is refused" {
  expect blamed("NaCl 2 H2O", none) == "formula unexpected_character 4 1"
  expect blamed("C17H19NO3 HCl 3 H2O", none) == "formula unexpected_character 13 1"
  expect blamed("C10H15NO 2 HCl", none) == "formula unexpected_character 8 1"
  expect blamed("C8 H 10", none) == "formula unexpected_character 4 1"
  expect blamed("(CH3) 2 CO", none) == "formula unexpected_character 5 1"
  expect blamed("Qq NaCl 2 H2O", none) == "formula unknown_element 0 2"
  expect blamed("CH4", "[M + NaCl 2 H2O]+") == "ion unexpected_character 9 1"
}

test "the space that's blamed is the first that can't be ignored" {
  expect blamed("C 8 H 10 N 4 O2", none) == "formula unexpected_character 1 1"
  expect blamed("C 8 H 10 N 4O", none) == "formula unexpected_character 10 1"
  expect blamed("C 8 H 1 0", none) == "formula unexpected_character 7 1"
  expect blamed("\t NaCl  2 H2O\n", none) == "formula unexpected_character 6 1"
}

test "a text that writes its counts one way is accepted" {
  expect is_at(cluster("C 8 H 10 N 4 O 2", "[M+H]+").peaks[0], 195.08765, 0.89872)
  expect is_at(cluster("[13C] 6 H 12 O 6").peaks[0], 186.08352, 0.98415)
  expect is_at(cluster("Na Cl (H2O)2").peaks[0], 93.97975, 0.75358)
  expect is_at(cluster("NaCl 2 HCl").peaks[0], 128.90415, 0.43478)
}

test "the formula and the ion may each write their counts their own way" {
  (formula, ion) =
    each(("C8H10N4O2", "[M + H 2 O + 2 H]2+"), ("C 8 H 10 N 4 O 2", "[M + H2O + 2 H] 2+"))
  expect is_at(cluster(formula, ion).peaks[0], 107.05275, 0.89623)
}

test "an element named M has counts like any other, in an ion's term" {
  expect_peaks(cluster("A", "[M + M 2]+"), [(19.99945, 0.5), (20.99945, 0.5)])
  expect blamed("A", "[M + M 2 + A2]+") == "ion unexpected_character 6 1"
}
