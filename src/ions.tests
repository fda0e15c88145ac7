import ./elements { Isotope }
import ../tests/helpers { quoted }

const hydrogen: [Isotope; 2] = [
  Isotope { mass: 1.0, abundance: 0.9 },
  Isotope { mass: 2.0, abundance: 0.1 },
]

const symbols: [Str; 4] = ["C", "H", "Cl", "O"]

fn all_elements() -> List<Element> {
  symbols.map(symbol => Element { symbol, isotopes: hydrogen })
}

// Returns each term with its count, and the charge, or else the mistake.
fn spelling(text: Str) -> Text {
  recipe = read_recipe(text, Composition(), all_elements()) catch found {
    return quoted(found, text)
  }

  terms = recipe.terms.map(term => "{text[term.start..term.end]}*{term.times else -1}")
  "{terms.join(" ")} z={recipe.charge}"
}

test spelling {
  "[M]+"                    => "M*1 z=1"
  "[1M-1H]1-"               => "1M*1 -1H*1 z=-1"
  "[12M+3H2O-(CH3)2]10+"    => "12M*12 +3H2O*3 -(CH3)2*1 z=10"
  "[M+2[2H:9.5%]2O-[2H]]2-" => "M*1 +2[2H:9.5%]2O*2 -[2H]*1 z=-2"
  "[M]9223372036854775807-" => "M*1 z=-9223372036854775807"
  "[M]9223372036854775808+" => "charge_too_large 3 9223372036854775808"
  "M+H"                     => "unexpected_character 0 M"
  "[H]+"                    => "unexpected_character 1 H"
  "[M2]+"                   => "unexpected_character 2 2"
  "[MH]+"                   => "unexpected_character 2 H"
  "[M +H]+"                 => "unexpected_character 2"
  "[M−H]-"                  => "unexpected_character 2 −"
  "[M+]+"                   => "unexpected_character 3 ]"
  "[M+-H]+"                 => "unexpected_character 3 -"
  "[M+2]+"                  => "unexpected_character 4 ]"
  "[M+h]+"                  => "unexpected_character 3 h"
  "[M+H]]+"                 => "unexpected_character 5 ]"
  "[M+2H]+2"                => "unexpected_character 7 2"
  "[M+2H]++"                => "unexpected_character 7 +"
  "[M]+."                   => "unexpected_character 4 ."
  "[M+[2H+H]+"              => "unexpected_character 6 +"
  "[M+[2H:9]]+"             => "unexpected_character 8 ]"
  "[M+[Cl]]+"               => "unexpected_character 3 ["
  "[M+[2H]+"                => "unexpected_end 8"
  "[0M]+"                   => "bad_count 1 0"
  "[M+02H]+"                => "bad_count 3 02"
  "[M+H0]+"                 => "bad_count 4 0"
  "[M]0+"                   => "bad_count 3 0"
  "[M+Xx]+"                 => "unknown_element 3 Xx"
  "[M+M]+"                  => "unknown_element 3 M"
  "[M-2[3H]]+"              => "unknown_isotope 4 [3H]"
  "[M+(H]+"                 => "unclosed_group 3 ("
  "[M+(H-C]+"               => "unclosed_group 3 ("
  "[M+H)]+"                 => "unopened_group 4 )"
  "[M+()]+"                 => "empty_group 3 ()"
}

test "an ion that stops short anywhere is blamed at its end" {
  whole = "[12M+Cl2-3H[2H:99.5%]4]10+"
  size = each(0..26)

  // As in a formula, a `[` with no digit after it is blamed itself.
  expected = if size == 12 { "unexpected_character 11 [" } else { "unexpected_end {size}" }
  expect spelling(whole[..size]) == expected
}

// Returns the ion's atoms, with a star for each label, or else the mistake.
fn outcome(molecule: Str, text: Str) -> Text {
  ion = parse(text, formula.parse(molecule, all_elements()), all_elements()) catch found {
    return quoted(found, text)
  }

  composition.kinds_in(ion.atoms)
    .map(
      atom => "{symbols[atom.element]}{if atom.label is none { "" } else { "*" }}{ion.atoms[:atom(atom)]}"
    )
    .join(" ")
}

test "counts multiply the molecule and whole terms" {
  expect outcome("CH4", "[M]+") == "C1 H4"
  expect outcome("CH4", "[3M+2H2O-4H]+") == "C3 H12 O2"
  expect outcome("CH4", "[2M-2(CH2)]2-") == "C0 H4"
}

test "all gains come before any loss, and losses are taken from the left" {
  expect outcome("CH4", each("[M-H2O+O]+", "[M+O-H2O]+")) == "C1 H2 O0"
  expect outcome("CCl4", "[M-2Cl-3Cl-H]+") == "missing_atoms 6 -3Cl"
  expect outcome("CCl4", "[M-H-5Cl]+") == "missing_atoms 2 -H"
  expect outcome("CCl4", "[M-CCl4-Cl]+") == "missing_atoms 7 -Cl"
  expect outcome("CCl4", "[M-CCl4]+") == "no_atoms_left 0 [M-CCl4]+"
}

test "a loss takes only what it names" {
  expect outcome("C[2H]", "[M-H]-") == "missing_atoms 2 -H"
  expect outcome("CH", "[M-[2H]]-") == "missing_atoms 2 -[2H]"
  expect outcome("C[2H:99%]", "[M-[2H]]-") == "missing_atoms 2 -[2H]"
  expect outcome("H[2H]", "[M-[2H:100.0%]]-") == "H1 H*0"
}

test "the limit on atoms holds before the losses" {
  most = Int.max_value()
  expect outcome("H", "[{most}M-H]+") == "H{most - 1}"
  expect outcome("H", "[{most}M-H+H]+") == "too_many_atoms 23 +H"
  expect outcome("H", "[{most}M+[2H]]+") == "too_many_atoms 21 +[2H]"
  expect outcome("H2", "[{most}M]+") == "too_many_atoms 1 {most}M"
  expect outcome("H", "[M+{most}0C]+") == "too_many_atoms 2 +{most}0C"
  expect outcome("H", "[M+C{most}0]+") == "too_many_atoms 3 C{most}0"
  expect outcome("H", "[M-{most}H2]+") == "missing_atoms 2 -{most}H2"
  expect outcome("H", "[M-{most}0H]+") == "missing_atoms 2 -{most}0H"
}

test "the spelling comes before the losses" {
  expect outcome("CCl4", "[M-H+Xx]+") == "unknown_element 5 Xx"
  expect outcome("CCl4", "[M-H]") == "unexpected_end 5"
}
