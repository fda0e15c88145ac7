// Compares pasted text with the same text without its spaces, and with text whose counts are known.
// Where a mistyped ion with spaces is blamed is checked against the grammar in ion_model.tests.

import random
import ../isotopes { Problem, Settings, predict, predict_ion }
import ../src/formula { Mistake }
import ./drawn_texts { draw_formula, draw_typo, written }
import ./real_elements { real }

// Puts blanks around the text, and spaces anywhere but before a digit or a small letter. Returns
// that, and where each byte went.
fn draw_pasted(edit rng: random.Rng, text: [u8]) -> (List<u8>, List<Int>) {
  margins = ["", " ", "\n", "\t \r\n "]
  var pasted = copy margins[rng.below(margins.size)].bytes, places = List<Int>()
  for byte in text {
    if byte is not '0'..='9' | 'a'..='z' { pasted.extend(" ".repeat(rng.below(3))) }
    places.push(pasted.size)
    pasted.push(byte)
  }

  pasted.extend(margins[rng.below(margins.size)])
  (pasted, places)
}

fn moved(found: Mistake, places: [Int]) -> Mistake {
  end = if places.is_empty() { 0 } else { places[found.start + found.size - 1] + 1 }
  start = if found.size == 0 { end } else { places[found.start] }
  Mistake { kind: found.kind, start, size: end - start }
}

test "pasted text has the same peaks, or the same mistake in the same characters" (seed: u64) {
  var rng = random.new(seed)
  settings = Settings { charge: 0, resolution: 100.0, cutoff: 0.01 }
  for _ in 0..20 {
    var formula = draw_formula(edit rng, 4).text.into_bytes()
    if rng.below(3) == 0 { _ = formula.remove(rng.below(formula.size)) }
    ion = draw_typo(edit rng).replace(" ", "")
    (pasted_formula, formula_places) = draw_pasted(edit rng, formula)
    (pasted_ion, ion_places) = draw_pasted(edit rng, ion)

    cluster = predict_ion(formula, ion, real, settings) catch problem {
      expected = match problem {
        :bad_formula(found) => Problem.bad_formula(moved(found, formula_places))
        :bad_ion(found) => Problem.bad_ion(moved(found, ion_places))
        else => problem
      }

      expect predict_ion(pasted_formula, pasted_ion, real, settings) fails actual
        and actual == expected
      continue
    }

    expect predict_ion(pasted_formula, pasted_ion, real, settings) == cluster
    expect predict(pasted_formula, real, settings) == predict(formula, real, settings)
  }
}

// Text that's drawn a piece at a time, so it's known which of its numbers are counts, and how each
// is written. `first_gap` is where a count is first set apart from its symbol, label or group.
data Spaced { text: Text = "", has_touching_count: Bool = false, first_gap: Int? = none }

fn Spaced.add(edit self, edit rng: random.Rng, pieces: [Str]) {
  for piece in pieces { @text.add(" ".repeat(rng.below(3)) + piece) }
}

fn Spaced.add_formula(edit self, edit rng: random.Rng, depth: Int = 0) {
  for _ in 0..=rng.below(2) {
    match rng.below(if depth < 2 { 5 } else { 4 }) {
      0 => @add(edit rng, ["H"])
      1 => @add(edit rng, ["Cl"])
      2 => @add(edit rng, ["[", "37", "Cl", "]"])
      3 => @add(edit rng, ["[", "13", "C", ":", "99", ".", "5", "%", "]"])
      else => {
        @add(edit rng, ["("])
        @add_formula(edit rng, depth + 1)
        @add(edit rng, [")"])
      }
    }

    match rng.below(4) {
      0 => {
        @has_touching_count = true
        @text.add("{1 + rng.below(12)}")
      }
      1 => {
        @first_gap = @first_gap else @text.size
        @text.add(" ".repeat(1 + rng.below(2)) + "{1 + rng.below(12)} ")
      }
      else => {}
    }
  }
}

fn Spaced.mistake(self) -> Mistake? {
  if not @has_touching_count { return none }
  Mistake { kind: :unexpected_character, start: try @first_gap, size: 1 }
}

test "spaces are refused just where a text writes its counts both ways" (seed: u64) {
  var rng = random.new(seed)
  settings = Settings { charge: 0, resolution: 100.0, cutoff: 0.01 }
  for _ in 0..10 {
    var molecule = Spaced {}, ion = Spaced {}
    molecule.add_formula(edit rng)
    ion.add(edit rng, ["[", written(1 + rng.below(2)), "M"])
    for _ in 0..rng.below(3) {
      ion.add(edit rng, ["+", written(1 + rng.below(2))])
      ion.add_formula(edit rng)
    }

    ion.add(edit rng, ["]", written(1 + rng.below(2)), "-"])

    if molecule.mistake() is some(expected) {
      expect predict(molecule.text, real, settings) fails :bad_formula(found) and found == expected
      expect predict_ion(molecule.text, ion.text, real, settings) fails :bad_formula(found)
        and found == expected
    } else if ion.mistake() is some(expected) {
      expect predict_ion(molecule.text, ion.text, real, settings) fails :bad_ion(found)
        and found == expected
    } else {
      expect predict_ion(molecule.text, ion.text, real, settings)
        == predict_ion(molecule.text.replace(" ", ""), ion.text.replace(" ", ""), real, settings)
    }
  }
}
