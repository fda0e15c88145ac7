// Compares `predict_ion` with doing the same job by hand.

import random
import ../isotopes { Problem, Settings, predict, predict_ion }
import ../src/formula { Mistake }
import ./real_elements { real }

// Each kind of atom, in two spellings that mean the same.
const kinds: [(Str, Str); 7] = [
  ("H", "(H)"),
  ("[2H]", "[2H:100.0%]"),
  ("C", "(C1)"),
  ("[13C]", "[13C:100%]"),
  ("[13C:99%]", "[13C:99.0%]"),
  ("[13C:9.9%]", "[13C:09.90%]"),
  ("Cl", "((Cl))"),
]

// Some text, and how many atoms of each kind it has.
data Drawn { text: Text, atoms: List<Int> }

fn written(count: Int) -> Text {
  if count == 1 { "" } else { "{count}" }
}

fn draw_formula(edit rng: random.Rng, most: Int) -> Drawn {
  var drawn = Drawn { text: "", atoms: List.filled(kinds.size, 0) }
  for _ in 0..=rng.below(most) {
    (kind, count) = (rng.below(kinds.size), 1 + rng.below(most))
    drawn.text.add(if rng.below(2) == 0 { kinds[kind].0 } else { kinds[kind].1 })
    drawn.text.add(written(count))
    drawn.atoms[kind] += count
  }

  drawn
}

test "an ion has exactly the peaks of its atoms written out, or lacks a loss" (seed: u64) {
  var rng = random.new(seed)
  molecule = draw_formula(edit rng, 8)
  copies = 1 + rng.below(3)
  var ion = "[{written(copies)}M", atoms = molecule.atoms.map(count => count * copies)
  var losses = List<(Mistake, List<Int>)>()
  for _ in 0..rng.below(5) {
    (term, times) = if rng.below(5) == 0 {
      (molecule, copies)
    } else {
      (draw_formula(edit rng, 2), 1 + rng.below(2))
    }

    text = written(times) + term.text
    if rng.below(2) == 0 {
      for kind, count in term.atoms { atoms[kind] += count * times }
      ion.add("+{text}")
    } else {
      if_missing = Mistake { kind: :missing_atoms, start: ion.size, size: 1 + text.size }
      losses.push((if_missing, term.atoms.map(count => count * times)))
      ion.add("-{text}")
    }
  }

  charge = [1, -1, 2, -12][rng.below(4)]
  ion.add("]{written(charge.abs())}{if charge > 0 { "+" } else { "-" }}")
  settings = Settings { charge: 0, resolution: (10.0).pow(5.0 * rng.float()), cutoff: 1e-4 }

  for (if_missing, lost) in losses {
    for kind, count in lost { atoms[kind] -= count }
    if atoms.any(count => count < 0) {
      expect predict_ion(molecule.text, ion, real, settings) fails :bad_ion(found)
        and found == if_missing
      return
    }
  }

  var by_hand = ""
  for kind, count in reverse atoms {
    if count > 0 { by_hand.add("{kinds[kind].0}{count}") }
  }

  if by_hand.is_empty() {
    expect predict_ion(molecule.text, ion, real, settings) fails :bad_ion(Mistake {
      kind: :no_atoms_left,
      ..,
    })

    return
  }

  expect predict_ion(molecule.text, ion, real, settings)
    == predict(by_hand, real, Settings { ..settings, charge })
}

// The grammar of an ion with no groups, as what has just been read and what may come next.
type Seen =
  | nothing
  | bracket
  | copies
  | m
  | sign
  | times
  | symbol
  | label
  | count
  | closed
  | charge
  | all
  | label_bracket
  | mass_number
  | label_symbol
  | colon
  | whole
  | point
  | decimals
  | percent

table after(seen: Seen, byte: u8) -> Seen? {
  :nothing                          | '['                    => :bracket
  :bracket                          | '1'..='9'              => :copies
  :copies                           | '0'..='9'              => :copies
  :bracket or :copies               | 'M'                    => :m
  :m or :symbol or :label or :count | '+' or '-'             => :sign
  :m or :symbol or :label or :count | ']'                    => :closed
  :sign                             | '1'..='9'              => :times
  :times                            | '0'..='9'              => :times
  :sign or :times or :symbol or :label or :count | 'A'..='Z' => :symbol
  :sign or :times or :symbol or :label or :count | '['       => :label_bracket
  :symbol                           | 'a'..='z'              => :symbol
  :symbol or :label                 | '1'..='9'              => :count
  :count                            | '0'..='9'              => :count
  :closed                           | '1'..='9'              => :charge
  :charge                           | '0'..='9'              => :charge
  :closed or :charge                | '+' or '-'             => :all
  :label_bracket or :mass_number    | '0'..='9'              => :mass_number
  :mass_number                      | 'A'..='Z'              => :label_symbol
  :label_symbol                     | 'a'..='z'              => :label_symbol
  :label_symbol                     | ':'                    => :colon
  :colon or :whole                  | '0'..='9'              => :whole
  :whole                            | '.'                    => :point
  :point or :decimals               | '0'..='9'              => :decimals
  :whole or :decimals               | '%'                    => :percent
  :label_symbol or :percent         | ']'                    => :label
  _                                 | _                      => none
}

// Returns where an ion is first misspelled, if it is.
fn first_misspelling(ion: [u8]) -> Int? {
  var seen = Seen.nothing, end = 0
  for at, byte in ion {
    if byte == ' ' and not is_misleading_gap(seen, ion, at) { continue }
    seen = after(seen, byte) else return if seen is :label_bracket { end - 1 } else { at }
    end = at + 1
  }

  match seen {
    :all => none
    :label_bracket => end - 1
    else => end
  }
}

// Whether the spaces from `at` split a number or a symbol, set a count against the next term, or
// set one apart where another isn't.
fn is_misleading_gap(seen: Seen, ion: [u8], at: Size) -> Bool {
  rest = ion[at..].trim_start()
  next = rest.first() else return false
  if seen is :symbol | :label and next.is_digit() and has_touching_count(ion) { return true }
  match seen {
    :copies | :times | :count | :charge | :mass_number | :whole | :decimals => next.is_digit()
    :m | :symbol | :label_symbol if next is 'a'..='z' => true
    :m | :symbol | :label_symbol | :label | :closed =>
      next.is_digit() and rest.first_where(byte => not byte.is_digit()) is some('A'..='Z' | '[')
    else => false
  }
}

// This looks back from each number, since the ion may be misspelled before it.
fn has_touching_count(ion: [u8]) -> Bool {
  for at in 1..ion.size {
    if not ion[at].is_digit() or ion[at - 1] == ' ' { continue }
    before = ion[..at].replace(" ", "")
    if before.strip_suffix("]") is some(inside) and is_in_label(inside) { return true }
    stem = before.trim_end_chars(ascii_set("lx"))
    if stem.last() is some('A'..='Z') and not is_in_label(stem) and not stem.ends_with("[M") {
      return true
    }
  }

  false
}

fn is_in_label(before: [u8]) -> Bool {
  mark = before.find_last_where(byte => byte is '[' | ']' | '+' | '-') else return false
  before[mark] == '[' and before.get(mark + 1) is some('0'..='9')
}

// Adds, removes or replaces a byte or two of a correct ion.
fn draw_typo(edit rng: random.Rng) -> List<u8> {
  correct = [
    "[M]+",
    "[M+H]+",
    "[12M-10Cl2+HCl]20-",
    "[M+2[2H]10-[13C:99.5%]H+[37Cl:9%]]2+",
    " [2 M + 10H 2 Cl - [ 13C : 99.5 % ]]  2+ ",
  ]
  keys = "[]+-0129MHCl:.% x"
  var ion = copy correct[rng.below(correct.size)].bytes
  for _ in 0..=rng.below(2) {
    at = rng.below(ion.size + 1)
    if at < ion.size and rng.below(2) == 0 { _ = ion.remove(at) }
    if rng.below(3) > 0 { ion.insert(at, keys[rng.below(keys.size)]) }
  }

  ion
}

test "a mistyped ion is blamed at the first character that can't belong" (seed: u64) {
  var rng = random.new(seed)

  // An ion that's accepted goes no further than these settings.
  refused = Settings { charge: 0, resolution: 0.0, cutoff: 0.0 }
  for _ in 0..100 {
    ion = draw_typo(edit rng)
    misspelling = first_misspelling(ion)
    _ = predict_ion("C9[13C:99.5%]Cl9", ion, real, refused) catch problem {
      :bad_ion(found) = problem else {
        expect problem == :bad_setting(:resolution) and misspelling is none
        continue
      }

      match found.kind {
        :unexpected_character | :bad_count => expect misspelling == found.start and found.size > 0
        :unexpected_end => expect misspelling == found.start
          and found.start == ion.trim_end().size
          and found.size == 0
        :missing_atoms => expect misspelling is none
        :unknown_element | :unknown_isotope | :bad_percentage =>
          expect found.start + found.size <= (misspelling else ion.size)
        else => panic("{found.kind.name} can't be what's wrong")
      }

      continue
    }

    panic("the resolution is out of range")
  }
}

// Puts blanks around the text, and spaces anywhere but before a digit or a small letter. Returns
// that, and where each byte went.
fn draw_pasted(edit rng: random.Rng, text: [u8]) -> (List<u8>, List<Int>) {
  margins = ["", " ", "\n", "\t \r\n "]
  var pasted = copy margins[rng.below(margins.size)].bytes, places = List<Int>()
  for byte in text {
    if byte is not '0'..='9' | 'a'..='z' { pasted.extend(" ".repeat(rng.below(3))) }
    places.push(pasted.size)
    pasted.push(byte)
  }

  pasted.extend(margins[rng.below(margins.size)])
  (pasted, places)
}

fn moved(found: Mistake, places: [Int]) -> Mistake {
  end = if places.is_empty() { 0 } else { places[found.start + found.size - 1] + 1 }
  start = if found.size == 0 { end } else { places[found.start] }
  Mistake { kind: found.kind, start, size: end - start }
}

test "pasted text has the same peaks, or the same mistake in the same characters" (seed: u64) {
  var rng = random.new(seed)
  settings = Settings { charge: 0, resolution: 100.0, cutoff: 0.01 }
  for _ in 0..20 {
    var formula = draw_formula(edit rng, 4).text.into_bytes()
    if rng.below(3) == 0 { _ = formula.remove(rng.below(formula.size)) }
    ion = draw_typo(edit rng).replace(" ", "")
    (pasted_formula, formula_places) = draw_pasted(edit rng, formula)
    (pasted_ion, ion_places) = draw_pasted(edit rng, ion)

    cluster = predict_ion(formula, ion, real, settings) catch problem {
      expected = match problem {
        :bad_formula(found) => Problem.bad_formula(moved(found, formula_places))
        :bad_ion(found) => Problem.bad_ion(moved(found, ion_places))
        else => problem
      }

      expect predict_ion(pasted_formula, pasted_ion, real, settings) fails actual
        and actual == expected
      continue
    }

    expect predict_ion(pasted_formula, pasted_ion, real, settings) == cluster
    expect predict(pasted_formula, real, settings) == predict(formula, real, settings)
  }
}

// Text that's drawn a piece at a time, so it's known which of its numbers are counts, and how each
// is written. `first_gap` is where a count is first set apart from its symbol, label or group.
data Spaced { text: Text = "", has_touching_count: Bool = false, first_gap: Int? = none }

fn Spaced.add(edit self, edit rng: random.Rng, pieces: [Str]) {
  for piece in pieces { @text.add(" ".repeat(rng.below(3)) + piece) }
}

fn Spaced.add_formula(edit self, edit rng: random.Rng, depth: Int = 0) {
  for _ in 0..=rng.below(2) {
    match rng.below(if depth < 2 { 5 } else { 4 }) {
      0 => @add(edit rng, ["H"])
      1 => @add(edit rng, ["Cl"])
      2 => @add(edit rng, ["[", "37", "Cl", "]"])
      3 => @add(edit rng, ["[", "13", "C", ":", "99", ".", "5", "%", "]"])
      else => {
        @add(edit rng, ["("])
        @add_formula(edit rng, depth + 1)
        @add(edit rng, [")"])
      }
    }

    match rng.below(4) {
      0 => {
        @has_touching_count = true
        @text.add("{1 + rng.below(12)}")
      }
      1 => {
        @first_gap = @first_gap else @text.size
        @text.add(" ".repeat(1 + rng.below(2)) + "{1 + rng.below(12)} ")
      }
      else => {}
    }
  }
}

fn Spaced.mistake(self) -> Mistake? {
  if not @has_touching_count { return none }
  Mistake { kind: :unexpected_character, start: try @first_gap, size: 1 }
}

test "spaces are refused just where a text writes its counts both ways" (seed: u64) {
  var rng = random.new(seed)
  settings = Settings { charge: 0, resolution: 100.0, cutoff: 0.01 }
  for _ in 0..10 {
    var molecule = Spaced {}, ion = Spaced {}
    molecule.add_formula(edit rng)
    ion.add(edit rng, ["[", written(1 + rng.below(2)), "M"])
    for _ in 0..rng.below(3) {
      ion.add(edit rng, ["+", written(1 + rng.below(2))])
      ion.add_formula(edit rng)
    }

    ion.add(edit rng, ["]", written(1 + rng.below(2)), "-"])

    if molecule.mistake() is some(expected) {
      expect predict(molecule.text, real, settings) fails :bad_formula(found) and found == expected
      expect predict_ion(molecule.text, ion.text, real, settings) fails :bad_formula(found)
        and found == expected
    } else if ion.mistake() is some(expected) {
      expect predict_ion(molecule.text, ion.text, real, settings) fails :bad_ion(found)
        and found == expected
    } else {
      expect predict_ion(molecule.text, ion.text, real, settings)
        == predict_ion(molecule.text.replace(" ", ""), ion.text.replace(" ", ""), real, settings)
    }
  }
}
