// Compares `predict_ion` with doing the same job by hand.

import random
import ../isotopes { Settings, predict, predict_ion }
import ../src/formula { Mistake }
import ./drawn_texts { draw_formula, draw_typo, kinds, written }
import ./real_elements { real }

test "an ion has exactly the peaks of its atoms written out, or lacks a loss" (seed: u64) {
  var rng = random.new(seed)
  molecule = draw_formula(edit rng, 8)
  copies = 1 + rng.below(3)
  var ion = "[{written(copies)}M", atoms = molecule.atoms.map(count => count * copies)
  var losses = List<(Mistake, List<Int>)>()
  for _ in 0..rng.below(5) {
    (term, times) = if rng.below(5) == 0 {
      (molecule, copies)
    } else {
      (draw_formula(edit rng, 2), 1 + rng.below(2))
    }

    text = written(times) + term.text
    if rng.below(2) == 0 {
      for kind, count in term.atoms { atoms[kind] += count * times }
      ion.add("+{text}")
    } else {
      if_missing = Mistake { kind: :missing_atoms, start: ion.size, size: 1 + text.size }
      losses.push((if_missing, term.atoms.map(count => count * times)))
      ion.add("-{text}")
    }
  }

  charge = [1, -1, 2, -12][rng.below(4)]
  ion.add("]{written(charge.abs())}{if charge > 0 { "+" } else { "-" }}")
  settings = Settings { charge: 0, resolution: (10.0).pow(5.0 * rng.float()), cutoff: 1e-4 }

  for (if_missing, lost) in losses {
    for kind, count in lost { atoms[kind] -= count }
    if atoms.any(count => count < 0) {
      expect predict_ion(molecule.text, ion, real, settings) fails :bad_ion(found)
        and found == if_missing
      return
    }
  }

  var by_hand = ""
  for kind, count in reverse atoms {
    if count > 0 { by_hand.add("{kinds[kind].0}{count}") }
  }

  if by_hand.is_empty() {
    expect predict_ion(molecule.text, ion, real, settings) fails :bad_ion(Mistake {
      kind: :no_atoms_left,
      ..,
    })

    return
  }

  expect predict_ion(molecule.text, ion, real, settings)
    == predict(by_hand, real, Settings { ..settings, charge })
}

// The grammar of an ion with no groups, as what has just been read and what may come next.
type Seen =
  | nothing
  | bracket
  | copies
  | m
  | sign
  | times
  | symbol
  | label
  | count
  | closed
  | charge
  | all
  | label_bracket
  | mass_number
  | label_symbol
  | colon
  | whole
  | point
  | decimals
  | percent

table after(seen: Seen, byte: u8) -> Seen? {
  :nothing                          | '['                    => :bracket
  :bracket                          | '1'..='9'              => :copies
  :copies                           | '0'..='9'              => :copies
  :bracket or :copies               | 'M'                    => :m
  :m or :symbol or :label or :count | '+' or '-'             => :sign
  :m or :symbol or :label or :count | ']'                    => :closed
  :sign                             | '1'..='9'              => :times
  :times                            | '0'..='9'              => :times
  :sign or :times or :symbol or :label or :count | 'A'..='Z' => :symbol
  :sign or :times or :symbol or :label or :count | '['       => :label_bracket
  :symbol                           | 'a'..='z'              => :symbol
  :symbol or :label                 | '1'..='9'              => :count
  :count                            | '0'..='9'              => :count
  :closed                           | '1'..='9'              => :charge
  :charge                           | '0'..='9'              => :charge
  :closed or :charge                | '+' or '-'             => :all
  :label_bracket or :mass_number    | '0'..='9'              => :mass_number
  :mass_number                      | 'A'..='Z'              => :label_symbol
  :label_symbol                     | 'a'..='z'              => :label_symbol
  :label_symbol                     | ':'                    => :colon
  :colon or :whole                  | '0'..='9'              => :whole
  :whole                            | '.'                    => :point
  :point or :decimals               | '0'..='9'              => :decimals
  :whole or :decimals               | '%'                    => :percent
  :label_symbol or :percent         | ']'                    => :label
  _                                 | _                      => none
}

// Returns where an ion is first misspelled, if it is.
fn first_misspelling(ion: [u8]) -> Int? {
  var seen = Seen.nothing, end = 0
  for at, byte in ion {
    if byte == ' ' and not is_misleading_gap(seen, ion, at) { continue }
    seen = after(seen, byte) else return if seen is :label_bracket { end - 1 } else { at }
    end = at + 1
  }

  match seen {
    :all => none
    :label_bracket => end - 1
    else => end
  }
}

// Whether the spaces from `at` split a number or a symbol, set a count against the next term, or
// set one apart where another isn't.
fn is_misleading_gap(seen: Seen, ion: [u8], at: Size) -> Bool {
  rest = ion[at..].trim_start()
  next = rest.first() else return false
  if seen is :symbol | :label and next.is_digit() and has_touching_count(ion) { return true }
  match seen {
    :copies | :times | :count | :charge | :mass_number | :whole | :decimals => next.is_digit()
    :m | :symbol | :label_symbol if next is 'a'..='z' => true
    :m | :symbol | :label_symbol | :label | :closed =>
      next.is_digit() and rest.first_where(byte => not byte.is_digit()) is some('A'..='Z' | '[')
    else => false
  }
}

// This looks back from each number, since the ion may be misspelled before it.
fn has_touching_count(ion: [u8]) -> Bool {
  for at in 1..ion.size {
    if not ion[at].is_digit() or ion[at - 1] == ' ' { continue }
    before = ion[..at].replace(" ", "")
    if before.strip_suffix("]") is some(inside) and is_in_label(inside) { return true }
    stem = before.trim_end_chars(ascii_set("lx"))
    if stem.last() is some('A'..='Z') and not is_in_label(stem) and not stem.ends_with("[M") {
      return true
    }
  }

  false
}

fn is_in_label(before: [u8]) -> Bool {
  mark = before.find_last_where(byte => byte is '[' | ']' | '+' | '-') else return false
  before[mark] == '[' and before.get(mark + 1) is some('0'..='9')
}

test "a mistyped ion is blamed at the first character that can't belong" (seed: u64) {
  var rng = random.new(seed)

  // An ion that's accepted goes no further than these settings.
  refused = Settings { charge: 0, resolution: 0.0, cutoff: 0.0 }
  for _ in 0..100 {
    ion = draw_typo(edit rng)
    misspelling = first_misspelling(ion)
    _ = predict_ion("C9[13C:99.5%]Cl9", ion, real, refused) catch problem {
      :bad_ion(found) = problem else {
        expect problem == :bad_setting(:resolution) and misspelling is none
        continue
      }

      match found.kind {
        :unexpected_character | :bad_count => expect misspelling == found.start and found.size > 0
        :unexpected_end => expect misspelling == found.start
          and found.start == ion.trim_end().size
          and found.size == 0
        :missing_atoms => expect misspelling is none
        :unknown_element | :unknown_isotope | :bad_percentage =>
          expect found.start + found.size <= (misspelling else ion.size)
        else => panic("{found.kind.name} can't be what's wrong")
      }

      continue
    }

    panic("the resolution is out of range")
  }
}
