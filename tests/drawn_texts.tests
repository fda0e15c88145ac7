// Draws formulas whose atoms are known, and ions with typos.

import random

// Each kind of atom, in two spellings that mean the same.
pub const kinds: [(Str, Str); 7] = [
  ("H", "(H)"),
  ("[2H]", "[2H:100.0%]"),
  ("C", "(C1)"),
  ("[13C]", "[13C:100%]"),
  ("[13C:99%]", "[13C:99.0%]"),
  ("[13C:9.9%]", "[13C:09.90%]"),
  ("Cl", "((Cl))"),
]

// Some text, and how many atoms of each kind it has.
pub data Drawn { text: Text, atoms: List<Int> }

pub fn written(count: Int) -> Text {
  if count == 1 { "" } else { "{count}" }
}

pub fn draw_formula(edit rng: random.Rng, most: Int) -> Drawn {
  var drawn = Drawn { text: "", atoms: List.filled(kinds.size, 0) }
  for _ in 0..=rng.below(most) {
    (kind, count) = (rng.below(kinds.size), 1 + rng.below(most))
    drawn.text.add(if rng.below(2) == 0 { kinds[kind].0 } else { kinds[kind].1 })
    drawn.text.add(written(count))
    drawn.atoms[kind] += count
  }

  drawn
}

// Adds, removes or replaces a byte or two of a correct ion.
pub fn draw_typo(edit rng: random.Rng) -> List<u8> {
  correct = [
    "[M]+",
    "[M+H]+",
    "[12M-10Cl2+HCl]20-",
    "[M+2[2H]10-[13C:99.5%]H+[37Cl:9%]]2+",
    " [2 M + 10H 2 Cl - [ 13C : 99.5 % ]]  2+ ",
  ]
  keys = "[]+-0129MHCl:.% x"
  var ion = copy correct[rng.below(correct.size)].bytes
  for _ in 0..=rng.below(2) {
    at = rng.below(ion.size + 1)
    if at < ion.size and rng.below(2) == 0 { _ = ion.remove(at) }
    if rng.below(3) > 0 { ion.insert(at, keys[rng.below(keys.size)]) }
  }

  ion
}
