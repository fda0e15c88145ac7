// Draws small molecules of real elements, whose isotopes give a fine structure.

import random
import ../src/elements { Element }
import ./real_elements { bromine, carbon, chlorine, hydrogen, nitrogen, oxygen, sulfur, tin }

// Some atoms of one element.
pub data Atoms { element: Element, count: Int }

const most_atoms: [Atoms; 8] = [
  Atoms { element: hydrogen, count: 20 },
  Atoms { element: carbon, count: 60 },
  Atoms { element: nitrogen, count: 12 },
  Atoms { element: oxygen, count: 8 },
  Atoms { element: sulfur, count: 5 },
  Atoms { element: chlorine, count: 8 },
  Atoms { element: bromine, count: 5 },
  Atoms { element: tin, count: 2 },
]

// Returns a molecule with at most `max_lines` ways to choose its isotopes.
pub fn draw_molecule(edit rng: random.Rng, max_lines: F64) -> List<Atoms> {
  loop {
    var molecule = List<Atoms>(), lines = 1.0
    for most in most_atoms {
      if rng.below(2) == 0 { continue }
      count = 1 + rng.below(most.count)
      molecule.push(Atoms { element: most.element, count })
      for k in 1..most.element.isotopes.size { lines *= F64(count + k) / F64(k) }
    }

    if 1.0 < lines <= max_lines { return molecule }
  }
}

pub fn formula_of(molecule: [Atoms]) -> Text {
  molecule.map(atoms => "{atoms.element.symbol.utf8_lossy()}{atoms.count}").join("")
}

// Returns a resolution that partly merges the fine structure, or now and then the whole daltons.
pub fn draw_resolution(edit rng: random.Rng, molecule: [Atoms]) -> F64 {
  lightest = molecule.sum(atoms => F64(atoms.count) * atoms.element.isotopes[0].mass)
  decades = if rng.below(4) == 0 { rng.float() - 0.4 } else { 2.0 * rng.float() - 3.5 }
  max(lightest / (10.0).pow(decades), 1.0)
}
