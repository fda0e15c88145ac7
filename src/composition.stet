// Counts the atoms of a molecule, or of a part of one.

import ./labels { Label }

// One kind of atom. `element` is an index in the table, and with no label, the atom has the table's
// abundances.
pub data Atom { element: Size, label: Label? = none }

// Each atom is counted twice: by its own kind, and among all the atoms of its element, since
// that's what the limit is on.
pub type Tally = atom(Atom) | element(Size)

pub type Composition = Map<Tally, Int>

pub data TooManyAtoms {}
pub data TooFewAtoms {}

pub fn add_atom(edit atoms: Composition, atom: Atom, count: Int) fails TooManyAtoms {
  add_to(edit atoms, :element(atom.element), count)
  add_to(edit atoms, :atom(atom), count)
}

pub fn add(edit atoms: Composition, more: Composition, times: Int) fails TooManyAtoms {
  for tally, number in more {
    add_to(edit atoms, tally, number.checked_mul(times) else fail TooManyAtoms {})
  }
}

fn add_to(edit atoms: Composition, tally: Tally, added: Int) fails TooManyAtoms {
  edit total = atoms.get_or_insert(tally, 0)
  total = total.checked_add(added) else fail TooManyAtoms {}
}

// A kind of atom that's all lost stays listed, with 0, so that its element is still checked.
pub fn remove(edit atoms: Composition, loss: Composition, times: Int) fails TooFewAtoms {
  for tally, number in loss {
    taken = number.checked_mul(times) else fail TooFewAtoms {}
    edit left = atoms.get(tally) else fail TooFewAtoms {}
    if left < taken { fail TooFewAtoms {} }
    left -= taken
  }
}

pub fn has_atoms(atoms: Composition) -> Bool {
  atoms.any((tally, number) => tally is :atom(_) and number > 0)
}

// Returns the kinds of atom in the table's order, which doesn't depend on how they were written.
pub fn kinds_in(atoms: Composition) -> List<Atom> {
  atoms.keys().filter_map(tally => if tally is :atom(atom) { atom } else { none }).sorted_by(rank)
}

fn rank(atom: Atom) -> (Int, Int, Int, List<u8>) {
  label = atom.label else return (atom.element, -1, 0, [])
  (atom.element, label.isotope, label.figure.whole, label.figure.decimals)
}

pub spec fn number_in(atoms: Composition, tally: Tally) -> Int { atoms.get(tally) else 0 }
