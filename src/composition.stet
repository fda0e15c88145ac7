// Counts the atoms of a molecule, or of a part of one.

import ./elements { Element }
import ./labels { Label }

// One kind of atom. `element` is an index in the table, and with no label, the atom has the table's
// abundances.
pub data Atom { element: Size, label: Label? = none }

// Each atom is counted twice: by its own kind, and among all the atoms of its element, since
// that's what the limit is on.
pub type Tally = atom(Atom) | element(Size)

pub type Composition = Map<Tally, Int>

pub data TooManyAtoms {}
pub data TooFewAtoms {}

pub fn add_atom(edit atoms: Composition, atom: Atom, count: Int) fails TooManyAtoms {
  proved require count >= 1 and are_positive(atoms)
  spec before = old atoms
  claim fails
    == (max(number_in(before, :atom(atom)), number_in(before, :element(atom.element))) + count
      >= 1 << 63)
  claim if succeeds { are_positive(atoms) and has_some(atoms) }
  claim if succeeds {
    every tally: Tally {
      number_in(atoms, tally)
        == number_in(before, tally) + if counts(tally, atom) { count } else { 0 }
    }
  }

  add_to(edit atoms, :element(atom.element), count)
  add_to(edit atoms, :atom(atom), count)
}

pub fn add(edit atoms: Composition, more: Composition, times: Int) fails TooManyAtoms {
  proved require times >= 1 and are_positive(atoms) and are_positive(more)
  spec before = old atoms
  claim fails == any tally, number in more { number_in(before, tally) + number * times >= 1 << 63 }
  claim if succeeds { are_positive(atoms) }
  claim if succeeds {
    every tally: Tally {
      number_in(atoms, tally) == number_in(before, tally) + number_in(more, tally) * times
    }
  }

  claim if succeeds and has_some(more) { has_some(atoms) }

  for tally, number in more {
    invariant every other: Tally {
      number_in(atoms, other)
        == number_in(before, other)
          + if _rest.has(other) { 0 } else { number_in(more, other) * times }
    }

    add_to(edit atoms, tally, number.checked_mul(times) else fail TooManyAtoms {})
  }
}

fn add_to(edit atoms: Composition, tally: Tally, added: Int) fails TooManyAtoms {
  edit total = atoms.get_or_insert(tally, 0)
  total = total.checked_add(added) else fail TooManyAtoms {}
}

// A kind of atom that's all lost stays listed, with 0, so that its element is still checked.
pub fn remove(edit atoms: Composition, loss: Composition, times: Int) fails TooFewAtoms {
  proved require times >= 1 and are_positive(loss)
  spec before = old atoms
  claim fails == any tally, number in loss { number_in(before, tally) < number * times }
  claim if succeeds {
    every tally: Tally {
      number_in(atoms, tally) == number_in(before, tally) - number_in(loss, tally) * times
        and atoms.has(tally) == before.has(tally)
    }
  }

  for tally, number in loss {
    invariant every other: Tally {
      number_in(atoms, other)
          == number_in(before, other)
            - (if _rest.has(other) { 0 } else { number_in(loss, other) * times })
        and atoms.has(other) == before.has(other)
    }

    invariant every other, n in loss { _rest.has(other) or number_in(before, other) >= n * times }

    taken = number.checked_mul(times) else fail TooFewAtoms {}
    edit left = atoms.get(tally) else fail TooFewAtoms {}
    if left < taken { fail TooFewAtoms {} }
    left -= taken
  }
}

pub fn has_atoms(atoms: Composition) -> Bool {
  claim result == has_some(atoms)

  atoms.any((tally, number) => tally is :atom(_) and number > 0)
}

// Returns the kinds of atom in the table's order, which doesn't depend on how they were written.
pub fn kinds_in(atoms: Composition) -> List<Atom> {
  claim every atom in result { atoms.has(:atom(atom)) }
  claim every atom: Atom {
    if atoms.has(:atom(atom)) { result.has(atom) }
  }

  claim result.strictly_sorted(comes_before)

  var kinds = atoms.keys().filter_map(tally => if tally is :atom(atom) { atom } else { none })

  // No kind is listed twice, so the sort has no ties.
  prove every j in 0..kinds.size {
    every i in 0..j { kinds[i] != kinds[j] }
  }

  kinds.sort_by(rank)

  // This step only keeps the proof quick.
  prove every j in 0..kinds.size {
    every i in 0..j { kinds[i] != kinds[j] }
  }

  kinds
}

fn rank(atom: Atom) -> (Int, Int, Int, List<u8>) {
  label = atom.label else return (atom.element, -1, 0, [])
  (atom.element, label.isotope, label.figure.whole, label.figure.decimals)
}

pub spec fn number_in(atoms: Composition, tally: Tally) -> Int { atoms.get(tally) else 0 }

pub spec fn counts(tally: Tally, atom: Atom) -> Bool {
  tally == :atom(atom) or tally == :element(atom.element)
}

pub spec fn are_positive(atoms: Composition) -> Bool {
  every _, number in atoms { number >= 1 }
}

pub spec fn has_some(atoms: Composition) -> Bool {
  any tally, number in atoms { tally is :atom(_) and number > 0 }
}

pub spec fn is_in_table(atom: Atom, elements: [Element]) -> Bool {
  atom.element < elements.size
    and if atom.label is some(label) {
      label.isotope < elements[atom.element].isotopes.size
    } else {
      true
    }
}

pub spec fn are_in_table(atoms: Composition, elements: [Element]) -> Bool {
  every atom: Atom {
    if atoms.has(:atom(atom)) { is_in_table(atom, elements) }
  }
}

// Whether a formula could have given these counts.
pub spec fn is_molecule_of(atoms: Composition, elements: [Element]) -> Bool {
  are_positive(atoms) and has_some(atoms) and are_in_table(atoms, elements)
}

pub spec fn comes_before(a: Atom, b: Atom) -> Bool { rank(a) < rank(b) }
