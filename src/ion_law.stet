// The proof that an ion has just the peaks that one would get by recounting its atoms by hand.

part of isotopes

// `by_hand` is any formula that has as many atoms of each kind as the ion does.
pub proof fn ion_is_its_formula(
  formula: [u8],
  ion: [u8],
  by_hand: [u8],
  elements: [Element],
  settings: Settings,
) {
  claim if parser.parse(tidy(formula), elements) returns molecule
      and ions.parse(tidy(ion), molecule, elements) returns parsed_ion
      and parser.parse(tidy(by_hand), elements) returns atoms
      and have_same_atoms(parsed_ion.atoms, atoms)
      and predict_ion(formula, ion, elements, settings) returns cluster
      and predict(by_hand, elements, Settings {
        ..settings,
        charge: parsed_ion.charge,
      }) returns expected {
    identical(cluster, expected)
  }

  if parser.parse(tidy(formula), elements) returns molecule
      and ions.parse(tidy(ion), molecule, elements) returns parsed_ion
      and parser.parse(tidy(by_hand), elements) returns atoms
      and have_same_atoms(parsed_ion.atoms, atoms) {
    same_atoms_have_same_parts(parsed_ion.atoms, atoms, elements)
  }
}

spec fn have_same_atoms(a: Composition, b: Composition) -> Bool {
  every atom: Atom { number_in(a, :atom(atom)) == number_in(b, :atom(atom)) }
}

proof fn same_atoms_have_same_parts(a: Composition, b: Composition, elements: [Element]) {
  require have_same_atoms(a, b)
    and composition.are_in_table(a, elements)
    and composition.are_in_table(b, elements)
  claim if parts_of(a, elements) returns a_parts and parts_of(b, elements) returns b_parts {
    identical(a_parts, b_parts)
  }

  if composition.kinds_in(a) returns a_kinds and composition.kinds_in(b) returns b_kinds {
    same_members_sorted(present(a_kinds, a), present(b_kinds, b), composition.comes_before)
  }
}
