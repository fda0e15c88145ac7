// Reads an ion, such as [2M+Na-H2O]+, and counts its atoms.
//
//     ion  = "[", [ count ], "M", { term }, "]", [ count ], sign
//     term = sign, [ count ], formula

part ion_rules

import ./composition {
  Atom, Composition, Tally, are_in_table, are_positive, has_some, is_molecule_of, number_in,
}
import ./elements { Element }
import ./formula { Mistake, count_end, mistake, read_count, skip_byte, unexpected }

pub data Ion { atoms: Composition, charge: Int }

// A gain or a loss, at `start..end` of the ion with its sign. `times` is none if it's too large for
// an Int.
data Term { is_loss: Bool, times: Int?, atoms: Composition, start: Size, end: Size }

// The first term is the molecule, with its count.
data Recipe { terms: List<Term>, charge: Int }

// Returns the ion that `text` makes of a molecule. All of its spelling is read before any counting.
pub fn parse(text: [u8], molecule: Composition, elements: [Element]) -> Ion fails Mistake {
  proved require is_molecule_of(molecule, elements)

  // It never guesses at a misspelled ion, and a loss never takes an atom that isn't there.
  // - Where a misspelling is blamed, and that a right spelling never is, are only tested.
  claim if succeeds { is_made_by(result, text, molecule, elements) }
  claim if succeeds {
    has_some(result.atoms) and are_in_table(result.atoms, elements)
  }

  claim if fails found { is_true_of(found, text, molecule, elements) }
  claim if fails found and read_recipe(text, molecule, elements) returns recipe {
    is_miscount(found, recipe.terms, text)
  }

  claim never panics
  claim terminates

  recipe = read_recipe(text, molecule, elements)
  var atoms = add_gains(recipe.terms)
  take_losses(edit atoms, recipe.terms)
  if not composition.has_atoms(atoms) { fail mistake(:no_atoms_left, 0, text.size) }
  Ion { atoms, charge: recipe.charge }
}

fn add_gains(terms: [Term]) -> Composition fails Mistake {
  proved require every term in terms { is_countable(term) }
  claim if succeeds {
    are_positive(result) and every tally: Tally { number_in(result, tally) == gained(terms, tally) }
  }

  claim if succeeds {
    every tally, _ in result {
      any term in terms { term.atoms.has(tally) }
    }
  }

  claim if fails found { is_first_excess(found, terms) }

  var atoms = Composition()
  for at, term in terms {
    invariant every tally: Tally { number_in(atoms, tally) == gained(terms[..at], tally) }

    prove every tally: Tally {
      gained(terms[..at + 1], tally)
        == number_in(atoms, tally) + if term.is_loss { 0 } else { amount(term, tally) }
    }

    if term.is_loss { continue }
    too_many = mistake(:too_many_atoms, term.start, term.end)
    composition.add(edit atoms, term.atoms, term.times else fail too_many) catch _ { fail too_many }
  }

  atoms
}

fn take_losses(edit atoms: Composition, terms: [Term]) fails Mistake {
  proved require every term in terms { is_countable(term) }
  proved require are_positive(atoms)
    and every tally: Tally { number_in(atoms, tally) == gained(terms, tally) }
  claim if succeeds { is_total_of(atoms, terms) }
  claim if fails found { is_first_lack(found, terms) }

  for at, term in terms {
    invariant every tally: Tally {
      number_in(atoms, tally) == gained(terms, tally) - lost(terms[..at], tally)
        and number_in(atoms, tally) >= 0
        and atoms.has(tally) == (gained(terms, tally) > 0)
    }

    prove every tally: Tally {
      lost(terms[..at + 1], tally)
        == lost(terms[..at], tally) + if term.is_loss { amount(term, tally) } else { 0 }
    }

    if not term.is_loss { continue }
    missing = mistake(:missing_atoms, term.start, term.end)
    composition.remove(edit atoms, term.atoms, term.times else fail missing) catch _ {
      fail missing
    }
  }
}

fn read_recipe(text: [u8], molecule: Composition, elements: [Element]) -> Recipe fails Mistake {
  proved require is_molecule_of(molecule, elements)
  claim if succeeds { spells(result, text, molecule, elements) }
  claim if succeeds {
    every term in result.terms {
      is_countable(term) and term.end <= text.size and are_in_table(term.atoms, elements)
    }
  }

  claim if fails found { is_misspelling(found, text) }

  copies = read_count(text, skip_byte(text, 0, '['))
  var at = skip_byte(text, copies.end, 'M')
  var terms: List<Term> = [
    Term { is_loss: false, times: copies.value, atoms: molecule, start: 1, end: at },
  ]
  while text.get(at) is some('+' | '-') {
    invariant are_terms_of(terms, text, molecule, elements) and at == terms[terms.size - 1].end
    decreases text.size - at

    term = read_term(text, elements, at)
    at = term.end
    terms.push(term)
  }

  Recipe { terms, charge: read_charge(text, skip_byte(text, at, ']')) }
}

// Reads the term whose sign is at `start`.
fn read_term(text: [u8], elements: [Element], start: Size) -> Term fails Mistake {
  require start < text.size
  proved require text[start] is '+' | '-'
  claim if succeeds { result.start == start and is_term(result, text, elements) }
  claim if succeeds {
    is_countable(result) and are_in_table(result.atoms, elements)
  }

  claim if fails found { is_misspelling(found, text) }

  count = read_count(text, start + 1)
  end = term_end(text, count.end)
  atoms = formula.parse(text[count.end..end], elements) catch found {
    // Where the term stops short, the ion may not.
    if found.kind is :empty_formula | :unexpected_end { fail unexpected(text, end) }
    fail Mistake { ..found, start: count.end + found.start }
  }

  Term { is_loss: text[start] == '-', times: count.value, atoms, start, end }
}

// A term goes on to the next sign, or to a `]` that doesn't close a label.
fn term_end(text: [u8], from: Size) -> Size {
  require from <= text.size
  claim from <= result <= text.size

  var is_in_label = false
  for at in from..text.size {
    match text[at] {
      '+' | '-' => return at
      '[' => is_in_label = true
      ']' if is_in_label => is_in_label = false
      ']' => return at
      else => {}
    }
  }

  text.size
}

// Reads all of the text from `start`, which is just after the ion's `]`.
fn read_charge(text: [u8], start: Size) -> Int fails Mistake {
  require start <= text.size

  count = read_count(text, start)
  size = count.value else fail mistake(:charge_too_large, start, count.end)
  if text.get(count.end) is not some('+' | '-') { fail unexpected(text, count.end) }
  if count.end + 1 < text.size { fail unexpected(text, count.end + 1) }
  if text[count.end] == '+' { size } else { -size }
}
