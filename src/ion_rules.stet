// What an ion means, and when its atoms don't add up. Only claims use this.

part of ions

// Whether all of `text` is an ion with these terms and this charge.
spec fn spells(recipe: Recipe, text: [u8], molecule: Composition, elements: [Element]) -> Bool {
  are_terms_of(recipe.terms, text, molecule, elements)
    and is_ending(recipe.charge, text, recipe.terms[recipe.terms.size - 1].end)
}

// Whether `text` begins with these terms, one straight after another.
spec fn are_terms_of(
  terms: [Term],
  text: [u8],
  molecule: Composition,
  elements: [Element],
) -> Bool {
  terms.size > 0 and is_molecule(terms[0], text, molecule) and every i in 1..terms.size {
    terms[i].start == terms[i - 1].end and is_term(terms[i], text, elements)
  }
}

spec fn is_molecule(term: Term, text: [u8], molecule: Composition) -> Bool {
  term.start == 1
    and text.get(0) == '['
    and is_count(term.times, text, 1)
    and text.get(count_end(text, 1)) == 'M'
    and term.end == count_end(text, 1) + 1
    and not term.is_loss
    and identical(term.atoms, molecule)
}

spec fn is_term(term: Term, text: [u8], elements: [Element]) -> Bool {
  if not term.start < term.end <= text.size { return false }
  from = count_end(text, term.start + 1)
  if from > term.end { return false }

  body = text[from..term.end]
  text[term.start] == (if term.is_loss { '-' } else { '+' })
    and is_count(term.times, text, term.start + 1)
    and formula.is_well_formed(body)
    and formula.first_mistake(body, elements, 0) is none
    and formula.is_count_of(term.atoms, body, elements, body.size)
}

// Whether all that's left from `at` is a `]` and this charge.
spec fn is_ending(charge: Int, text: [u8], at: Int) -> Bool {
  0 <= at < text.size
    and text[at] == ']'
    and text.get(at + 1) != '0'
    and count_end(text, at + 1) == text.size - 1
    and text[text.size - 1] == (if charge > 0 { '+' } else { '-' })
    and charge.abs() == formula.count_at(text, at + 1)
}

spec fn is_count(value: Int?, text: [u8], at: Int) -> Bool {
  0 <= at <= text.size and text.get(at) != '0' and formula.is_value_at(value, text, at)
}

// A count that's too large for an Int is at least this, which is already more than there can be.
spec fn amount(term: Term, tally: Tally) -> Int {
  number_in(term.atoms, tally) * (term.times else (1 << 63))
}

spec fn gained(terms: [Term], tally: Tally) -> Int {
  last = terms.last() else return 0
  gained(terms[..terms.size - 1], tally) + if last.is_loss { 0 } else { amount(last, tally) }
}

spec fn lost(terms: [Term], tally: Tally) -> Int {
  last = terms.last() else return 0
  lost(terms[..terms.size - 1], tally) + if last.is_loss { amount(last, tally) } else { 0 }
}

spec fn are_too_many(terms: [Term]) -> Bool {
  any tally: Tally { gained(terms, tally) >= 1 << 63 }
}

// Whether the losses among the first `size` terms take more than all of the gains bring.
spec fn are_too_few(terms: [Term], size: Int) -> Bool {
  0 <= size <= terms.size and any tally: Tally { lost(terms[..size], tally) > gained(terms, tally) }
}

// Whether these are all of the gains less all of the losses, with none under 0. What was gained
// stays listed.
spec fn is_total_of(atoms: Composition, terms: [Term]) -> Bool {
  every tally: Tally {
    number_in(atoms, tally) == gained(terms, tally) - lost(terms, tally)
      and number_in(atoms, tally) >= 0
      and atoms.has(tally) == (gained(terms, tally) > 0)
  }
}

// Whether `text` is spelled as an ion, and makes just this of the molecule.
pub spec fn is_made_by(ion: Ion, text: [u8], molecule: Composition, elements: [Element]) -> Bool {
  any recipe: Recipe {
    spells(recipe, text, molecule, elements)
      and ion.charge == recipe.charge
      and not are_too_many(recipe.terms)
      and is_total_of(ion.atoms, recipe.terms)
      and has_some(ion.atoms)
  }
}

spec fn is_first_excess(found: Mistake, terms: [Term]) -> Bool {
  found.kind is :too_many_atoms and any i, term in terms {
    covers(found, term) and are_too_many(terms[..i + 1]) and not are_too_many(terms[..i])
  }
}

spec fn is_first_lack(found: Mistake, terms: [Term]) -> Bool {
  found.kind is :missing_atoms and any i, term in terms {
    covers(found, term) and are_too_few(terms, i + 1) and not are_too_few(terms, i)
  }
}

// Whether this is the first thing that's wrong with the atoms of an ion that's spelled right.
spec fn is_miscount(found: Mistake, terms: [Term], text: [u8]) -> Bool {
  if is_first_excess(found, terms) { return true }
  if are_too_many(terms) { return false }
  is_all_lost = every atom: Atom { gained(terms, :atom(atom)) == lost(terms, :atom(atom)) }
  is_first_lack(found, terms)
    or (is_all_lost
      and found.kind is :no_atoms_left
      and found.start == 0
      and found.size == text.size)
}

spec fn covers(found: Mistake, term: Term) -> Bool {
  found.start == term.start and found.start + found.size == term.end
}

spec fn is_misspelling(found: Mistake, text: [u8]) -> Bool {
  found.kind is not :missing_atoms | :no_atoms_left and is_inside(found, text)
}

spec fn is_inside(found: Mistake, text: [u8]) -> Bool {
  0 <= found.start <= found.start + found.size <= text.size
}

// Whether the mistake is inside the text, and is exactly right if it's about the losses.
pub spec fn is_true_of(
  found: Mistake,
  text: [u8],
  molecule: Composition,
  elements: [Element],
) -> Bool {
  is_misspelling(found, text)
    or (is_inside(found, text) and any recipe: Recipe {
      spells(recipe, text, molecule, elements) and is_miscount(found, recipe.terms, text)
    })
}

spec fn is_countable(term: Term) -> Bool {
  term.start <= term.end
    and (term.times else 1) >= 1
    and are_positive(term.atoms)
    and has_some(term.atoms)
}

pub proof fn ion_has_no_blank(ion: Ion, text: [u8], molecule: Composition, elements: [Element]) {
  require is_made_by(ion, text, molecule, elements)
  claim not text.any(formula.is_blank)

  prove every recipe: Recipe {
    if spells(recipe, text, molecule, elements) { not text.any(formula.is_blank) }
  } by {
    terms_have_no_blank(recipe.terms, recipe.terms.size, text, molecule, elements)
  }
}

proof fn terms_have_no_blank(
  terms: [Term],
  size: Int,
  text: [u8],
  molecule: Composition,
  elements: [Element],
) {
  require are_terms_of(terms, text, molecule, elements) and 0 < size <= terms.size
  claim terms[size - 1].end <= text.size
    and every at in 0..terms[size - 1].end { not formula.is_blank(text[at]) }
  decreases size

  if size > 1 {
    term = terms[size - 1]
    terms_have_no_blank(terms, size - 1, text, molecule, elements)
    formula.formula_has_no_blank(text[count_end(text, term.start + 1)..term.end])
  }
}
