// Reads a chemical formula, such as Ca3(PO4)2, and counts its atoms.
//
//     formula = term, { term }
//     term    = (symbol | label | "(", formula, ")"), [ count ]
//     label   = "[", digits, symbol, [ ":", digits, [ ".", digits ], "%" ], "]"

part formula_rules, formula_lemmas

import ./composition { Atom, Composition, Tally, are_positive, has_some, number_in }
import ./elements { Element }
import ./labels { Spelling, Written }

pub table MistakeKind  | message: Str {
  empty_formula        | "the formula is empty"
  unexpected_character | "this character can't go here"
  unknown_element      | "this element isn't in the table"
  bad_count            | "a count can't begin with 0"
  too_many_atoms       | "this makes too many atoms to count"
  empty_group          | "these parentheses are empty"
  unopened_group       | "this parenthesis was never opened"
  unclosed_group       | "this parenthesis is never closed"
  unexpected_end       | "this stops short"
  unknown_isotope      | "no isotope in the table has this mass number"
  ambiguous_isotope    | "several isotopes in the table have this mass number"
  bad_percentage       | "a label's percentage has to be over 0, and at most 100"
  no_other_isotope     | "no other isotope has any abundance, to take the rest of this percentage"
  charge_too_large     | "this charge is too large to count"
  missing_atoms        | "there aren't enough of these atoms to lose"
  no_atoms_left        | "this ion has no atoms left"
}

// What's wrong with a formula or an ion, and the bytes to underline, counting from 0 in the text
// that was passed, with its spaces. All that comes before them is ASCII, so `start` counts
// characters too. If it stops short, `size` is 0.
pub data Mistake { kind: MistakeKind, start: Int, size: Int }

// A parenthesis that's still open, and the atoms that came before it at its own depth.
type OpenGroup { start: Size, before: Composition }

const small_letters = ascii_set_where(c => c is 'a'..='z')
const digits = ascii_set_where(c => c is '0'..='9')

// Fails at the first mistake that it meets, reading from the left. Open groups are kept in a list,
// since a recursion would let a deeply nested formula overflow the caller's stack.
pub fn parse(text: [u8], elements: [Element]) -> Composition fails Mistake {
  // It gives the exact counts if there's no mistake, and otherwise the first mistake's exact bytes.
  claim if succeeds {
    is_count_of(result, text, elements, text.size) and composition.is_molecule_of(result, elements)
  }

  claim if succeeds { first_mistake(text, elements, 0) is none }
  claim if fails found { points_to(found, first_mistake(text, elements, 0)) }

  // It never guesses at a formula that breaks the grammar, or blames bytes that aren't at fault.
  claim if succeeds { is_well_formed(text) }
  claim if fails found { is_true_of(found, text, elements) }
  claim never panics
  claim terminates

  if text.is_empty() { fail mistake(:empty_formula, 0, 0) }

  var groups = List<OpenGroup>(), atoms = Composition(), at = 0
  while at < text.size {
    invariant 0 <= at <= text.size and groups.size == depth(text, at)
    invariant place(text, at) is :outside
    invariant if at > 0 and text[at - 1] != '(' { has_some(atoms) }
    invariant every i in 0..at { is_sound_at(text, i) }
    invariant every group in groups { group.start < at and text[group.start] == '(' }

    invariant if 0 < at < text.size and text[at - 1] != '(' { text[at] is not '0'..='9' }
    invariant if 0 < at < text.size and text[at - 1] is 'A'..='Z' | 'a'..='z' {
      text[at] is not 'a'..='z'
    }

    invariant first_mistake(text, elements, at) == first_mistake(text, elements, 0)
    invariant is_count_of(atoms, text, elements, at)
    invariant every level, group in groups { group.start == opener(text, at, level) }
    invariant every group in groups { is_count_of(group.before, text, elements, group.start) }

    spec start = at
    match text[at] {
      'A'..='Z' => {
        at = add_symbol(edit atoms, text, elements, at)
        proof tail_changes_nothing(text, elements, start + 1, at)
      }
      '[' if text.get(at + 1) is some('0'..='9') => {
        (atom, end) = read_label(text, elements, at)
        at = add_label(edit atoms, atom, text, elements, at, end)
        proof tail_changes_nothing(text, elements, end, at)
      }
      '(' => {
        groups.push(OpenGroup { start: at, before: replace(edit atoms, Composition()) })
        at += 1
      }
      ')' => {
        group = groups.pop() else fail mistake(:unopened_group, at, at + 1)
        if group.start == at - 1 { fail mistake(:empty_group, group.start, at + 1) }
        inside = replace(edit atoms, take group.before)
        at = add_group(edit atoms, inside, text, elements, group.start, at)
        proof tail_changes_nothing(text, elements, start + 1, at)
      }
      else => fail unexpected(text, at)
    }
  }

  if groups.last() is some(group) { fail mistake(:unclosed_group, group.start, group.start + 1) }
  atoms
}

// Adds the atoms of the symbol that begins at `at`, and returns where its count ends.
fn add_symbol(edit atoms: Composition, text: [u8], elements: [Element], at: Size) -> Size
    fails Mistake {
  require at < text.size
  proved require text[at] is 'A'..='Z' and is_count_of(atoms, text, elements, at)
  proved require place(text, at) is :outside
  claim if succeeds { is_term_end(text, at, result) }
  claim if succeeds {
    is_count_of(atoms, text, elements, at + 1) and has_some(atoms)
  }

  claim if succeeds { mistake_at(text, elements, at) is none }
  claim if fails found { points_to(found, mistake_at(text, elements, at)) }
  claim if fails found { is_true_of(found, text, elements) }

  (element, end) = read_symbol(text, elements, at)
  add_atom(edit atoms, Atom { element }, text, at, end)
}

// Adds the atoms of the label at `start..end`, and returns where its count ends.
fn add_label(
  edit atoms: Composition,
  atom: Atom,
  text: [u8],
  elements: [Element],
  start: Size,
  end: Size,
) -> Size fails Mistake {
  require start < end <= text.size
  proved require is_label(atom, text, elements, start, end)
    and is_count_of(atoms, text, elements, start)
  claim if succeeds { is_term_end(text, end - 1, result) }
  claim if succeeds { is_count_of(atoms, text, elements, end) and has_some(atoms) }
  claim if succeeds { mistake_at(text, elements, end - 1) is none }
  claim if fails found { points_to(found, mistake_at(text, elements, end - 1)) }
  claim if fails found { is_true_of(found, text, elements) }

  prove every tally: Tally {
    atoms_of(tally, text, elements, end)
      == number_in(atoms, tally)
        + if composition.counts(tally, atom) { count_at(text, end) } else { 0 }
  }

  add_atom(edit atoms, atom, text, start, end)
}

// Returns the table's index for the symbol that begins at `at`, and where the symbol ends.
fn read_symbol(text: [u8], elements: [Element], at: Size) -> (Size, Size) fails Mistake {
  require at < text.size

  end = text.skip(at + 1, small_letters)
  element = elements.find_where(each => each.symbol == text[at..end])
    else fail mistake(:unknown_element, at, end)
  (element, end)
}

// Returns the atom of the label that opens at `start`, and where the label ends.
fn read_label(text: [u8], elements: [Element], start: Size) -> (Atom, Size) fails Mistake {
  require start < text.size
  proved require opens_label(text, start)
  claim if succeeds { is_label(result.0, text, elements, start, result.1) }
  claim if fails found { points_to(found, first_mistake(text, elements, start)) }
  claim if fails found { is_true_of(found, text, elements) }

  symbol_start = skip_digits(text, start + 1)
  proof label_changes_nothing(text, elements, start, symbol_start)
  if text.get(symbol_start) is not some('A'..='Z') { fail unexpected(text, symbol_start) }
  (element, after_symbol) = read_symbol(text, elements, symbol_start)
  proof run_keeps_place(text, symbol_start + 1, after_symbol)

  (whole, decimals, end) = read_label_end(text, after_symbol) catch found {
    proof label_changes_nothing(text, elements, start, found.start)
    fail found
  }

  proof label_changes_nothing(text, elements, start, end - 1)
  spelling = Spelling { mass_number: text[start + 1..symbol_start], whole, decimals }
  prove written_at(text, start) == Written { mass_number: spelling.mass_number, whole, decimals }
  prove label_element(text, elements, start) == element
  label = labels.label_of(spelling, elements[element].isotopes) catch kind {
    fail mistake(kind, start, end)
  }

  (Atom { element, label }, end)
}

// Reads what follows a label's symbol. Returns the digits before and after its figure's point, and
// where the label ends.
fn read_label_end(text: [u8], from: Size) -> ([u8], [u8], Size) fails Mistake {
  require from <= text.size
  proved require place(text, from) is :symbol and text.get(from) is not some('a'..='z')
  claim if succeeds {
    (whole, decimals, end) = result
    is_figure_part(text, from, end - 1)
      and end <= text.size
      and text[end - 1] == ']'
      and place(text, end) is :outside
      and labels.are_digits(whole)
      and (whole, decimals) == figure_at(text, from)
  }

  claim if fails found {
    is_figure_part(text, from, found.start)
      and points_to(found, unexpected_at(text, found.start))
      and (found.start == text.size or place(text, found.start + 1) is :lost)
  }

  if text.get(from) != ':' { return ("100", "", skip_byte(text, from, ']')) }

  point = skip_digits(text, from + 1)
  has_point = text.get(point) == '.'
  percent = if has_point { skip_digits(text, point + 1) } else { point }
  end = skip_byte(text, skip_byte(text, percent, '%'), ']')
  (text[from + 1..point], if has_point { text[point + 1..percent] } else { "" }, end)
}

// Returns the end of the digits that a label has to have at `at`.
fn skip_digits(text: [u8], at: Size) -> Size fails Mistake {
  require at <= text.size
  proved require place(text, at) is :bracket | :colon | :point
  claim fails == (text.get(at) is not some('0'..='9'))
  claim if fails found { points_to(found, unexpected_at(text, at)) }
  claim if succeeds { at < result and result == text.skip(at, digits) }
  claim if succeeds {
    every i in at + 1..=result { place(text, i) == place_after(place(text, at), '0') }
  }

  end = text.skip(at, digits)
  if end == at { fail unexpected(text, at) }
  end
}

// Returns the end of the byte that has to be at `at`.
pub fn skip_byte(text: [u8], at: Size, byte: u8) -> Size fails Mistake {
  require at <= text.size

  if text.get(at) != byte { fail unexpected(text, at) }
  at + 1
}

// Adds the atoms `inside` the group that opens at `start` and closes at `at`, and returns where its
// count ends.
fn add_group(
  edit atoms: Composition,
  inside: Composition,
  text: [u8],
  elements: [Element],
  start: Size,
  at: Size,
) -> Size fails Mistake {
  require start < at < text.size
  proved require text[at] == ')' and text[at - 1] != '(' and depth(text, at) > 0
  proved require place(text, at) is :outside
  proved require start == innermost_opener(text, at) and is_count_of(atoms, text, elements, start)
  proved require is_count_of(inside, text, elements, at) and has_some(inside)
  claim if succeeds { is_term_end(text, at, result) }
  claim if succeeds {
    is_count_of(atoms, text, elements, at + 1) and has_some(atoms)
  }

  claim if succeeds { mistake_at(text, elements, at) is none }
  claim if fails found { points_to(found, mistake_at(text, elements, at)) }
  claim if fails found { is_true_of(found, text, elements) }

  count = read_count(text, at + 1)
  too_many = mistake(:too_many_atoms, start, count.end)
  composition.add(edit atoms, inside, count.value else fail too_many) catch _ { fail too_many }
  count.end
}

// Adds the atom that's written at `start..end`, times the count that follows it. Returns where that
// count ends.
fn add_atom(edit atoms: Composition, atom: Atom, text: [u8], start: Size, end: Size) -> Size
    fails Mistake {
  require start < end <= text.size
  proved require text[end - 1] != '(' and text[end - 1] is not '0'..='9' and are_positive(atoms)
  spec times = count_at(text, end)
  spec before = old atoms
  spec is_too_many = max(number_in(before, :atom(atom)), number_in(before, :element(atom.element)))
      + times
    >= 1 << 63
  claim if succeeds { count_mistake(text, start, end, is_too_many) is none }
  claim if fails found {
    points_to(found, count_mistake(text, start, end, is_too_many))
  }

  claim if succeeds {
    result == text.skip(end, digits) and are_positive(atoms) and has_some(atoms)
  }

  claim if succeeds {
    every tally: Tally {
      number_in(atoms, tally)
        == number_in(before, tally) + if composition.counts(tally, atom) { times } else { 0 }
    }
  }

  count = read_count(text, end)
  too_many = mistake(:too_many_atoms, start, count.end)
  composition.add_atom(edit atoms, atom, count.value else fail too_many) catch _ { fail too_many }
  count.end
}

// `value` is none if it's too large for an Int.
pub data WrittenCount { value: Int?, end: Size }

// Reads the count at `at`, which is 1 if none is written.
pub fn read_count(text: [u8], at: Size) -> WrittenCount fails Mistake {
  require at <= text.size
  claim fails == (text.get(at) == '0')
  claim if fails found { points_to(found, spot(:bad_count, at, count_end(text, at))) }
  claim if succeeds {
    result.end == count_end(text, at) and is_value_at(result.value, text, at)
  }

  end = text.skip(at, digits)
  if end == at { return WrittenCount { value: 1, end } }

  // C02 is most likely a slip for CO2, so it mustn't be read as two carbons.
  if text[at] == '0' { fail mistake(:bad_count, at, end) }
  proof count_is_positive(text[at..end])
  WrittenCount { value: text[at..end].parse_digits(10), end }
}

// Blames the character at `at`, or the end of the text if that's where `at` is.
pub fn unexpected(text: [u8], at: Size) -> Mistake {
  require at <= text.size
  claim points_to(result, unexpected_at(text, at)) and result.start + result.size <= text.size

  if at == text.size { return mistake(:unexpected_end, at, at) }
  size = if text.decode_char(at) is some((_, char_size)) { char_size } else { 1 }
  mistake(:unexpected_character, at, at + size)
}

pub fn mistake(kind: MistakeKind, start: Size, end: Size) -> Mistake {
  Mistake { kind, start, size: end - start }
}
