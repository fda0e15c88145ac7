// What a formula means, and what's wrong with one, a byte at a time. Only claims use this.

part of formula

// The grammar again, as what each byte may follow.
spec fn fits(text: [u8], at: Int) -> Bool {
  require 0 <= at < text.size

  before: u8 = if at == 0 { '(' } else { text[at - 1] }
  match text[at] {
    'A'..='Z' | '(' => true
    'a'..='z' => before is 'A'..='Z' | 'a'..='z'
    '0' => before is '0'..='9'
    '1'..='9' | ')' => before != '('
    else => false
  }
}

// How many groups are open after the first `size` bytes.
spec fn depth(text: [u8], size: Int) -> Int {
  require 0 <= size <= text.size

  if size == 0 { return 0 }
  depth(text, size - 1) + Int(text[size - 1] == '(') - Int(text[size - 1] == ')')
}

spec fn is_sound_at(text: [u8], at: Int) -> Bool {
  require 0 <= at < text.size

  fits(text, at) and (text[at] != ')' or depth(text, at) > 0)
}

pub spec fn is_well_formed(text: [u8]) -> Bool {
  text.size > 0
    and depth(text, text.size) == 0
    and every at in 0..text.size { is_sound_at(text, at) }
}

// Whether the mistake is really there, in the bytes that it points to.
pub spec fn is_true_of(mistake: Mistake, text: [u8], elements: [Element]) -> Bool {
  (start, end) = (mistake.start, mistake.start + mistake.size)
  if mistake.kind is :empty_formula { return text.size == 0 and start == 0 and end == 0 }
  if not 0 <= start < end <= text.size { return false }

  match mistake.kind {
    :unexpected_character => not fits(text, start)
    :unknown_element => text[start] is 'A'..='Z'
      and (every at in start + 1..end { text[at] is 'a'..='z' })
      and (end == text.size or text[end] is not 'a'..='z')
      and every element in elements { element.symbol != text[start..end] }
    :bad_count => text[start] == '0' and not fits(text, start)
    :empty_group => end == start + 2 and text[start] == '(' and text[start + 1] == ')'
    :unopened_group => text[start] == ')' and depth(text, start) == 0
    :unclosed_group => text[start] == '(' and depth(text, text.size) > 0
    :unknown_isotope | :ambiguous_isotope | :bad_percentage | :no_other_isotope =>
      text[start] == '[' and text[end - 1] == ']'
    :empty_formula | :unexpected_end | :too_many_atoms => true
    :charge_too_large | :missing_atoms | :no_atoms_left => false
  }
}

// Where the group that's open at this `level` begins, after `size` bytes. The outermost is level 0.
spec fn opener(text: [u8], size: Int, level: Int) -> Int {
  require 0 <= size <= text.size
  claim 0 <= result <= size

  if size == 0 { return 0 }
  if text[size - 1] == '(' and depth(text, size - 1) == level { return size - 1 }
  opener(text, size - 1, level)
}

spec fn innermost_opener(text: [u8], size: Int) -> Int {
  require 0 <= size <= text.size

  opener(text, size, depth(text, size) - 1)
}

spec fn symbol_end(text: [u8], at: Int) -> Int {
  require 0 <= at < text.size

  text.skip(at + 1, small_letters)
}

// The table's index for the symbol that begins at `at`.
spec fn element_at(text: [u8], elements: [Element], at: Int) -> Int? {
  require 0 <= at < text.size

  elements.find_where(element => element.symbol == text[at..symbol_end(text, at)])
}

// The count that's written at `at`, however large, or 1 if there's none.
spec fn count_at(text: [u8], at: Int) -> Int {
  require 0 <= at <= text.size

  end = text.skip(at, digits)
  if end == at { 1 } else { value_of_digits(text[at..end], 10) }
}

// How many atoms of a tally there are in the first `size` bytes, or if a group is open there, in
// that group so far. A symbol or a `)` brings its count with it.
pub spec fn atoms_of(tally: Tally, text: [u8], elements: [Element], size: Int) -> Int {
  require 0 <= size <= text.size
  decreases size

  if size == 0 { return 0 }
  at = size - 1
  so_far = atoms_of(tally, text, elements, at)
  match text[at] {
    'A'..='Z' if counts_symbol(tally, text, elements, at) =>
      so_far + count_at(text, symbol_end(text, at))
    '(' => 0
    ')' => atoms_of(tally, text, elements, innermost_opener(text, at))
      + so_far * count_at(text, size)
    else => so_far
  }
}

// Whether the bare symbol at `at` adds to this tally.
spec fn counts_symbol(tally: Tally, text: [u8], elements: [Element], at: Int) -> Bool {
  require 0 <= at < text.size

  match tally {
    :element(element) => element_at(text, elements, at) == element
    :atom(atom) => element_at(text, elements, at) == atom.element and atom.label is none
  }
}

// Whether `atoms` has those counts, and lists nothing that has none.
pub spec fn is_count_of(atoms: Composition, text: [u8], elements: [Element], size: Int) -> Bool {
  0 <= size <= text.size and (every _, number in atoms { number >= 1 }) and every tally: Tally {
    number_in(atoms, tally) == atoms_of(tally, text, elements, size)
  }
}

pub spec data Spot { kind: MistakeKind, start: Int, end: Int }

spec fn spot(kind: MistakeKind, start: Int, end: Int) -> Spot? { Spot { kind, start, end } }

// The mistake that a reader meets first, going right from `at`.
pub spec fn first_mistake(text: [u8], elements: [Element], at: Int) -> Spot? {
  require 0 <= at <= text.size
  decreases text.size - at

  if at < text.size {
    return mistake_at(text, elements, at) else first_mistake(text, elements, at + 1)
  }

  if at == 0 { return spot(:empty_formula, 0, 0) }
  open = innermost_opener(text, at)
  if depth(text, at) > 0 { spot(:unclosed_group, open, open + 1) } else { none }
}

spec fn mistake_at(text: [u8], elements: [Element], at: Int) -> Spot? {
  require 0 <= at < text.size

  match text[at] {
    'A'..='Z' => {
      end = symbol_end(text, at)
      if element_at(text, elements, at) is none { return spot(:unknown_element, at, end) }
      count_mistake(text, at, end, has_too_many(text, elements, at + 1))
    }
    ')' => {
      if at == 0 or depth(text, at) == 0 { return spot(:unopened_group, at, at + 1) }
      if text[at - 1] == '(' { return spot(:empty_group, at - 1, at + 1) }
      count_mistake(text, innermost_opener(text, at), at + 1, has_too_many(text, elements, at + 1))
    }
    else => {
      size = if utf8_whole(text, at) { utf8_width(text[at]) } else { 1 }
      if fits(text, at) { none } else { spot(:unexpected_character, at, at + size) }
    }
  }
}

// What's wrong with the count of the symbol or group at `start..end`.
spec fn count_mistake(text: [u8], start: Int, end: Int, is_too_many: Bool) -> Spot? {
  require 0 <= end <= text.size

  count_end = text.skip(end, digits)
  if end < text.size and text[end] == '0' { return spot(:bad_count, end, count_end) }
  if is_too_many { spot(:too_many_atoms, start, count_end) } else { none }
}

spec fn has_too_many(text: [u8], elements: [Element], size: Int) -> Bool {
  require 0 <= size <= text.size

  any tally: Tally { atoms_of(tally, text, elements, size) >= 1 << 63 }
}

pub spec fn points_to(mistake: Mistake, expected: Spot?) -> Bool {
  expected == spot(mistake.kind, mistake.start, mistake.start + mistake.size)
}

// The small letters and digits at the end of a term were all accounted for at its symbol or `)`.
proof fn tail_changes_nothing(text: [u8], elements: [Element], start: Int, end: Int) {
  require 0 <= start <= end <= text.size
  require every at in start..end { text[at] is 'a'..='z' | '0'..='9' and fits(text, at) }
  claim depth(text, end) == depth(text, start)
  claim every level in 0..depth(text, start) {
    opener(text, end, level) == opener(text, start, level)
  }

  claim every tally: Tally {
    atoms_of(tally, text, elements, end) == atoms_of(tally, text, elements, start)
  }

  claim first_mistake(text, elements, end) == first_mistake(text, elements, start)
  decreases end

  if start < end { tail_changes_nothing(text, elements, start, end - 1) }
}

// Whether the term whose capital or `)` is at `at` goes on to `end`, and no further.
spec fn is_term_end(text: [u8], at: Int, end: Int) -> Bool {
  0 <= at < end <= text.size
    and (every i in at + 1..end { text[i] is 'a'..='z' | '0'..='9' and fits(text, i) })
    and (end == text.size or text[end] is not '0'..='9')
    and (end == text.size or text[end] is not 'a'..='z' or not fits(text, end))
}

proof fn count_is_positive(count: [u8]) {
  require count.size > 0 and count[0] is '1'..='9'
  claim value_of_digits(count, 10) >= 1
  decreases count.size

  if count.size > 1 { count_is_positive(count[..count.size - 1]) }
}
