// What a formula means, and what's wrong with one, a byte at a time. Only claims use this.

part of formula

// Where a reader is in a label, by what it has just read. It's lost once the label is misspelled.
pub type Place =
  | outside
  | bracket
  | mass_number
  | symbol
  | colon
  | whole
  | point
  | decimals
  | percent
  | lost

table place_after(before: Place, byte: u8) -> Place {
  :outside                 | '['       => :bracket
  :outside                 | _         => :outside
  :bracket or :mass_number | '0'..='9' => :mass_number
  :mass_number             | 'A'..='Z' => :symbol
  :symbol                  | 'a'..='z' => :symbol
  :symbol                  | ':'       => :colon
  :colon or :whole         | '0'..='9' => :whole
  :whole                   | '.'       => :point
  :point or :decimals      | '0'..='9' => :decimals
  :whole or :decimals      | '%'       => :percent
  :symbol or :percent      | ']'       => :outside
  _                        | _         => :lost
}

pub spec fn place(text: [u8], size: Int) -> Place {
  require 0 <= size <= text.size

  if size == 0 { :outside } else { place_after(place(text, size - 1), text[size - 1]) }
}

spec fn fits(text: [u8], at: Int) -> Bool {
  require 0 <= at < text.size

  if place(text, at) is :outside { follows(text, at) } else { place(text, at + 1) is not :lost }
}

// The grammar again, as what each byte outside a label may follow.
spec fn follows(text: [u8], at: Int) -> Bool {
  require 0 <= at < text.size

  before: u8 = if at == 0 { '(' } else { text[at - 1] }
  match text[at] {
    'A'..='Z' | '(' => true
    '[' => at + 1 < text.size and text[at + 1] is '0'..='9'
    'a'..='z' => before is 'A'..='Z' | 'a'..='z'
    '0' => before is '0'..='9'
    '1'..='9' | ')' => before != '('
    else => false
  }
}

// How many groups are open after the first `size` bytes.
spec fn depth(text: [u8], size: Int) -> Int {
  require 0 <= size <= text.size

  if size == 0 { return 0 }
  depth(text, size - 1) + Int(text[size - 1] == '(') - Int(text[size - 1] == ')')
}

spec fn is_sound_at(text: [u8], at: Int) -> Bool {
  require 0 <= at < text.size

  fits(text, at) and (text[at] != ')' or depth(text, at) > 0)
}

pub spec fn is_well_formed(text: [u8]) -> Bool {
  text.size > 0
    and depth(text, text.size) == 0
    and place(text, text.size) is :outside
    and every at in 0..text.size { is_sound_at(text, at) }
}

// Whether the mistake is really there, in the bytes that it points to.
pub spec fn is_true_of(mistake: Mistake, text: [u8], elements: [Element]) -> Bool {
  (start, end) = (mistake.start, mistake.start + mistake.size)
  if mistake.kind is :empty_formula { return text.size == 0 and start == 0 and end == 0 }
  if mistake.kind is :unexpected_end {
    return start == text.size and end == start and place(text, start) is not :outside
  }

  if not 0 <= start < end <= text.size { return false }

  match mistake.kind {
    :unexpected_character => not fits(text, start)
    :unknown_element => text[start] is 'A'..='Z'
      and (every at in start + 1..end { text[at] is 'a'..='z' })
      and (end == text.size or text[end] is not 'a'..='z')
      and every element in elements { element.symbol != text[start..end] }
    :bad_count => text[start] == '0' and not fits(text, start)
    :empty_group => end == start + 2 and text[start] == '(' and text[start + 1] == ')'
    :unopened_group => text[start] == ')' and depth(text, start) == 0
    :unclosed_group => text[start] == '(' and depth(text, text.size) > 0
    :unknown_isotope | :ambiguous_isotope | :bad_percentage | :no_other_isotope => text[start]
        == '['
      and text[end - 1] == ']'
      and misfit_at(text, elements, start) == mistake.kind
    :empty_formula | :unexpected_end | :too_many_atoms => true
    :charge_too_large | :missing_atoms | :no_atoms_left => false
  }
}

// Where the group that's open at this `level` begins, after `size` bytes. The outermost is level 0.
spec fn opener(text: [u8], size: Int, level: Int) -> Int {
  require 0 <= size <= text.size
  claim 0 <= result <= size

  if size == 0 { return 0 }
  if text[size - 1] == '(' and depth(text, size - 1) == level { return size - 1 }
  opener(text, size - 1, level)
}

spec fn innermost_opener(text: [u8], size: Int) -> Int {
  require 0 <= size <= text.size

  opener(text, size, depth(text, size) - 1)
}

spec fn symbol_end(text: [u8], at: Int) -> Int {
  require 0 <= at < text.size

  text.skip(at + 1, small_letters)
}

// The table's index for the symbol that begins at `at`.
spec fn element_at(text: [u8], elements: [Element], at: Int) -> Int? {
  require 0 <= at < text.size

  elements.find_where(element => element.symbol == text[at..symbol_end(text, at)])
}

// Where the label that's open after `size` bytes begins.
spec fn label_start(text: [u8], size: Int) -> Int {
  require 0 <= size <= text.size
  claim 0 <= result <= max(size - 1, 0)

  if size == 0 { 0 } else if text[size - 1] == '[' { size - 1 } else { label_start(text, size - 1) }
}

// The table's index for the element of the label that opens at `start`.
spec fn label_element(text: [u8], elements: [Element], start: Int) -> Int? {
  require 0 <= start < text.size

  at = text.skip(start + 1, digits)
  if at < text.size { element_at(text, elements, at) } else { none }
}

// The digits at `at`, if `mark` comes just before them.
spec fn digits_after(text: [u8], at: Int, mark: u8) -> [u8]? {
  if 0 <= at < text.size and text[at] == mark {
    text[at + 1..text.skip(at + 1, digits)]
  } else {
    none
  }
}

// The digits before and after the point, in the figure that may follow a label's symbol at `at`.
spec fn figure_at(text: [u8], at: Int) -> ([u8], [u8]) {
  whole = digits_after(text, at, ':') else return ("100", "")
  (whole, digits_after(text, at + 1 + whole.size, '.') else "")
}

spec fn written_at(text: [u8], start: Int) -> Written {
  require 0 <= start < text.size

  symbol_start = text.skip(start + 1, digits)
  (whole, decimals) = figure_at(
    text,
    if symbol_start < text.size { symbol_end(text, symbol_start) } else { symbol_start },
  )
  Written { mass_number: text[start + 1..symbol_start], whole, decimals }
}

spec fn misfit_at(text: [u8], elements: [Element], start: Int) -> MistakeKind? {
  require 0 <= start < text.size

  element = try label_element(text, elements, start)
  labels.misfit_of(written_at(text, start), elements[element].isotopes)
}

// Whether this is the atom of the label that opens at `start`.
spec fn is_label_at(atom: Atom, text: [u8], elements: [Element], start: Int) -> Bool {
  require 0 <= start < text.size

  label_element(text, elements, start) == atom.element
    and atom.label is some(label)
    and labels.is_meant_by(label, written_at(text, start), elements[atom.element].isotopes)
}

// The count that's written at `at`, however large, or 1 if there's none.
pub spec fn count_at(text: [u8], at: Int) -> Int {
  require 0 <= at <= text.size

  end = text.skip(at, digits)
  if end == at { 1 } else { value_of_digits(text[at..end], 10) }
}

pub spec fn count_end(text: [u8], at: Int) -> Int {
  require 0 <= at <= text.size

  text.skip(at, digits)
}

// Whether this is the count at `at`, or none for one that's too large for an Int.
pub spec fn is_value_at(value: Int?, text: [u8], at: Int) -> Bool {
  require 0 <= at <= text.size

  if value is some(count) {
    count >= 1 and count == count_at(text, at)
  } else {
    count_at(text, at) >= 1 << 63
  }
}

// How many atoms of a tally there are in the first `size` bytes, or if a group is open there, in
// that group so far. A symbol, a `]` or a `)` brings its count with it.
pub spec fn atoms_of(tally: Tally, text: [u8], elements: [Element], size: Int) -> Int {
  require 0 <= size <= text.size
  claim if result != 0 and tally is :atom(atom) { composition.is_in_table(atom, elements) }
  decreases size

  if size == 0 { return 0 }
  at = size - 1
  so_far = atoms_of(tally, text, elements, at)
  match text[at] {
    ']' if counts_label(tally, text, elements, label_start(text, at)) =>
      so_far + count_at(text, size)
    'A'..='Z' if place(text, at) is :outside and counts_symbol(tally, text, elements, at) =>
      so_far + count_at(text, symbol_end(text, at))
    '(' => 0
    ')' => atoms_of(tally, text, elements, innermost_opener(text, at))
      + so_far * count_at(text, size)
    else => so_far
  }
}

// Whether the bare symbol at `at` adds to this tally.
spec fn counts_symbol(tally: Tally, text: [u8], elements: [Element], at: Int) -> Bool {
  require 0 <= at < text.size

  match tally {
    :element(element) => element_at(text, elements, at) == element
    :atom(atom) => element_at(text, elements, at) == atom.element and atom.label is none
  }
}

spec fn counts_label(tally: Tally, text: [u8], elements: [Element], start: Int) -> Bool {
  require 0 <= start < text.size

  match tally {
    :element(element) => label_element(text, elements, start) == element
    :atom(atom) => is_label_at(atom, text, elements, start)
  }
}

// Whether `atoms` has those counts, and lists nothing that has none.
pub spec fn is_count_of(atoms: Composition, text: [u8], elements: [Element], size: Int) -> Bool {
  0 <= size <= text.size and are_positive(atoms) and every tally: Tally {
    number_in(atoms, tally) == atoms_of(tally, text, elements, size)
  }
}

pub spec data Spot { kind: MistakeKind, start: Int, end: Int }

spec fn spot(kind: MistakeKind, start: Int, end: Int) -> Spot? { Spot { kind, start, end } }

// The mistake that a reader meets first, going right from `at`.
pub spec fn first_mistake(text: [u8], elements: [Element], at: Int) -> Spot? {
  require 0 <= at <= text.size
  decreases text.size - at

  if at < text.size {
    return mistake_at(text, elements, at) else first_mistake(text, elements, at + 1)
  }

  if at == 0 { return spot(:empty_formula, 0, 0) }
  if place(text, at) is not :outside { return spot(:unexpected_end, at, at) }
  open = innermost_opener(text, at)
  if depth(text, at) > 0 { spot(:unclosed_group, open, open + 1) } else { none }
}

spec fn mistake_at(text: [u8], elements: [Element], at: Int) -> Spot? {
  require 0 <= at < text.size

  is_outside = place(text, at) is :outside
  match text[at] {
    'A'..='Z' if fits(text, at) => {
      end = symbol_end(text, at)
      if element_at(text, elements, at) is none { return spot(:unknown_element, at, end) }
      if not is_outside { return none }
      count_mistake(text, at, end, has_too_many(text, elements, at + 1))
    }
    ']' if fits(text, at) => {
      start = label_start(text, at)
      if misfit_at(text, elements, start) is some(kind) { return spot(kind, start, at + 1) }
      count_mistake(text, start, at + 1, has_too_many(text, elements, at + 1))
    }
    ')' if is_outside => {
      if at == 0 or depth(text, at) == 0 { return spot(:unopened_group, at, at + 1) }
      if text[at - 1] == '(' { return spot(:empty_group, at - 1, at + 1) }
      count_mistake(text, innermost_opener(text, at), at + 1, has_too_many(text, elements, at + 1))
    }
    else => if fits(text, at) { none } else { unexpected_at(text, at) }
  }
}

pub spec fn unexpected_at(text: [u8], at: Int) -> Spot? {
  require 0 <= at <= text.size

  if at == text.size { return spot(:unexpected_end, at, at) }
  spot(:unexpected_character, at, at + if utf8_whole(text, at) { utf8_width(text[at]) } else { 1 })
}

// What's wrong with the count of the symbol, label or group at `start..end`.
spec fn count_mistake(text: [u8], start: Int, end: Int, is_too_many: Bool) -> Spot? {
  require 0 <= end <= text.size

  if end < text.size and text[end] == '0' { return spot(:bad_count, end, count_end(text, end)) }
  if is_too_many { spot(:too_many_atoms, start, count_end(text, end)) } else { none }
}

spec fn has_too_many(text: [u8], elements: [Element], size: Int) -> Bool {
  require 0 <= size <= text.size

  any tally: Tally { atoms_of(tally, text, elements, size) >= 1 << 63 }
}

pub spec fn points_to(mistake: Mistake, expected: Spot?) -> Bool {
  expected == spot(mistake.kind, mistake.start, mistake.start + mistake.size)
}
