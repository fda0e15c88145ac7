// Reads a chemical formula, such as Ca3(PO4)2, and counts its atoms.
//
//     formula = term, { term }
//     term    = (symbol | "(", formula, ")"), [ count ]

import ./elements { Element }

pub table MistakeKind  | message: Str {
  empty_formula        | "the formula is empty"
  unexpected_character | "this character can't go here"
  unknown_element      | "this element isn't in the table"
  bad_count            | "a count can't begin with 0"
  too_many_atoms       | "this makes too many atoms to count"
  empty_group          | "these parentheses are empty"
  unopened_group       | "this parenthesis was never opened"
  unclosed_group       | "this parenthesis is never closed"
}

// What's wrong with a formula, and the bytes to underline, counting from 0. All that comes before
// them is ASCII, so `start` counts characters too.
pub data Mistake { kind: MistakeKind, start: Int, size: Int }

// The number of atoms of each element, by its index in the table.
pub type Composition = Map<Size, Int>

// A parenthesis that's still open, and the atoms that came before it at its own depth.
type OpenGroup { start: Size, before: Composition }

const small_letters = ascii_set_where(c => c is 'a'..='z')
const digits = ascii_set_where(c => c is '0'..='9')

// The grammar again, as what each byte may follow.
spec fn fits(text: [u8], at: Int) -> Bool {
  require 0 <= at < text.size

  before: u8 = if at == 0 { '(' } else { text[at - 1] }
  match text[at] {
    'A'..='Z' | '(' => true
    'a'..='z' => before is 'A'..='Z' | 'a'..='z'
    '0' => before is '0'..='9'
    '1'..='9' | ')' => before != '('
    else => false
  }
}

// How many groups are open after the first `size` bytes.
spec fn depth(text: [u8], size: Int) -> Int {
  require 0 <= size <= text.size

  if size == 0 { return 0 }
  depth(text, size - 1) + Int(text[size - 1] == '(') - Int(text[size - 1] == ')')
}

proof fn depth_is_kept(text: [u8], start: Int, end: Int) {
  require 0 <= start <= end <= text.size
  require every at in start..end { text[at] is not '(' | ')' }
  claim depth(text, end) == depth(text, start)
  decreases end

  if start < end { depth_is_kept(text, start, end - 1) }
}

spec fn is_sound_at(text: [u8], at: Int) -> Bool {
  require 0 <= at < text.size

  fits(text, at) and (text[at] != ')' or depth(text, at) > 0)
}

pub spec fn is_well_formed(text: [u8]) -> Bool {
  text.size > 0
    and depth(text, text.size) == 0
    and every at in 0..text.size { is_sound_at(text, at) }
}

// Whether the mistake is really there, in the bytes that it points to.
pub spec fn is_true_of(mistake: Mistake, text: [u8], elements: [Element]) -> Bool {
  (start, end) = (mistake.start, mistake.start + mistake.size)
  if mistake.kind is :empty_formula { return text.size == 0 and start == 0 and end == 0 }
  if not 0 <= start < end <= text.size { return false }

  match mistake.kind {
    :unexpected_character => not fits(text, start)
    :unknown_element => text[start] is 'A'..='Z'
      and (every at in start + 1..end { text[at] is 'a'..='z' })
      and (end == text.size or text[end] is not 'a'..='z')
      and every element in elements { element.symbol != text[start..end] }
    :bad_count => text[start] == '0' and not fits(text, start)
    :empty_group => end == start + 2 and text[start] == '(' and text[start + 1] == ')'
    :unopened_group => text[start] == ')' and depth(text, start) == 0
    :unclosed_group => text[start] == '(' and depth(text, text.size) > 0
    :empty_formula | :too_many_atoms => true
  }
}

// Fails at the first mistake that it meets, reading from the left. Open groups are kept in a list,
// since a recursion would let a deeply nested formula overflow the caller's stack.
pub fn parse(text: [u8], elements: [Element]) -> Composition fails Mistake {
  claim if succeeds { is_well_formed(text) }
  claim if fails found { is_true_of(found, text, elements) }
  claim never panics
  claim terminates

  if text.is_empty() { fail mistake(:empty_formula, 0, 0) }

  var groups = List<OpenGroup>(), atoms = Composition(), at = 0
  while at < text.size {
    invariant 0 <= at <= text.size and groups.size == depth(text, at)
    invariant every i in 0..at { is_sound_at(text, i) }
    invariant every group in groups { group.start < at and text[group.start] == '(' }
    invariant if at > 0 and text[at - 1] == '(' {
      groups.size > 0 and groups[groups.size - 1].start == at - 1
    }

    invariant if 0 < at < text.size and text[at - 1] != '(' { text[at] is not '0'..='9' }
    invariant if 0 < at < text.size and text[at - 1] is 'A'..='Z' | 'a'..='z' {
      text[at] is not 'a'..='z'
    }

    spec start = at
    match text[at] {
      'A'..='Z' => {
        end = text.skip(at + 1, small_letters)
        element = elements.find_where(each => each.symbol == text[at..end])
          else fail mistake(:unknown_element, at, end)
        at = add_term(edit atoms, Map.of_pairs([(element, 1)]), text, at, end)
        proof depth_is_kept(text, start, at)
      }
      '(' => {
        groups.push(OpenGroup { start: at, before: replace(edit atoms, Composition()) })
        at += 1
      }
      ')' => {
        group = groups.pop() else fail mistake(:unopened_group, at, at + 1)
        if group.start == at - 1 { fail mistake(:empty_group, group.start, at + 1) }
        inside = replace(edit atoms, take group.before)
        at = add_term(edit atoms, inside, text, group.start, at + 1)
        proof depth_is_kept(text, start + 1, at)
      }
      else => {
        size = if text.decode_char(at) is some((_, char_size)) { char_size } else { 1 }
        fail mistake(:unexpected_character, at, at + size)
      }
    }
  }

  if groups.last() is some(group) { fail mistake(:unclosed_group, group.start, group.start + 1) }
  atoms
}

// Adds the atoms of the symbol or group at `start..end`, times the count that follows it. Returns
// where that count ends.
fn add_term(edit atoms: Composition, term: Composition, text: [u8], start: Size, end: Size) -> Size
    fails Mistake {
  require start < end <= text.size
  proved require text[end - 1] != '(' and text[end - 1] is not '0'..='9'
  claim if succeeds { end <= result <= text.size }
  claim if succeeds {
    every at in end..result { text[at] is '0'..='9' and fits(text, at) }
  }

  claim if succeeds and result < text.size { text[result] is not '0'..='9' }
  claim if fails found {
    found.kind is :bad_count | :too_many_atoms and is_true_of(found, text, [])
  }

  count_end = text.skip(end, digits)

  // C02 is most likely a slip for CO2, so it mustn't be read as two carbons.
  if count_end > end and text[end] == '0' { fail mistake(:bad_count, end, count_end) }

  too_many = mistake(:too_many_atoms, start, count_end)
  count = if count_end == end {
    1
  } else {
    text[end..count_end].parse_digits(10) else fail too_many
  }

  for element, number in term {
    added = number.checked_mul(count) else fail too_many
    edit total = atoms.get_or_insert(element, 0)
    total = total.checked_add(added) else fail too_many
  }

  count_end
}

fn mistake(kind: MistakeKind, start: Size, end: Size) -> Mistake {
  Mistake { kind, start, size: end - start }
}
