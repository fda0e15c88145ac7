// Reads a chemical formula, such as Ca3(PO4)2, and counts its atoms.
//
//     formula = term, { term }
//     term    = (symbol | "(", formula, ")"), [ count ]

import ./elements { Element }

pub table MistakeKind  | message: Str {
  empty_formula        | "the formula is empty"
  unexpected_character | "this character can't go here"
  unknown_element      | "this element isn't in the table"
  bad_count            | "a count can't begin with 0"
  too_many_atoms       | "this makes too many atoms to count"
  empty_group          | "these parentheses are empty"
  unopened_group       | "this parenthesis was never opened"
  unclosed_group       | "this parenthesis is never closed"
}

// What's wrong with a formula, and the bytes to underline, counting from 0. All that comes before
// them is ASCII, so `start` counts characters too.
pub data Mistake { kind: MistakeKind, start: Int, size: Int }

// The number of atoms of each element, by its index in the table.
pub type Composition = Map<Size, Int>

// A parenthesis that's still open, and the atoms that came before it at its own depth.
type OpenGroup { start: Size, before: Composition }

const small_letters = ascii_set_where(c => c is 'a'..='z')
const digits = ascii_set_where(c => c is '0'..='9')

// Fails at the first mistake that it meets, reading from the left. Open groups are kept in a list,
// since a recursion would let a deeply nested formula overflow the caller's stack.
pub fn parse(text: [u8], elements: [Element]) -> Composition fails Mistake {
  if text.is_empty() { fail mistake(:empty_formula, 0, 0) }

  var groups = List<OpenGroup>(), atoms = Composition(), at = 0
  while at < text.size {
    match text[at] {
      'A'..='Z' => {
        end = text.skip(at + 1, small_letters)
        element = elements.find_where(each => each.symbol == text[at..end])
          else fail mistake(:unknown_element, at, end)
        at = add_term(edit atoms, Map.of_pairs([(element, 1)]), text, at, end)
      }
      '(' => {
        groups.push(OpenGroup { start: at, before: replace(edit atoms, Composition()) })
        at += 1
      }
      ')' => {
        group = groups.pop() else fail mistake(:unopened_group, at, at + 1)
        if group.start == at - 1 { fail mistake(:empty_group, group.start, at + 1) }
        inside = replace(edit atoms, take group.before)
        at = add_term(edit atoms, inside, text, group.start, at + 1)
      }
      else => {
        size = if text.decode_char(at) is some((_, char_size)) { char_size } else { 1 }
        fail mistake(:unexpected_character, at, at + size)
      }
    }
  }

  if groups.last() is some(group) { fail mistake(:unclosed_group, group.start, group.start + 1) }
  atoms
}

// Adds the atoms of the symbol or group at `start..end`, times the count that follows it. Returns
// where that count ends.
fn add_term(edit atoms: Composition, term: Composition, text: [u8], start: Size, end: Size) -> Size
    fails Mistake {
  require start < end <= text.size

  count_end = text.skip(end, digits)

  // C02 is most likely a slip for CO2, so it mustn't be read as two carbons.
  if count_end > end and text[end] == '0' { fail mistake(:bad_count, end, count_end) }

  too_many = mistake(:too_many_atoms, start, count_end)
  count = if count_end == end {
    1
  } else {
    text[end..count_end].parse_digits(10) else fail too_many
  }

  for element, number in term {
    added = number.checked_mul(count) else fail too_many
    edit total = atoms.get_or_insert(element, 0)
    total = total.checked_add(added) else fail too_many
  }

  count_end
}

fn mistake(kind: MistakeKind, start: Size, end: Size) -> Mistake {
  Mistake { kind, start, size: end - start }
}
