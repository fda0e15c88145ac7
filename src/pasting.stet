// Takes the spaces out of a formula or an ion that was pasted, such as C8 H10 N4 O2.

import ./formula { Mistake }

const blanks = ascii_set(" \t\r\n")
const spaces = ascii_set(" ")
const digits = ascii_set_where(c => c is '0'..='9')

// Returns the text without the bytes that are ignored. A blank that can't be ignored stays in, so
// the parser blames it in its turn, like any other stray character.
pub fn tidy(text: [u8]) -> List<u8> {
  (start, end) = inner_part(text)
  var tidied = List<u8>()
  tidied.reserve(end - start)
  for at in start..end {
    if not is_spare_space(text, at) { tidied.push(text[at]) }
  }

  tidied
}

// Moves a mistake that was found in `tidy(text)` to the same characters of `text`.
pub fn locate(found: Mistake, text: [u8]) -> Mistake {
  require found.start >= 0 and found.size >= 0

  end = end_of_kept(text, found.start + found.size)
  start = if found.size == 0 { end } else { end_of_kept(text, found.start + 1) - 1 }
  Mistake { kind: found.kind, start, size: end - start }
}

// Returns the size of the shortest start of the text that has `count` of the bytes that `tidy`
// keeps.
fn end_of_kept(text: [u8], count: Int) -> Size {
  if count == 0 { return 0 }

  (start, end) = inner_part(text)
  var kept = 0
  for at in start..end {
    if not is_spare_space(text, at) { kept += 1 }
    if kept == count { return at + 1 }
  }

  panic("a mistake is inside the text that it was found in")
}

// Returns where the text starts and ends, without the blanks around it.
fn inner_part(text: [u8]) -> (Size, Size) {
  last = text.find_last_where(byte => not blanks.has(byte)) else return (0, 0)
  (text.skip(0, blanks), last + 1)
}

fn is_spare_space(text: [u8], at: Size) -> Bool {
  require at < text.size

  text[at] == ' ' and (at == 0 or not is_guess_to_join(text[at - 1], text, at))
}

// Whether closing the gap at `at` would change what the text seems to say. Only a gap's first space
// can, so a long gap is scanned just once.
fn is_guess_to_join(before: u8, text: [u8], at: Size) -> Bool {
  require at < text.size

  if before == ' ' { return false }
  next = text.skip(at, spaces)
  match text.get(next) {
    // C o may be a slip for C O.
    some('a'..='z') => before.is_letter()

    // CuSO4 5H2O doesn't have 45 oxygens, and the 2 in NaCl 2H2O isn't the chlorine's.
    some('0'..='9') => before.is_digit()
      or (before is 'A'..='Z' | 'a'..='z' | ')' | ']'
        and text.get(text.skip(next, digits)) is some('A'..='Z' | '(' | '['))
    else => false
  }
}
