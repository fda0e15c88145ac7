// Takes the spaces out of a formula or an ion that was pasted, such as C8 H10 N4 O2.
//
// A gap is a run of spaces. It keeps its first space if closing it would be a guess, which is when:
// - it splits a number or a symbol, as in C1 2 or C o
// - it comes before a count that touches the next term, as in NaCl 2H2O
// - the text has mixed counts, some touching and some not, and it's the first gap before one

part pasting_rules, pasting_lemmas

import ./formula { Mistake, is_blank }

const blanks = ascii_set(" \t\r\n")
const spaces = ascii_set(" ")
const digits = ascii_set_where(c => c is '0'..='9')

// Returns the text without the bytes that are ignored. A blank that can't be ignored stays in, so
// the parser blames it in its turn, like any other stray character.
pub fn tidy(text: [u8]) -> List<u8> {
  claim result == all_kept(text)

  // Text with no blanks is read just as it is.
  claim if not text.any(is_blank) { result == text }

  sieve = Sieve(text)
  var tidied = List<u8>()
  tidied.reserve(sieve.end - sieve.start)
  for at in sieve.start..sieve.end {
    invariant tidied == kept(text, at)
    invariant if not text.any(is_blank) { tidied == text[..at] }

    if sieve.keeps(text, at) { tidied.push(text[at]) }
  }

  tidied
}

// Moves a mistake that was found in `tidy(text)` to the same characters of `text`.
pub fn locate(found: Mistake, text: [u8]) -> Mistake {
  proved require 0 <= found.start <= found.start + found.size <= all_kept(text).size
  claim is_located(result, found, text)
  claim if not text.any(is_blank) { result == found }

  sieve = Sieve(text)
  end = sieve.end_of_kept(text, found.start + found.size)
  start = if found.size == 0 { end } else { sieve.end_of_kept(text, found.start + 1) - 1 }
  Mistake { kind: found.kind, start, size: end - start }
}

// What has to be known of a whole text to tell which of its bytes are kept. None is kept outside
// `start..end`.
type Sieve { start: Size, end: Size, mixed_counts_gap: Size? }

fn Sieve.new(text: [u8]) -> Sieve {
  claim result.is_for(text)

  (start, end) = inner_part(text)

  // Nothing is kept of the blanks before the text, or of those after it.
  proof margin_adds_nothing(text, 0, start)
  proof margin_adds_nothing(text, end, text.size)
  Sieve { start, end, mixed_counts_gap: find_mixed_counts_gap(text) }
}

fn Sieve.keeps(self, text: [u8], at: Size) -> Bool {
  proved require @is_for(text) and @start <= at < @end
  claim result == is_kept_byte(text, at)

  text[at] != ' ' or @mixed_counts_gap == at or is_guess_to_join(text, at)
}

// Returns the size of the shortest start of the text that has `count` kept bytes.
fn Sieve.end_of_kept(self, text: [u8], count: Int) -> Size {
  proved require @is_for(text) and 0 <= count <= all_kept(text).size
  claim result <= text.size and kept(text, result).size == count
  claim result == 0 or is_kept_byte(text, result - 1)
  claim every size in 0..result { kept(text, size).size < count }
  claim if not text.any(is_blank) { result == count }
  claim never panics

  if count == 0 { return 0 }

  var seen = 0
  for at in @start..@end {
    invariant seen == kept(text, at).size and seen < count
    invariant if not text.any(is_blank) { seen == at }

    if @keeps(text, at) { seen += 1 }
    if seen == count { return at + 1 }
  }

  panic("a mistake is inside the text that it was found in")
}

// Returns where the text starts and ends, without the blanks around it.
fn inner_part(text: [u8]) -> (Size, Size) {
  claim result.0 <= result.1 <= text.size
  claim every at in 0..text.size { is_in_margin(text, at) == (at < result.0 or at >= result.1) }

  last = text.find_last_where(byte => not blanks.has(byte)) else return (0, 0)
  (text.skip(0, blanks), last + 1)
}

// Whether the bytes beside the space at `at` show that closing its gap would be a guess.
fn is_guess_to_join(text: [u8], at: Size) -> Bool {
  require at < text.size
  claim if text[at] == ' ' { result == is_misleading(text, at) }

  // Only a gap's first space is kept, so a long gap is scanned just once.
  if at == 0 or text[at - 1] == ' ' { return false }
  (before, next) = (text[at - 1], text.skip(at, spaces))
  match text.get(next) {
    // C o may be a slip for C O.
    some('a'..='z') => before.is_letter()

    // CuSO4 5H2O doesn't have 45 oxygens, and the 2 in NaCl 2H2O isn't the chlorine's. A number
    // that touches a term can't be an ion's charge, so the one byte before it shows whether it's a
    // count.
    some('0'..='9') => before.is_digit()
      or (before is 'A'..='Z' | 'a'..='z' | ')' | ']'
        and text.get(text.skip(next, digits)) is some('A'..='Z' | '(' | '['))
    else => false
  }
}

// Returns the first gap between a symbol, label or group and its count, if another count touches
// its own. The 2 in NaCl 2 H2O can't be taken for the chlorine's, though the 8 in C 8 H 10 is.
//
// This looks at every number, so one byte isn't enough here: a `]` comes before the count in [2H]2,
// and before the charge in [M]2+. So it follows the grammar. That only disagrees with
// `is_guess_to_join` in misspelled text, such as [M 2H]+, where a change would blame another byte.
fn find_mixed_counts_gap(text: [u8]) -> Size? {
  claim every at in 0..text.size { (result == at) == is_mixed_counts_gap(text, at) }

  var last = LastRead.other, first_gap: Size? = none, does_any_touch = false
  for at, byte in text {
    invariant last == last_read(text, at)
    invariant does_any_touch == any i in 0..at { is_touching_count(text, i) }
    invariant if first_gap is some(gap) { gap < at and is_gap_before_count(text, gap) }
    invariant every i in 0..(first_gap else at) { not is_gap_before_count(text, i) }

    if last is :symbol | :label_or_group
        and text[at - 1] != ' '
        and text.get(text.skip(at, spaces)) is some('0'..='9') {
      if byte != ' ' { does_any_touch = true } else if first_gap is none { first_gap = at }
    }

    last = after(last, byte)
  }

  if does_any_touch { first_gap } else { none }
}

// Just enough of the grammar to tell a count from a label's own numbers, and from an ion's. An ion
// such as [2M+H]+ starts as a label does, up to its first sign.
type LastRead = symbol | label_or_group | bracket | part_of_label | other

table after(last: LastRead, byte: u8) -> LastRead {
  _              | ' '        => last
  _              | '['        => :bracket
  :bracket       | 'M'        => :other
  :bracket       | '0'..='9'  => :part_of_label
  :part_of_label | '+' or '-' => :other
  :part_of_label | ']'        => :label_or_group
  :part_of_label | _          => :part_of_label
  _              | ')'        => :label_or_group
  _              | 'A'..='Z'  => :symbol
  :symbol        | 'a'..='z'  => :symbol
  _              | _          => :other
}
