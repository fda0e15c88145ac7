// Which bytes of a pasted text are ignored, and which texts must never get peaks. The claims are
// stated in these terms, so a reader has to trust them. Only claims use this.

part of pasting

spec fn is_in_margin(text: [u8], at: Int) -> Bool {
  require 0 <= at < text.size

  (every i in 0..=at { is_blank(text[i]) }) or every i in at..text.size { is_blank(text[i]) }
}

// Whether the spaces from `at` split a number or a symbol, or set a count against the next term.
spec fn is_misleading(text: [u8], at: Int) -> Bool {
  require 0 <= at < text.size

  next = text.skip(at, spaces)
  if at == 0 or next == text.size { return false }
  match text[at - 1] {
    '0'..='9' => text[next] is '0'..='9'
    'A'..='Z' | 'a'..='z' => text[next] is 'a'..='z' or is_leading_count(text, next)
    ')' | ']' => is_leading_count(text, next)
    else => false
  }
}

spec fn is_leading_count(text: [u8], at: Int) -> Bool {
  require 0 <= at <= text.size

  end = text.skip(at, digits)
  at < end < text.size and text[end] is 'A'..='Z' | '(' | '['
}

spec fn last_read(text: [u8], size: Int) -> LastRead {
  require 0 <= size <= text.size

  if size == 0 { :other } else { after(last_read(text, size - 1), text[size - 1]) }
}

// Whether a symbol, label or group ends just before `at`, so that a number there is its count.
spec fn can_take_count(text: [u8], at: Int) -> Bool {
  0 < at < text.size and text[at - 1] != ' ' and last_read(text, at) is :symbol | :label_or_group
}

spec fn is_touching_count(text: [u8], at: Int) -> Bool {
  can_take_count(text, at) and text[at] is '0'..='9'
}

spec fn is_gap_before_count(text: [u8], at: Int) -> Bool {
  can_take_count(text, at)
    and text[at] == ' '
    and text.get(text.skip(at, spaces)) is some('0'..='9')
}

// Whether this is the first gap before a count, in a text that also has a count with no gap.
spec fn is_mixed_counts_gap(text: [u8], at: Int) -> Bool {
  is_gap_before_count(text, at)
    and (every i in 0..at { not is_gap_before_count(text, i) })
    and any i in 0..text.size { is_touching_count(text, i) }
}

spec fn is_kept_byte(text: [u8], at: Int) -> Bool {
  require 0 <= at < text.size

  not is_in_margin(text, at)
    and (text[at] != ' ' or is_misleading(text, at) or is_mixed_counts_gap(text, at))
}

// What's kept of the first `size` bytes.
spec fn kept(text: [u8], size: Int) -> [u8] {
  require 0 <= size <= text.size
  claim result.size <= size

  if size == 0 { return [] }
  if is_kept_byte(text, size - 1) {
    kept(text, size - 1) + [text[size - 1]]
  } else {
    kept(text, size - 1)
  }
}

pub spec fn all_kept(text: [u8]) -> [u8] { kept(text, text.size) }

// Whether `mistake` covers the characters of `text` that `found` does of what's kept, and no
// ignored byte around them.
pub spec fn is_located(mistake: Mistake, found: Mistake, text: [u8]) -> Bool {
  (start, end) = (mistake.start, mistake.start + mistake.size)
  mistake.kind == found.kind
    and 0 <= start <= end <= text.size
    and kept(text, start).size == found.start
    and kept(text, end).size == found.start + found.size
    and (start == end or is_kept_byte(text, start))
    and (end == 0 or is_kept_byte(text, end - 1))
}

pub spec fn without_blanks(text: [u8]) -> [u8] { text.filter(byte => not is_blank(byte)) }

// Whether only spaces part two digits, or a letter and a small letter.
pub spec fn has_split_word(text: [u8]) -> Bool {
  any end in 0..text.size {
    any start in 1..end { is_split_at(text, start, end) }
  }
}

spec fn is_split_at(text: [u8], start: Int, end: Int) -> Bool {
  0 < start < end < text.size
    and (every at in start..end { text[at] == ' ' })
    and ((text[start - 1] is '0'..='9' and text[end] is '0'..='9')
      or (text[start - 1] is 'A'..='Z' | 'a'..='z' and text[end] is 'a'..='z'))
}

// Whether one count touches its symbol, label or group, and another is set apart from its own.
pub spec fn has_mixed_counts(text: [u8]) -> Bool {
  (any at in 0..text.size { is_touching_count(text, at) })
    and any at in 0..text.size { is_gap_before_count(text, at) }
}

// The same for a formula, without `after`. There, any number after a letter, `)` or `]` is a count.
pub spec fn is_mixed_formula(text: [u8]) -> Bool {
  (any at in 0..text.size { is_before_number(text, at) and text[at] != ' ' })
    and any at in 0..text.size { is_before_number(text, at) and text[at] == ' ' }
}

spec fn is_before_number(text: [u8], at: Int) -> Bool {
  0 < at < text.size
    and text[at - 1] is 'A'..='Z' | 'a'..='z' | ')' | ']'
    and text.get(text.skip(at, spaces)) is some('0'..='9')
}
