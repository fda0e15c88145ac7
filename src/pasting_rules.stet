// Which bytes of a pasted text are ignored, one at a time. Only claims use this.

part of pasting

spec fn is_in_margin(text: [u8], at: Int) -> Bool {
  require 0 <= at < text.size

  (every i in 0..=at { is_blank(text[i]) }) or every i in at..text.size { is_blank(text[i]) }
}

// Whether the spaces from `at` split a number or a symbol, or set a count against the next term.
spec fn is_misleading(text: [u8], at: Int) -> Bool {
  require 0 <= at < text.size

  next = text.skip(at, spaces)
  if at == 0 or next == text.size { return false }
  match text[at - 1] {
    '0'..='9' => text[next] is '0'..='9'
    'A'..='Z' | 'a'..='z' => text[next] is 'a'..='z' or is_leading_count(text, next)
    ')' | ']' => is_leading_count(text, next)
    else => false
  }
}

spec fn is_leading_count(text: [u8], at: Int) -> Bool {
  require 0 <= at <= text.size

  end = text.skip(at, digits)
  at < end < text.size and text[end] is 'A'..='Z' | '(' | '['
}

spec fn last_read(text: [u8], size: Int) -> LastRead {
  require 0 <= size <= text.size

  if size == 0 { :other } else { after(last_read(text, size - 1), text[size - 1]) }
}

// Whether a symbol, label or group ends just before `at`.
spec fn is_term_end(text: [u8], at: Int) -> Bool {
  0 < at < text.size and text[at - 1] != ' ' and last_read(text, at) is :symbol | :label_or_group
}

spec fn is_touching_count(text: [u8], at: Int) -> Bool {
  is_term_end(text, at) and text[at] is '0'..='9'
}

spec fn is_gap_before_count(text: [u8], at: Int) -> Bool {
  is_term_end(text, at) and text[at] == ' ' and text.get(text.skip(at, spaces)) is some('0'..='9')
}

// Whether this is the first gap before a count, in a text that also has a count with no gap.
spec fn is_odd_gap(text: [u8], at: Int) -> Bool {
  is_gap_before_count(text, at)
    and (every i in 0..at { not is_gap_before_count(text, i) })
    and any i in 0..text.size { is_touching_count(text, i) }
}

spec fn is_kept(text: [u8], at: Int) -> Bool {
  require 0 <= at < text.size

  not is_in_margin(text, at)
    and (text[at] != ' ' or is_misleading(text, at) or is_odd_gap(text, at))
}

// What's kept of the first `size` bytes.
spec fn kept(text: [u8], size: Int) -> [u8] {
  require 0 <= size <= text.size
  claim result.size <= size

  if size == 0 { return [] }
  if is_kept(text, size - 1) {
    kept(text, size - 1) + [text[size - 1]]
  } else {
    kept(text, size - 1)
  }
}

pub spec fn all_kept(text: [u8]) -> [u8] { kept(text, text.size) }

// Whether `mistake` covers the characters of `text` that `found` does of what's kept, and no
// ignored byte around them.
pub spec fn is_located(mistake: Mistake, found: Mistake, text: [u8]) -> Bool {
  (start, end) = (mistake.start, mistake.start + mistake.size)
  mistake.kind == found.kind
    and 0 <= start <= end <= text.size
    and kept(text, start).size == found.start
    and kept(text, end).size == found.start + found.size
    and (start == end or is_kept(text, start))
    and (end == 0 or is_kept(text, end - 1))
}

proof fn margin_adds_nothing(text: [u8], start: Int, end: Int) {
  require 0 <= start <= end <= text.size and every at in start..end { is_in_margin(text, at) }
  claim every at in start..=end { kept(text, at) == kept(text, start) }
  decreases end

  if start < end { margin_adds_nothing(text, start, end - 1) }
}

pub spec fn without_blanks(text: [u8]) -> [u8] { text.filter(byte => not is_blank(byte)) }

pub proof fn only_blanks_are_dropped(text: [u8], size: Int) {
  require 0 <= size <= text.size
  claim if not kept(text, size).any(is_blank) { kept(text, size) == without_blanks(text[..size]) }
  decreases size

  if size > 0 { only_blanks_are_dropped(text, size - 1) }
}

// Whether only spaces part two digits, or a letter and a small letter.
pub spec fn has_split_word(text: [u8]) -> Bool {
  any end in 0..text.size {
    any start in 1..end { is_split_at(text, start, end) }
  }
}

spec fn is_split_at(text: [u8], start: Int, end: Int) -> Bool {
  0 < start < end < text.size
    and (every at in start..end { text[at] == ' ' })
    and ((text[start - 1] is '0'..='9' and text[end] is '0'..='9')
      or (text[start - 1] is 'A'..='Z' | 'a'..='z' and text[end] is 'a'..='z'))
}

pub proof fn split_word_keeps_a_blank(text: [u8]) {
  claim if has_split_word(text) { all_kept(text).any(is_blank) }
}

pub spec fn has_mixed_counts(text: [u8]) -> Bool {
  (any at in 0..text.size { is_touching_count(text, at) })
    and any at in 0..text.size { is_gap_before_count(text, at) }
}

pub proof fn mixed_counts_keep_a_blank(text: [u8]) {
  claim if has_mixed_counts(text) { all_kept(text).any(is_blank) }

  first = range_list(0, text.size).find_where(at => is_gap_before_count(text, at))
  if has_mixed_counts(text) and first is some(gap) { prove is_kept(text, gap) }
}

// The same for a formula, without `after`. There, any number after a letter, `)` or `]` is a count.
pub spec fn is_mixed_formula(text: [u8]) -> Bool {
  (any at in 0..text.size { is_before_number(text, at) and text[at] != ' ' })
    and any at in 0..text.size { is_before_number(text, at) and text[at] == ' ' }
}

spec fn is_before_number(text: [u8], at: Int) -> Bool {
  0 < at < text.size
    and text[at - 1] is 'A'..='Z' | 'a'..='z' | ')' | ']'
    and text.get(text.skip(at, spaces)) is some('0'..='9')
}

pub proof fn mixed_formula_has_mixed_counts(text: [u8]) {
  claim if formula.is_well_formed(all_kept(text)) and is_mixed_formula(text) {
    has_mixed_counts(text)
  }

  if formula.is_well_formed(all_kept(text)) {
    prove every at in 0..text.size {
      if is_before_number(text, at) { is_term_end(text, at) }
    } by {
      number_follows_a_term(text, at)
    }
  }
}

proof fn number_follows_a_term(text: [u8], at: Int) {
  require formula.is_well_formed(all_kept(text))
  claim if is_before_number(text, at) { is_term_end(text, at) }

  if is_before_number(text, at) {
    next = text.skip(at, spaces)
    formula.formula_has_no_blank(all_kept(text))
    reads_as_the_parser(text, at)
    kept_is_a_start(text, at, text.size)
    kept_is_a_start(text, next + 1, text.size)
    spaces_add_nothing(text, at, next)
  }
}

proof fn spaces_add_nothing(text: [u8], start: Int, end: Int) {
  require 0 <= start <= end <= text.size and every at in start..end { text[at] == ' ' }
  require not all_kept(text).any(is_blank)
  claim kept(text, end) == kept(text, start)
  decreases end

  if start < end { spaces_add_nothing(text, start, end - 1) }
}

proof fn kept_is_a_start(text: [u8], size: Int, end: Int) {
  require 0 <= size <= end <= text.size
  claim kept(text, size).size <= kept(text, end).size
    and kept(text, size) == kept(text, end)[..kept(text, size).size]
  decreases end

  if size < end { kept_is_a_start(text, size, end - 1) }
}

// Whether `last` is what the parser has just read, after `size` bytes of a formula with no blanks.
spec fn agrees(last: LastRead, bare: [u8], size: Int) -> Bool {
  0 <= size <= bare.size and match formula.place(bare, size) {
    :outside => if size == 0 {
      last is :other
    } else {
      match bare[size - 1] {
        'A'..='Z' | 'a'..='z' => last is :symbol
        ')' | ']' => last is :label_or_group
        else => last is :other
      }
    }
    :bracket => last is :bracket
    else => last is :part_of_label
  }
}

proof fn reads_as_the_parser(text: [u8], size: Int) {
  require 0 <= size <= text.size and formula.is_well_formed(all_kept(text))
  claim (size > 0 and every i in size - 1..text.size { is_blank(text[i]) })
    or agrees(last_read(text, size), all_kept(text), kept(text, size).size)
  decreases size

  kept_is_a_start(text, size, text.size)
  if size > 0 { reads_as_the_parser(text, size - 1) }
}
