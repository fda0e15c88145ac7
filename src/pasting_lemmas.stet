// The steps from the rules for pasted text to the claims in pasting.stet and pasting_law.stet. The
// prover checks them, so a reader needn't.

part of pasting

// Whether this is the sieve that was made from this text.
spec fn Sieve.is_for(self, text: [u8]) -> Bool {
  @start <= @end <= text.size
    and (every at in 0..text.size { is_in_margin(text, at) == (at < @start or at >= @end) })
    and (every at in 0..text.size { (@mixed_counts_gap == at) == is_mixed_counts_gap(text, at) })
    and (every at in 0..=@start { kept(text, at) == [] })
    and kept(text, @end) == all_kept(text)
}

proof fn margin_adds_nothing(text: [u8], start: Int, end: Int) {
  require 0 <= start <= end <= text.size and every at in start..end { is_in_margin(text, at) }
  claim every at in start..=end { kept(text, at) == kept(text, start) }
  decreases end

  if start < end { margin_adds_nothing(text, start, end - 1) }
}

pub proof fn only_blanks_are_dropped(text: [u8], size: Int) {
  require 0 <= size <= text.size
  claim if not kept(text, size).any(is_blank) { kept(text, size) == without_blanks(text[..size]) }
  decreases size

  if size > 0 { only_blanks_are_dropped(text, size - 1) }
}

pub proof fn split_word_keeps_a_blank(text: [u8]) {
  claim if has_split_word(text) { all_kept(text).any(is_blank) }
}

pub proof fn mixed_counts_keep_a_blank(text: [u8]) {
  claim if has_mixed_counts(text) { all_kept(text).any(is_blank) }

  first = range_list(0, text.size).find_where(at => is_gap_before_count(text, at))
  if has_mixed_counts(text) and first is some(gap) { prove is_kept_byte(text, gap) }
}

pub proof fn mixed_formula_has_mixed_counts(text: [u8]) {
  claim if formula.is_well_formed(all_kept(text)) and is_mixed_formula(text) {
    has_mixed_counts(text)
  }

  if formula.is_well_formed(all_kept(text)) {
    prove every at in 0..text.size {
      if is_before_number(text, at) { can_take_count(text, at) }
    } by {
      number_follows_a_term(text, at)
    }
  }
}

proof fn number_follows_a_term(text: [u8], at: Int) {
  require formula.is_well_formed(all_kept(text))
  claim if is_before_number(text, at) { can_take_count(text, at) }

  if is_before_number(text, at) {
    next = text.skip(at, spaces)
    formula.formula_has_no_blank(all_kept(text))
    reads_as_the_parser(text, at)
    kept_is_a_start(text, next + 1, text.size)
    spaces_add_nothing(text, at, next)
  }
}

proof fn spaces_add_nothing(text: [u8], start: Int, end: Int) {
  require 0 <= start <= end <= text.size and every at in start..end { text[at] == ' ' }
  require not all_kept(text).any(is_blank)
  claim kept(text, end) == kept(text, start)
  decreases end

  if start < end { spaces_add_nothing(text, start, end - 1) }
}

proof fn kept_is_a_start(text: [u8], size: Int, end: Int) {
  require 0 <= size <= end <= text.size
  claim kept(text, size).size <= kept(text, end).size
    and kept(text, size) == kept(text, end)[..kept(text, size).size]
  decreases end

  if size < end { kept_is_a_start(text, size, end - 1) }
}

// Whether `last` is what the parser has just read, after `size` bytes of a formula with no blanks.
spec fn agrees(last: LastRead, bare: [u8], size: Int) -> Bool {
  0 <= size <= bare.size and match formula.place(bare, size) {
    :outside => if size == 0 {
      last is :other
    } else {
      match bare[size - 1] {
        'A'..='Z' | 'a'..='z' => last is :symbol
        ')' | ']' => last is :label_or_group
        else => last is :other
      }
    }
    :bracket => last is :bracket
    else => last is :part_of_label
  }
}

proof fn reads_as_the_parser(text: [u8], size: Int) {
  require 0 <= size <= text.size and formula.is_well_formed(all_kept(text))
  claim (size > 0 and every i in size - 1..text.size { is_blank(text[i]) })
    or agrees(last_read(text, size), all_kept(text), kept(text, size).size)
  decreases size

  kept_is_a_start(text, size, text.size)
  if size > 0 { reads_as_the_parser(text, size - 1) }
}
