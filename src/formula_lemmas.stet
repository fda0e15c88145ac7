// The steps from the parser, which reads a term at a time, to its rules, which go a byte at a time.

part of formula

// Whether nothing that's counted or checked lies in `start..end`.
spec fn changes_nothing(text: [u8], elements: [Element], start: Int, end: Int) -> Bool {
  0 <= start <= end <= text.size
    and depth(text, end) == depth(text, start)
    and (every level in 0..depth(text, start) {
      opener(text, end, level) == opener(text, start, level)
    })
    and (every tally: Tally {
      atoms_of(tally, text, elements, end) == atoms_of(tally, text, elements, start)
    })
    and first_mistake(text, elements, end) == first_mistake(text, elements, start)
    and every at in start..end { is_sound_at(text, at) }
}

// Whether the term whose capital, `]` or `)` is at `at` goes on to `end`, and no further.
spec fn is_term_end(text: [u8], at: Int, end: Int) -> Bool {
  0 <= at < end <= text.size
    and (every i in at + 1..end { text[i] is 'a'..='z' | '0'..='9' and follows(text, i) })
    and (end == text.size or text[end] is not '0'..='9')
    and (end == text.size or text[end] is not 'a'..='z' or not follows(text, end))
}

// The small letters and digits at the end of a term were all accounted for before them.
proof fn tail_changes_nothing(text: [u8], elements: [Element], start: Int, end: Int) {
  require 0 <= start <= end <= text.size and place(text, start) is :outside
  require every at in start..end { text[at] is 'a'..='z' | '0'..='9' and follows(text, at) }
  claim changes_nothing(text, elements, start, end) and place(text, end) is :outside
  decreases end

  if start < end { tail_changes_nothing(text, elements, start, end - 1) }
}

// Whether a label goes on through `start..end`, with no capital but that of a known element.
spec fn stays_in_label(text: [u8], elements: [Element], start: Int, end: Int) -> Bool {
  0 <= start <= end <= text.size and every at in start..end {
    place(text, at + 1) is not :outside | :lost
      and (text[at] is not 'A'..='Z' or element_at(text, elements, at) is not none)
  }
}

// The same, for what follows the label's symbol.
spec fn is_figure_part(text: [u8], start: Int, end: Int) -> Bool {
  0 <= start <= end <= text.size and every at in start..end {
    place(text, at + 1) is not :outside | :lost and text[at] is not 'A'..='Z'
  }
}

// Whether `start..end` is a whole label with no mistake, which stands for this atom.
spec fn is_label(atom: Atom, text: [u8], elements: [Element], start: Int, end: Int) -> Bool {
  0 <= start < end - 1
    and end <= text.size
    and changes_nothing(text, elements, start, end - 1)
    and label_start(text, end - 1) == start
    and text[end - 1] == ']'
    and place(text, end - 1) is :symbol | :percent
    and misfit_at(text, elements, start) is none
    and is_label_at(atom, text, elements, start)
}

spec fn opens_label(text: [u8], start: Int) -> Bool {
  0 <= start < text.size - 1
    and place(text, start) is :outside
    and text[start] == '['
    and text[start + 1] is '0'..='9'
}

// A label is accounted for at its `]`.
proof fn label_changes_nothing(text: [u8], elements: [Element], start: Int, end: Int) {
  require opens_label(text, start) and start < end and stays_in_label(text, elements, start, end)
  claim changes_nothing(text, elements, start, end) and label_start(text, end) == start
  claim place(text, end) is not :outside | :lost
  decreases end

  if start + 1 < end { label_changes_nothing(text, elements, start, end - 1) }
}

// Digits or small letters that begin in a label leave the reader where the first of them did.
proof fn run_keeps_place(text: [u8], start: Int, end: Int) {
  require 0 <= start <= end <= text.size
  require every at in start..end {
    place_after(place(text, start), text[at]) == place(text, start)
  }

  claim every at in start..=end { place(text, at) == place(text, start) }
  decreases end

  if start < end { run_keeps_place(text, start, end - 1) }
}

proof fn count_is_positive(count: [u8]) {
  require count.size > 0 and count[0] is '1'..='9'
  claim value_of_digits(count, 10) >= 1
  decreases count.size

  if count.size > 1 { count_is_positive(count[..count.size - 1]) }
}

pub spec fn is_blank(byte: u8) -> Bool { byte is ' ' | '\t' | '\r' | '\n' }

pub proof fn formula_has_no_blank(text: [u8]) {
  claim if is_well_formed(text) { not text.any(is_blank) }
}
