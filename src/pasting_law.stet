// The proofs that spaces change no peak, and are never ignored where that would be a guess.

part of isotopes

// Whenever pasted text has peaks, the same text without its blanks has them too.
pub proof fn spaces_change_no_peak(
  formula: [u8],
  ion: [u8],
  bare_formula: [u8],
  bare_ion: [u8],
  elements: [Element],
  settings: Settings,
) {
  require bare_formula == pasting.without_blanks(formula)
    and bare_ion == pasting.without_blanks(ion)
  claim if predict(formula, elements, settings) returns cluster {
    predict(bare_formula, elements, settings) returns expected and identical(cluster, expected)
  }

  claim if predict_ion(formula, ion, elements, settings) returns cluster {
    predict_ion(bare_formula, bare_ion, elements, settings) returns expected
      and identical(cluster, expected)
  }

  accepted_text_keeps_no_blank(formula, ion, elements, settings)
  pasting.only_blanks_are_dropped(formula, formula.size)
  pasting.only_blanks_are_dropped(ion, ion.size)
  prove tidy(bare_formula) == bare_formula and tidy(bare_ion) == bare_ion
}

// Text such as CuSO4 5H2O or C o never gets the peaks of CuSO45H2O or Co.
pub proof fn spaces_join_nothing(
  formula: [u8],
  ion: [u8],
  elements: [Element],
  settings: Settings,
) {
  claim if predict(formula, elements, settings) returns _ { not pasting.has_split_word(formula) }
  claim if predict_ion(formula, ion, elements, settings) returns _ {
    not pasting.has_split_word(formula) and not pasting.has_split_word(ion)
  }

  accepted_text_keeps_no_blank(formula, ion, elements, settings)
  pasting.split_word_keeps_a_blank(formula)
  pasting.split_word_keeps_a_blank(ion)  // An ion goes the same way.
}

// Text such as NaCl 2 H2O never gets peaks.
pub proof fn counts_are_written_one_way(
  formula: [u8],
  ion: [u8],
  elements: [Element],
  settings: Settings,
) {
  claim if predict(formula, elements, settings) returns _ { not pasting.is_mixed_formula(formula) }
  claim if predict_ion(formula, ion, elements, settings) returns _ {
    not pasting.is_mixed_formula(formula) and not pasting.has_mixed_counts(ion)
  }

  accepted_text_keeps_no_blank(formula, ion, elements, settings)
  pasting.mixed_formula_has_mixed_counts(formula)
  pasting.mixed_counts_keep_a_blank(formula)
  pasting.mixed_counts_keep_a_blank(ion)  // An ion goes the same way.
}

proof fn accepted_text_keeps_no_blank(
  formula: [u8],
  ion: [u8],
  elements: [Element],
  settings: Settings,
) {
  claim if predict(formula, elements, settings) returns _ {
    not all_kept(formula).any(parser.is_blank)
  }

  claim if predict_ion(formula, ion, elements, settings) returns _ {
    not all_kept(formula).any(parser.is_blank) and not all_kept(ion).any(parser.is_blank)
  }

  parser.formula_has_no_blank(all_kept(formula))
  if parser.parse(tidy(formula), elements) returns molecule
      and ions.parse(tidy(ion), molecule, elements) returns parsed_ion {
    ions.ion_has_no_blank(parsed_ion, all_kept(ion), molecule, elements)
  }
}
