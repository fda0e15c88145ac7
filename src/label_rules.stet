// Which label some digits stand for, and when they stand for none. Only claims use this.

part of labels

pub spec data Written { mass_number: [u8], whole: [u8], decimals: [u8] }

pub spec fn are_digits(text: [u8]) -> Bool {
  text.size > 0 and every byte in text { byte is '0'..='9' }
}

spec fn has_mass_number(isotope: Isotope, written: Written) -> Bool {
  written.mass_number.size <= Size.max_items()
    and written.mass_number.to_float() is some(number)
    and isotope.mass.round() == number
}

pub spec fn misfit_of(written: Written, isotopes: [Isotope]) -> MistakeKind? {
  if every isotope in isotopes { not has_mass_number(isotope, written) } { return :unknown_isotope }
  are_several = any i in 0..isotopes.size {
    any j in 0..i {
      has_mass_number(isotopes[i], written) and has_mass_number(isotopes[j], written)
    }
  }

  if are_several { return :ambiguous_isotope }

  whole = value_of_digits(written.whole, 10)
  is_whole = every digit in written.decimals { digit == '0' }
  if whole == 100 and is_whole { return none }
  if whole >= 100 or (whole == 0 and is_whole) { return :bad_percentage }

  is_alone = every isotope in isotopes {
    has_mass_number(isotope, written) or isotope.abundance == 0.0
  }

  if is_alone { :no_other_isotope } else { none }
}

pub spec fn is_meant_by(label: Label, written: Written, isotopes: [Isotope]) -> Bool {
  isotopes.find_where(isotope => has_mass_number(isotope, written)) == label.isotope
    and label.figure.whole == value_of_digits(written.whole, 10)
    and label.figure.decimals == written.decimals.trim_end_chars("0")
}
