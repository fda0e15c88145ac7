// What an isotope label such as [13C:99.5%] means. formula.stet reads its spelling.

part label_rules

import ./elements { Isotope, in_order }
import ./formula { MistakeKind }

// A label's parts as they're written, in digits. With no figure, `whole` is 100.
pub data Spelling { mass_number: [u8], whole: [u8], decimals: [u8] }

// A percentage, whose decimals have no zeros at their end. It's kept as digits because rounding
// would make some different figures equal, and would lose a tiny rest.
pub data Figure { whole: Int, decimals: List<u8> }

// `isotope` is an index in the element's isotopes, as the caller lists them.
pub data Label { isotope: Size, figure: Figure }

// The table hasn't been checked yet, so its numbers may be anything.
pub fn label_of(spelling: Spelling, isotopes: [Isotope]) -> Label fails MistakeKind {
  proved require are_digits(spelling.whole)
  spec written = Written {
    mass_number: spelling.mass_number,
    whole: spelling.whole,
    decimals: spelling.decimals,
  }

  claim if succeeds {
    misfit_of(written, isotopes) is none and is_meant_by(result, written, isotopes)
  }

  claim if fails kind { misfit_of(written, isotopes) == kind }

  mass_number = spelling.mass_number.to_float() else fail :unknown_isotope
  isotope = isotopes.find_where(each => each.mass.round() == mass_number) else fail :unknown_isotope
  if isotopes[isotope + 1..].any(each => each.mass.round() == mass_number) {
    fail :ambiguous_isotope
  }

  whole = spelling.whole.parse_digits(10) else fail :bad_percentage
  decimals = spelling.decimals.trim_end_chars("0")
  is_in_range = if decimals.is_empty() { 0 < whole <= 100 } else { whole < 100 }
  if not is_in_range { fail :bad_percentage }
  if whole < 100 and others_of(isotopes, isotope).is_empty() { fail :no_other_isotope }
  Label { isotope, figure: Figure { whole, decimals } }
}

// A bad abundance counts as some, so that it's blamed on the table and not on the label.
fn others_of(isotopes: [Isotope], isotope: Size) -> List<Isotope> {
  require isotope < isotopes.size

  (isotopes[..isotope] + isotopes[isotope + 1..]).filter(other => other.abundance != 0.0)
}

// Returns the isotopes that a labeled atom can be, lightest first, with abundances that add up to
// 1. `isotopes` are those of an element that has been checked.
pub fn labeled_isotopes(label: Label, isotopes: [Isotope]) -> List<Isotope> {
  require label.isotope < isotopes.size
  claim not result.is_empty()

  (share, rest) = label.figure.fractions()
  var chosen: List<Isotope> = [Isotope { mass: isotopes[label.isotope].mass, abundance: share }]
  if label.figure.whole < 100 {
    others = in_order(others_of(isotopes, label.isotope))
    total = others.sum(other => other.abundance)
    chosen.append(others.map(other => Isotope {
      ..other,
      abundance: other.abundance / total * rest,
    }))
  }

  chosen.sorted_by(isotope => isotope.mass)
}

// Returns the figure and what it leaves of 100, as fractions. The rest is worked out from the
// digits too, since subtracting from 1 would round a small one away.
fn Figure.fractions(self) -> (F64, F64) {
  var share = 0.0, rest = 1.0
  for byte in reverse @decimals {
    digit = F64(Int(byte) - '0')
    share = (digit + share) / 10.0
    rest = (9.0 - digit + rest) / 10.0
  }

  ((F64(@whole) + share) / 100.0, (99.0 - F64(@whole) + rest) / 100.0)
}
