// The caller's table of elements, and the checks on it.

// The mass is in daltons, and the abundance is a fraction from 0 to 1.
pub data Isotope { mass: F64, abundance: F64 }

// A symbol is a capital letter and any number of small ones, with no zero byte after them. The
// isotopes can be in any order, and their abundances have to add up to 1.
pub data Element { symbol: [u8], isotopes: [Isotope] }

pub table FlawKind | message: Str {
  repeated_symbol  | "its symbol is in the table twice"
  bad_mass         | "a mass isn't from 1e-100 to 1e100"
  bad_abundance    | "an abundance isn't from 0 to 1"
  bad_total        | "its abundances don't add up to 1"
}

// What's wrong with an element, and its index in the table.
pub data Flaw { kind: FlawKind, element: Int }

// Within this range, no sum or square of masses overflows, and no peak's width rounds to zero.
const min_mass = 1e-100
const max_mass = 1e100

// Published abundances are rounded, so their total may be off by 0.001. The rest is for the
// rounding in adding them up.
const total_tolerance = 0.001000000001

// Returns the isotopes that occur in an element, lightest first, with abundances that add up to 1.
pub fn checked_isotopes(elements: [Element], index: Size) -> List<Isotope> fails Flaw {
  require index < elements.size
  claim succeeds == is_sound(elements, index)
  claim if fails flaw {
    flaw.element == index and has_flaw(elements, index, flaw.kind)
  }

  claim if succeeds { not result.is_empty() }

  if find_flaw(elements, elements[index]) is some(kind) { fail Flaw { kind, element: index } }

  isotopes = in_order(elements[index].isotopes)
  proof some_isotope_occurs(isotopes)
  total = isotopes.sum(isotope => isotope.abundance)
  isotopes
    .filter(isotope => isotope.abundance > 0.0)
    .map(isotope => Isotope { ..isotope, abundance: isotope.abundance / total })
}

// A sum's rounding depends on its order, so nothing is added up in the order that the table has.
pub fn in_order(isotopes: [Isotope]) -> List<Isotope> {
  claim is_permutation(result, isotopes)

  isotopes.sorted_by(isotope => (isotope.mass, isotope.abundance))
}

// Each test is written so that a NaN fails it.
fn find_flaw(elements: [Element], element: Element) -> FlawKind? {
  if elements.count(other => other.symbol == element.symbol) > 1 { return :repeated_symbol }
  for isotope in element.isotopes {
    if not min_mass <= isotope.mass <= max_mass { return :bad_mass }
    if not 0.0 <= isotope.abundance <= 1.0 { return :bad_abundance }
  }

  total = in_order(element.isotopes).sum(isotope => isotope.abundance)
  if total.is_near(1.0, total_tolerance) { none } else { :bad_total }
}

// The limits are written out again here, so that a slip in a constant above breaks a proof.
pub spec fn has_flaw(elements: [Element], index: Int, kind: FlawKind) -> Bool {
  element = elements.get(index) else return false
  match kind {
    :repeated_symbol => elements.count(other => other.symbol == element.symbol) > 1
    :bad_mass => any isotope in element.isotopes { not 1e-100 <= isotope.mass <= 1e100 }
    :bad_abundance => any isotope in element.isotopes { not 0.0 <= isotope.abundance <= 1.0 }
    :bad_total =>
      not in_order(element.isotopes).sum(isotope => isotope.abundance).is_near(1.0, 0.001000000001)
  }
}

pub spec fn is_sound(elements: [Element], index: Int) -> Bool {
  not has_flaw(elements, index, :repeated_symbol)
    and not has_flaw(elements, index, :bad_mass)
    and not has_flaw(elements, index, :bad_abundance)
    and not has_flaw(elements, index, :bad_total)
}

proof fn some_isotope_occurs(isotopes: [Isotope]) {
  require every isotope in isotopes { isotope.abundance >= 0.0 }
  claim isotopes.sum(isotope => isotope.abundance) == 0.0
    or any isotope in isotopes { isotope.abundance > 0.0 }
  decreases isotopes.size

  if isotopes.size > 0 { some_isotope_occurs(isotopes[..isotopes.size - 1]) }
}
