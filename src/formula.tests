import ../tests/helpers { quoted }

const symbols: [Str; 6] = ["C", "Co", "H", "O", "P", "Uuo"]

// Each element has these, so that only a label of 12 has no other isotope to take a rest.
const isotopes: [elements.Isotope; 5] = [
  elements.Isotope { mass: 12.0, abundance: 1.0 },
  elements.Isotope { mass: 13.0, abundance: 0.0 },
  elements.Isotope { mass: 14.0, abundance: 0.0 },
  elements.Isotope { mass: 20.0, abundance: 0.0 },
  elements.Isotope { mass: 20.1, abundance: 0.0 },
]

fn read_formula(text: [u8]) -> Composition {
  parse(text, symbols.map(symbol => Element { symbol, isotopes }))
}

fn name_of(atom: Atom) -> Text {
  label = atom.label else return symbols[atom.element]
  figure = "{label.figure.whole}.{label.figure.decimals.utf8_lossy()}".trim_suffix(".")
  "<{isotopes[label.isotope].mass}{symbols[atom.element]} {figure}>"
}

// Returns the atoms in the table's order, or the mistake with its spot in brackets.
fn outcome(text: Str) -> Text {
  atoms = read_formula(text) catch e {
    end = e.start + e.size
    return "{e.kind.name} {text[..e.start]}[{text[e.start..end]}]{text[end..]}"
  }

  composition.kinds_in(atoms).map(atom => "{name_of(atom)}{atoms[:atom(atom)]}").join(" ")
}

test outcome {
  "H2O"                      => "H2 O1"
  "CO"                       => "C1 O1"
  "Co"                       => "Co1"
  "Uuo10"                    => "Uuo10"
  "CH3CH2OH"                 => "C2 H6 O1"
  "Co3(PO4)2"                => "Co3 O8 P2"
  "((CH3)3C)2O"              => "C8 H18 O1"
  "(((H)))"                  => "H1"
  "C9223372036854775807"     => "C9223372036854775807"
  ""                         => "empty_formula []"
  "h2o"                      => "unexpected_character [h]2o"
  "H2o"                      => "unexpected_character H2[o]"
  "2H2O"                     => "unexpected_character [2]H2O"
  "C(2H)"                    => "unexpected_character C([2]H)"
  "H2 O"                     => "unexpected_character H2[ ]O"
  "H2O "                     => "unexpected_character H2O[ ]"
  "H₂O"                      => "unexpected_character H[₂]O"
  "H3O+"                     => "unexpected_character H3O[+]"
  "C1.5"                     => "unexpected_character C1[.]5"
  "CHx3"                     => "unknown_element C[Hx]3"
  "C(HN)2"                   => "unknown_element C(H[N])2"
  "Uu"                       => "unknown_element [Uu]"
  "N?"                       => "unknown_element [N]?"
  "C02"                      => "bad_count C[02]"
  "(CH)0"                    => "bad_count (CH)[0]"
  "C()2"                     => "empty_group C[()]2"
  "CH3)2"                    => "unopened_group CH3[)]2"
  "C(O(H)2"                  => "unclosed_group C[(]O(H)2"
  "C("                       => "unclosed_group C[(]"
  "HC9223372036854775808"    => "too_many_atoms H[C9223372036854775808]"
  "C9223372036854775807C"    => "too_many_atoms C9223372036854775807[C]"
  "H(C4000000000)4000000000" => "too_many_atoms H[(C4000000000)4000000000]"
}

test "a label goes wherever a symbol does" {
  expect outcome("[13C]") == "<13C 100>1"
  expect outcome("H[13Co:99.5%]12O") == "<13Co 99.5>12 H1 O1"
  expect outcome("([13C]H3)2[13C:100.0%]") == "<13C 100>3 H6"
  expect outcome("[14C][13C][13C:9.50%]C[13C:09.5%]") == "C1 <13C 9.5>2 <13C 100>1 <14C 100>1"
}

fn mistake_in(text: Str) -> Text {
  _ = read_formula(text) catch found { return quoted(found, text) }
  "nothing"
}

test mistake_in {
  "H[Co(CO)6]"                 => "unexpected_character 1 ["
  "H["                         => "unexpected_character 1 ["
  "H]"                         => "unexpected_character 1 ]"
  "[13]"                       => "unexpected_character 3 ]"
  "[13c]"                      => "unexpected_character 3 c"
  "[13C2]"                     => "unexpected_character 4 2"
  "[13CH]"                     => "unexpected_character 4 H"
  "([13C)"                     => "unexpected_character 5 )"
  "[13C%]"                     => "unexpected_character 4 %"
  "[13C:%]"                    => "unexpected_character 5 %"
  "[13C:.5%]"                  => "unexpected_character 5 ."
  "[13C:5.%]"                  => "unexpected_character 7 %"
  "[13C:5.5.5%]"               => "unexpected_character 8 ."
  "[13C:0.99]"                 => "unexpected_character 9 ]"
  "[13C:99％]"                 => "unexpected_character 7 ％"
  "[13C:99%%]"                 => "unexpected_character 8 %"
  "[13C]o"                     => "unexpected_character 5 o"
  "[15C:101"                   => "unexpected_end 8"
  "([13C"                      => "unexpected_end 5"
  "[13Xx"                      => "unknown_element 3 Xx"
  "[13C]02"                    => "bad_count 5 02"
  "H4[15C]0"                   => "unknown_isotope 2 [15C]"
  "[15C:101%]"                 => "unknown_isotope 0 [15C:101%]"
  "[20C]2"                     => "ambiguous_isotope 0 [20C]"
  "[13C:101%]"                 => "bad_percentage 0 [13C:101%]"
  "[12C:0%]"                   => "bad_percentage 0 [12C:0%]"
  "[12C:99%]"                  => "no_other_isotope 0 [12C:99%]"
  "C9223372036854775806[13C]"  => "nothing"
  "C9223372036854775806[13C]2" => "too_many_atoms 20 [13C]2"
}

test "a label that stops short anywhere is blamed at its end" {
  size = each(2..12)
  expect mistake_in("[13Co:99.5%]"[..size]) == "unexpected_end {size}"
}

test "bytes that aren't text are mistakes too" {
  byte: u8 = each(0, 0xb2, 0xff)
  expect read_formula(['H', byte, 'O']) fails Mistake {
    kind: :unexpected_character,
    start: 1,
    size: 1,
  }
}

test "nesting has no limit" {
  expect outcome("(".repeat(100_000) + "H" + ")".repeat(100_000) + "2") == "H2"
}

type Count = Int where 1 <= it <= 12
type SymbolIndex = Int where 0 <= it < 6
type Term = atom(SymbolIndex, Count) | group(Term, List<Term>, Count)
type Overflowed {}

fn written(term: Term) -> Text {
  (text, count) = match term {
    :atom(element, n) => ("{symbols[element]}", n)
    :group(first, rest, n) => ("(" + written(first) + rest.map(written).join("") + ")", n)
  }

  if count == 1 { text } else { "{text}{count}" }
}

// Counts from the outside in, which is the parser's opposite.
fn count_atoms(term: Term, times: Int, edit atoms: Composition) fails Overflowed {
  match term {
    :atom(element, n) => {
      added = times.checked_mul(n) else fail Overflowed {}
      for tally in [Tally.element(element), Tally.atom(Atom { element })] {
        atoms[tally] = added.checked_add(atoms.get(tally) else 0) else fail Overflowed {}
      }
    }
    :group(first, rest, n) => {
      inner_times = times.checked_mul(n) else fail Overflowed {}
      count_atoms(first, inner_times, edit atoms)
      for inner in rest { count_atoms(inner, inner_times, edit atoms) }
    }
  }
}

test "any formula that's written out is counted correctly" (first: Term, rest: List<Term>) {
  terms = [first] + rest
  text = terms.map(written).join("")
  var atoms = Composition()
  for term in terms {
    count_atoms(term, 1, edit atoms) catch _ {
      expect read_formula(text) fails Mistake { kind: :too_many_atoms, .. }
      return
    }
  }

  expect read_formula(text) == atoms
}
