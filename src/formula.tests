const symbols: [Str; 6] = ["C", "Co", "H", "O", "P", "Uuo"]

fn read_formula(text: [u8]) -> Composition {
  parse(text, symbols.map(symbol => Element { symbol, isotopes: [] }))
}

// Returns the atoms in the table's order, or the mistake with its spot in brackets.
fn outcome(text: Str) -> Text {
  atoms = read_formula(text) catch e {
    end = e.start + e.size
    return "{e.kind.name} {text[..e.start]}[{text[e.start..end]}]{text[end..]}"
  }

  composition.kinds_in(atoms).map(atom => "{symbols[atom.element]}{atoms[:atom(atom)]}").join(" ")
}

test outcome {
  "H2O"                      => "H2 O1"
  "CO"                       => "C1 O1"
  "Co"                       => "Co1"
  "Uuo10"                    => "Uuo10"
  "CH3CH2OH"                 => "C2 H6 O1"
  "Co3(PO4)2"                => "Co3 O8 P2"
  "((CH3)3C)2O"              => "C8 H18 O1"
  "(((H)))"                  => "H1"
  "C9223372036854775807"     => "C9223372036854775807"
  ""                         => "empty_formula []"
  "h2o"                      => "unexpected_character [h]2o"
  "H2o"                      => "unexpected_character H2[o]"
  "2H2O"                     => "unexpected_character [2]H2O"
  "C(2H)"                    => "unexpected_character C([2]H)"
  "H2 O"                     => "unexpected_character H2[ ]O"
  "H2O "                     => "unexpected_character H2O[ ]"
  "H₂O"                      => "unexpected_character H[₂]O"
  "H3O+"                     => "unexpected_character H3O[+]"
  "C1.5"                     => "unexpected_character C1[.]5"
  "CHx3"                     => "unknown_element C[Hx]3"
  "C(HN)2"                   => "unknown_element C(H[N])2"
  "Uu"                       => "unknown_element [Uu]"
  "N?"                       => "unknown_element [N]?"
  "C02"                      => "bad_count C[02]"
  "(CH)0"                    => "bad_count (CH)[0]"
  "C()2"                     => "empty_group C[()]2"
  "CH3)2"                    => "unopened_group CH3[)]2"
  "C(O(H)2"                  => "unclosed_group C[(]O(H)2"
  "C("                       => "unclosed_group C[(]"
  "HC9223372036854775808"    => "too_many_atoms H[C9223372036854775808]"
  "C9223372036854775807C"    => "too_many_atoms C9223372036854775807[C]"
  "H(C4000000000)4000000000" => "too_many_atoms H[(C4000000000)4000000000]"
}

test "bytes that aren't text are mistakes too" {
  byte: u8 = each(0, 0xb2, 0xff)
  expect read_formula(['H', byte, 'O']) fails Mistake {
    kind: :unexpected_character,
    start: 1,
    size: 1,
  }
}

test "nesting has no limit" {
  expect outcome("(".repeat(100_000) + "H" + ")".repeat(100_000) + "2") == "H2"
}

type Count = Int where 1 <= it <= 12
type SymbolIndex = Int where 0 <= it < 6
type Term = atom(SymbolIndex, Count) | group(Term, List<Term>, Count)
type Overflowed {}

fn written(term: Term) -> Text {
  (text, count) = match term {
    :atom(element, n) => ("{symbols[element]}", n)
    :group(first, rest, n) => ("(" + written(first) + rest.map(written).join("") + ")", n)
  }

  if count == 1 { text } else { "{text}{count}" }
}

// Counts from the outside in, which is the parser's opposite.
fn count_atoms(term: Term, times: Int, edit atoms: Composition) fails Overflowed {
  match term {
    :atom(element, n) => {
      added = times.checked_mul(n) else fail Overflowed {}
      for tally in [Tally.element(element), Tally.atom(Atom { element })] {
        atoms[tally] = added.checked_add(atoms.get(tally) else 0) else fail Overflowed {}
      }
    }
    :group(first, rest, n) => {
      inner_times = times.checked_mul(n) else fail Overflowed {}
      count_atoms(first, inner_times, edit atoms)
      for inner in rest { count_atoms(inner, inner_times, edit atoms) }
    }
  }
}

test "any formula that's written out is counted correctly" (first: Term, rest: List<Term>) {
  terms = [first] + rest
  text = terms.map(written).join("")
  var atoms = Composition()
  for term in terms {
    count_atoms(term, 1, edit atoms) catch _ {
      expect read_formula(text) fails Mistake { kind: :too_many_atoms, .. }
      return
    }
  }

  expect read_formula(text) == atoms
}
