fn tidied(text: Str) -> Text { tidy(text).utf8_lossy() }

test tidied {
  "C8H10N4O2"              => "C8H10N4O2"
  "C8 H10   N4 O2"         => "C8H10N4O2"
  "C 8 H 10 Cl 2"          => "C8H10Cl2"
  "( C H 3 ) 2 C O"        => "(CH3)2CO"
  "[ 13 C : 99 . 5 % ] 6"  => "[13C:99.5%]6"
  "[ 2M + 3H2O - 2 H ] 2+" => "[2M+3H2O-2H]2+"
  " \t\r\n C O\n \r\t "    => "CO"
  "C \t H\r\nO"            => "C\tH\r\nO"
  " \t\r\n"                => ""
  ""                       => ""
}

test "no other kind of space is ignored, even at an end" {
  other = each("\u{a0}", "\u{2009}", "\u{b}", "\u{c}", "\u{0}")
  expect tidied(" {other} C {other} O {other} ") == "{other}C{other}O{other}"
}

test "a gap keeps one space if closing it would be a guess" {
  (before, after) = each(
    ("CuSO4", "5H2O"),
    ("C1", "0"),
    ("[1", "3C]"),
    ("[M]1", "2+"),
    ("C", "o"),
    ("Uu", "o"),
    ("NaCl", "2H2O"),
    ("KF", "10(H2O)"),
    ("Al(OH)", "2H2O"),
    ("Na[37Cl]", "2[2H]2O"),
  )
  expect tidied(" {before}{each(" ", "   ")}{after} ") == "{before} {after}"
}

test "the first gap before a count keeps one space if another count has no gap" {
  expect tidied("Na Cl   2 H 2 O2") == "NaCl 2H2O2"
  expect tidied("(C H3) 2 C O") == "(CH3) 2CO"
  expect tidied("[13C] 6 [2H]12") == "[13C] 6[2H]12"
  expect tidied("[2M + H2O + [2H] 2]+") == "[2M+H2O+[2H] 2]+"
}

test "a number that doesn't follow a symbol, label or group isn't a count" {
  text = each(
    "[ 13 C : 99 . 5 % ]6",
    "[13C:99.5%] 6",
    "[ 2 M + 2 H2O] 2+",
    "[2M+2H 2 O]2+",
    "[2M+[2H] 2]2+",

    // Each of these has a mistake that's no fault of its spaces.
    "[M 2+H2]+",
    "[M+H 2 O]2",
    "[13C 99%]6",
    "C 8 [13C99%]",
    "C 8 h10",
    "K 4 [Fe]2",
  )
  expect tidied(text) == text.replace(" ", "")
}

// Puts < and > around the part of the text that `start` and `size` cover once it's tidied.
fn located(text: Str, start: Int, size: Int) -> Text {
  found = locate(Mistake { kind: :unexpected_character, start, size }, text)
  end = found.start + found.size
  "{text[..found.start]}<{text[found.start..end]}>{text[end..]}"
}

test located {
  "CH4", 1, 2         => "C<H4>"
  "\t C  H4 \n", 0, 1 => "\t <C>  H4 \n"
  "\t C  H4 \n", 1, 2 => "\t C  <H4> \n"
  "C (  ) 2", 1, 2    => "C <(  )> 2"
  "C \t H", 1, 1      => "C <\t> H"
  " C1   2", 2, 1     => " C1< >  2"
  " [M + H] \n", 5, 0 => " [M + H]<> \n"
  "  \n", 0, 0        => "<>  \n"
}
