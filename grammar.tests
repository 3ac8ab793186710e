import ./tests/helpers { doubling, rules_verdict }

test rules_verdict {
  `list = "[" (list ("," list)*)? "]"` => "accepted"
  `a = ()`                             => "accepted"
  `a = b "x"  b = "x" b`               => "line 1, column 12: b can never end"
  `sum = sum "+" "1" | "1"`            => "line 1, column 1: sum can start with itself, so write it with * or + instead"
  `a = "x" ("y"?)*`                    => "line 1, column 9: a can match nothing in more than one way"
  `a = "x" ()+`                        => "line 1, column 9: a can match nothing in more than one way"
  `a = "x" "y"* "y"`                   => `line 1, column 9: the token "y" doesn't decide this choice in a`
  `a = "x" | "x" "y"`                  => `line 1, column 1: the token "x" doesn't decide this choice in a`
}

test "a rule that isn't used can't get a grammar refused" {
  expect rules_verdict(`a = "x"?  b = a "x"  c = c`) == "accepted"
}

test "a rule whose shortest text is too long to count is named" {
  expect rules_verdict(doubling(60, `"x"`))
    == "line 4, column 1: the shortest text for r3 has more tokens than a list can hold"
}

// Random text rarely gets past the first word, so this draws from the notation's own pieces.
table Piece | text: Str {
  define_a  | "\na ="
  define_b  | "\nb ="
  a         | " a"
  b         | " b"
  x         | `"x"`
  y         | `"y"`
  bar       | "|"
  open      | "("
  close     | ")"
  nothing   | "()"
  star      | "*"
  plus      | "+"
  question  | "?"
}

test "any text is accepted or refused with a position" (pieces: List<Piece>, junk: Text) {
  rules = "a =" + pieces.map(piece => piece.text).join("")
  for text in [rules, rules + junk] {
    outcome = rules_verdict(text)
    expect outcome == "accepted" or outcome.starts_with("line ")
  }
}
