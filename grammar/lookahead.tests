import ./notation

// The kinds a, b and c are numbered 0, 1 and 2.
fn guides_of(rules: Str) -> List<Guide> {
  guides_for(notation.read(rules, [("a", "a"), ("b", "b"), ("c", "c")]).bnf, 100)
}

test "a token picks its alternative through rules that can match nothing" {
  guides = guides_of("s = c | t b  t = a | ()")
  expect guides[0].predicted == [1, 1, 0]
  expect guides[1].predicted == [0, none, none]
}

test "what follows a rule also follows the rules that can end it" {
  guides = guides_of("s = t c  t = u v  u = a  v = b | ()")
  expect guides[2].followers == [false, true, true]
  expect guides[3].followers == [false, false, true]
}

test "a tie for the shortest goes to the alternative that's written first" {
  expect guides_of("s = a a | t | c  t = b")[0].shortest == 1
}

test "a rule is always empty only if no token can start it" {
  expect guides_of("s = t u  t = u u | a  u = ()").map(guide => guide.is_always_empty)
    == [false, false, true]
}

test "a choice that one token can't decide is refused" {
  expect guides_of("s = b a | t  t = b c") fails Defect { rule: 0, flaw: :conflict(1) }
  expect guides_of("s = t u a  t = a | ()  u = b | ()") fails Defect { rule: 1, flaw: :conflict(0) }
  expect guides_of("s = a s t | b  t = c | ()") fails Defect { rule: 1, flaw: :conflict(2) }
  expect guides_of("s = t | ()  t = a | ()") fails Defect { rule: 0, flaw: :ambiguous_empty }
}

test "left recursion is found behind a rule that can match nothing" {
  expect guides_of("s = s a | b") fails Defect { rule: 0, flaw: :left_recursive }
  expect guides_of("s = t  t = u t a | b  u = ()") fails Defect { rule: 1, flaw: :left_recursive }
}
