import ../tests/helpers { doubling }
import ./notation

fn lengths_of(rules: Str) -> List<Size> { shortest_lengths(notation.read(rules, []).bnf) }

test "the shortest alternative is the one with the fewest tokens, not the fewest symbols" {
  expect lengths_of(`a = b | "1" "2"  b = "3" "4" "5"`) == [2, 3]
}

test "a rule that can match nothing adds nothing" {
  expect lengths_of(`a = b b "1" b  b = "2" a | ()`) == [1, 0]
}

test "a rule with no way out is blamed, and not the rules that use it" {
  expect lengths_of(`a = "1" a`) fails Defect { rule: 0, flaw: :endless }
  expect lengths_of(`a = "1" a | b  b = "2" b c  c = "3"`) fails Defect { rule: 1, flaw: :endless }
  expect lengths_of(`a = "1" | b  b = "2" b a`) fails Defect { rule: 1, flaw: :endless }
}

test "a length that no list could hold is refused" {
  expect lengths_of(doubling(56, `"x"`))[0] == 1 << 56
  expect lengths_of(doubling(57, `"x"`)) fails Defect { rule: 0, flaw: :too_long }
  expect lengths_of(doubling(200, `"x"`)) fails Defect { rule: 143, flaw: :too_long }
}
