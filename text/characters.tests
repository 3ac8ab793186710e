test "codes keep the order of characters" (a: Char, b: Char) {
  expect char_of(code_of(a)) == a and (code_of(a) < code_of(b)) == (a < b)
}

test "codes have no gap, and end with the last character" {
  expect Int(char_of(0xD7FF)) == 0xD7FF and Int(char_of(0xD800)) == 0xE000
  expect Int(char_of(code_count - 1)) == 0x10FFFF
}

test "a set has what its runs have, and its complement has the rest" (ends: List<(u8, u8)>) {
  runs = ends.map(((a, b)) => run(Char(min(a, b)), Char(max(a, b))))
  set = CharSet.of(runs)
  others = set.complement()
  for code in 0..=256 {
    expect set.has(code) == runs.any(given => given.first <= code < given.end)
    expect others.has(code) != set.has(code)
  }
}
