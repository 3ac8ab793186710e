// Memory stays in proportion to what the caller gives. A test fails if it goes over its limit.
import completer { Grammar }
import tasks

fn is_accepted_within(bytes: Int, rules: Str) -> Bool {
  tasks.isolated(limits: tasks.Limits { memory: bytes }, () => {
    _ = Grammar.new(rules) catch _ { return false }
    true
  })
}

test "a + inside many others doesn't fill the memory" {
  expect is_accepted_within(32 << 20, "s = " + `("a" `.repeat(4000) + ` "b")+`.repeat(4000))
  expect not is_accepted_within(32 << 20, `s = "a"` + "+".repeat(8000))
}

test "a grammar takes memory in proportion to its text, however it's nested" {
  opening = each("(", `("a" `, `("a" | "b" `, `"a"? "b" (`)
  closing = each(")", ` "c")`) + each("", "?", "*", "+", "++")
  rules = "s = " + opening.repeat(2000) + `"x"` + closing.repeat(2000)
  expect is_accepted_within(1000 * rules.size, rules) succeeds
}

test "a long name on a rule with many options doesn't fill the memory" {
  expect is_accepted_within(32 << 20, "s".repeat(100_000) + " =" + ` "a"? "b"`.repeat(10_000))
}
