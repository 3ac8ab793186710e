// Memory stays in proportion to what the caller gives. A test fails if it goes over its limit.
import arrays
import completer { Completer, Grammar, Snapshot }
import tasks

fn is_accepted_within(bytes: Int, rules: Str) -> Bool {
  tasks.isolated(limits: tasks.Limits { memory: bytes }, () => {
    _ = Grammar.new(rules) catch _ { return false }
    true
  })
}

test "a + inside many others doesn't fill the memory" {
  expect is_accepted_within(32 << 20, "s = " + `("a" `.repeat(4000) + ` "b")+`.repeat(4000))
  expect not is_accepted_within(32 << 20, `s = "a"` + "+".repeat(8000))
}

test "a grammar takes memory in proportion to its text, however it's nested" {
  opening = each("(", `("a" `, `("a" | "b" `, `"a"? "b" (`)
  closing = each(")", ` "c")`) + each("", "?", "*", "+", "++")
  rules = "s = " + opening.repeat(2000) + `"x"` + closing.repeat(2000)
  expect is_accepted_within(1000 * rules.size, rules) succeeds
}

test "a long name on a rule with many options doesn't fill the memory" {
  expect is_accepted_within(32 << 20, "s".repeat(100_000) + " =" + ` "a"? "b"`.repeat(10_000))
}

test "a long quote that's invented many times doesn't fill the memory" {
  rules = `s = "a"` + " t".repeat(20_000) + "  t = \"{"x".repeat(100_000)}\""
  count = tasks.isolated(limits: tasks.Limits { memory: 32 << 20 }, () => {
    Completer.new(Grammar.new(rules)).snapshot().node_count()
  })

  expect count == 40_002
}

test "copies that are kept for undo don't each have a long token's text" {
  count = tasks.isolated(limits: tasks.Limits { memory: 32 << 20 }, () => {
    var completer = Completer.new(Grammar.new(`s = "a"*`)), past = List<Completer>()
    completer.push("a", "x".repeat(5_000_000))
    for _ in 0..250 {
      past.push(completer)
      completer.push("a", "a")
    }

    past.size
  })

  expect count == 250
}

// Each of the words that a grammar's author chooses.
type Word = rule_name | kind_name | placeholder | quote

// Returns a short name for the word, or 10 KB if it's the long one.
fn Word.spelled(self, long: Word) -> Text {
  @name.pad_end(if self == long { 10_000 } else { 0 }, '_')
}

// Each word is written once or twice, and is used thousands of times in the rules or in the tree.
fn with_long_word(long: Word) -> Grammar {
  [rule, kind, placeholder, quote] = arrays.map(Word.all, word => word.spelled(long))
  rules = "s = {rule}  {rule} ={` (pair | "a"+ "b"? "c")`.repeat(2000)}  pair = {kind} \"{quote}\""
  Grammar.new(rules, [(kind, placeholder)])
}

test "a long word isn't copied for each of its uses" {
  long = each(Word.all)
  expect tasks.isolated(limits: tasks.Limits { memory: 12 << 20 }, () => {
    _ = with_long_word(long)
  }) succeeds
}
