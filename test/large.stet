// Runs large inputs and grammars through the built package, and prints how long each took.
import completer { Completer, Grammar }
import ./helpers { confirm, timed }

const token_count = 1_000_000

fn json() -> Grammar {
  rules = `
    value  = "null" | string | object | array
    object = "{" (member ("," member)*)? "}"
    member = string ":" value
    array  = "[" (value ("," value)*)? "]"
    `

  Grammar.new(rules, [("string", `""`)])
}

// Like a real preview, this holds on to each snapshot while the next token arrives.
fn preview_a_long_array() {
  record: List<Str> = [`{`, "string", ":", "[", "null", ",", "string", "]", "}", ","]
  var completer = Completer.new(json())
  completer.push("[", "[")
  var shown = completer.snapshot()
  for i in 0..token_count {
    kind = record[i % record.size]
    completer.push(kind, kind)
    next = completer.snapshot()
    confirm(next.final_count() > shown.final_count(), "each token is final")
    shown = next
  }

  confirm(shown.root().tokens().size == token_count + 3, "the array ends with null ]")
  array = shown.root().children()[0]
  confirm(array.children().size == 2 * token_count / record.size + 3, "the array is flat")
}

fn nest_deeply() {
  var completer = Completer.new(json())
  for _ in 0..token_count { completer.push("[", "[") }
  confirm(completer.completion().size == token_count, "each [ gets a ]")
  confirm("{completer.snapshot().root()}".count("+']'") == token_count, "the tree can be shown")
  for _ in 0..token_count { completer.push("]", "]") }
  confirm(completer.snapshot().root().label() == :final, "the last ] ends it")
}

// Each token opens a rule that stays open, which mustn't slow down a refusal or is_complete.
fn recurse_on_the_right() {
  var completer = Completer.new(Grammar.new(`list = "x" list | ()`, [("y", "y")]))
  for _ in 0..token_count {
    completer.push("x", "x")
    confirm(completer.is_complete() and completer.expected() == ["x"], "only x can follow")
  }

  completer.finish()
  confirm(completer.snapshot().final_count() == 2 * token_count + 1, "every list is final")
}

// An expression grammar with many levels of precedence, and a long chain of rules below them.
fn build_a_large_grammar() {
  var rules = ""
  for i in 0..500 { rules.add("r{i} = r{i + 1} (\"op{i}\" r{i + 1})*\n") }
  for i in 500..10_000 { rules.add("r{i} = r{i + 1}\n") }
  var completer = Completer.new(Grammar.new(rules + `r10000 = "1" | "(" r0 ")"`))
  for kind in ["(", "1", "op250"] { completer.push(kind, kind) }
  confirm(completer.completion().map(token => token.text) == ["1", ")"], "it ends with 1 )")
}

// This grammar is exactly at the default limit on the nodes that one token may bring.
fn grow_at_the_limit() {
  empty_count = 99_996
  var completer = Completer.new(Grammar.new(`s = ("a"` + " e".repeat(empty_count) + ")*  e = ()"))
  for _ in 0..20 { completer.push("a", "a") }
  confirm(completer.snapshot().final_count() == 20 * (empty_count + 1), "each e is final")
}

fn main() {
  timed("a million tokens, with a snapshot after each", () => preview_a_long_array())
  timed("a million levels of nesting", () => nest_deeply())
  timed("a million open rules", () => recurse_on_the_right())
  timed("10,000 rules and 500 kinds of token", () => build_a_large_grammar())
  timed("20 tokens that each bring 100,000 nodes", () => grow_at_the_limit())
}
