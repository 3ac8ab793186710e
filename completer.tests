const json_rules = `
  value  = "null" | object | array | string | number
  object = "{" (member ("," member)*)? "}"
  member = string ":" value
  array  = "[" (value ("," value)*)? "]"
  `

fn json() -> Grammar { Grammar.new(json_rules, [("string", `""`), ("number", "0")]) }

// The input is kinds of token with spaces between them.
fn after(grammar: Grammar, input: Str) -> Completer {
  var completer = Completer.new(grammar)
  for kind in input.words() { completer.push(kind) }
  completer
}

fn json_ending(input: Str) -> Text {
  completer = after(json(), input) catch e { return "{e}" }
  completer.completion().map(token => token.text).join(" ")
}

test json_ending {
  ""                 => "null"
  "number"           => ""
  "["                => "]"
  "[ number ,"       => "null ]"
  `[ { string`       => ": null } ]"
  `{ string : [ ] ,` => `"" : null }`
  "[ ,"              => `expected "string" or "number" or "null" or "{" or "[" or "]", and not ","`
  "null null"        => `expected the end, and not "null"`
  "[ value"          => `the grammar has no kind of token called "value"`
}

test "an invented token has its kind and that kind's placeholder" {
  expect after(json(), `{ string : null ,`).completion()[0] == Token { kind: "string", text: `""` }
}

test "a refused token doesn't cost the optional parts before it" {
  var completer = after(Grammar.new(`s = "(" t ")" | "[" t "]"  t = "a" "b"? "c"*`), "( a")
  expect completer.push("]") fails :unexpected("]", [")", "b", "c"])
  expect completer.push("b") succeeds
}

test "a complete input may still take more" {
  grammar = Grammar.new(`sum = "1" ("+" "1")*`)
  expect not after(grammar, "").is_complete() and not after(grammar, "1 +").is_complete()
  expect after(grammar, "1").is_complete() and after(grammar, "1").expected() == ["+"]
}

test "a copy goes its own way" {
  original = after(json(), "[")
  var trial = copy original
  trial.push("]")
  expect trial.is_complete() and not original.is_complete()
}
