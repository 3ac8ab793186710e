const json_rules = `
  value  = "null" | object | array | string | number
  object = "{" (member ("," member)*)? "}"
  member = string ":" value
  array  = "[" (value ("," value)*)? "]"
  `

fn json() -> Grammar { Grammar.new(json_rules, [("string", `""`), ("number", "0")]) }

// The input is kinds of token with spaces between them. Each token's text is its kind.
fn after(grammar: Grammar, input: Str) -> Completer {
  var completer = Completer.new(grammar)
  for kind in input.words() { completer.push(kind, kind) }
  completer
}

fn json_ending(input: Str) -> Text {
  completer = after(json(), input) catch e { return "{e}" }
  completer.completion().map(token => token.text).join(" ")
}

test json_ending {
  ""                 => "null"
  "number"           => ""
  "["                => "]"
  "[ number ,"       => "null ]"
  `[ { string`       => ": null } ]"
  `{ string : [ ] ,` => `"" : null }`
  "[ ,"              => `expected "string" or "number" or "null" or "{" or "[" or "]", and not ","`
  "null null"        => `expected the end, and not "null"`
  "[ value"          => `the grammar has no kind of token called "value"`
}

test "an invented token has its kind and that kind's placeholder" {
  expect after(json(), `{ string : null ,`).completion()[0] == Token { kind: "string", text: `""` }
}

test "a refused token doesn't cost the optional parts before it" {
  var completer = after(Grammar.new(`s = "(" t ")" | "[" t "]"  t = "a" "b"? "c"*`), "( a")
  expect completer.push("]", "]") fails :unexpected("]", [")", "b", "c"])
  expect completer.push("b", "b") succeeds
}

test "a complete input may still take more" {
  grammar = Grammar.new(`sum = "1" ("+" "1")*`)
  expect not after(grammar, "").is_complete() and not after(grammar, "1 +").is_complete()
  expect after(grammar, "1").is_complete() and after(grammar, "1").expected() == ["+"]
}

test "a copy goes its own way" {
  original = after(json(), "[")
  var trial = copy original
  trial.push("]", "]")
  expect trial.is_complete() and not original.is_complete()
}

fn tree(rules: Str, input: Str) -> Text { "{after(Grammar.new(rules), input).snapshot().root()}" }

const list_rules = `list = "[" item* "]"  item = "x" | list`

test "a node is invented, then growing, then final" {
  expect tree(list_rules, "") == "+list(+'[' +']')"
  expect tree(list_rules, "[ x [") == "~list('[' item('x') ~item(~list('[' +']')) +']')"
  expect tree(list_rules, "[ x [ ]") == "~list('[' item('x') item(list('[' ']')) +']')"
  expect tree(list_rules, "[ ]") == "list('[' ']')"
}

test "a node that's valid but could take more is still growing" {
  rules = `s = sum ";"  sum = "1" more  more = ("+" "1")*`
  expect tree(rules, "1") == "~s(~sum('1' +more()) +';')"
  expect tree(rules, "1 + 1") == "~s(~sum('1' ~more('+' '1')) +';')"
  expect tree(rules, "1 ;") == "s(sum('1' more()) ';')"
}

test "a node that only has empty rules left is final at once" {
  expect tree(`s = t "b"  t = "a" e e  e = ()`, "a") == "~s(t('a' e() e()) +'b')"
  expect tree(`s = e e  e = ()`, "") == "s(e() e())"
}

test "an empty rule is invented if what's around it hasn't begun, or a token could come before it" {
  expect tree(`s = "a" t  t = e "b"  e = ()`, "a") == "~s('a' +t(+e() +'b'))"
  expect tree(`s = "a" (e "b")+  e = ()`, "a") == "~s('a' +e() +'b')"
  expect tree(`s = "a" "b"? e  e = ()`, "a") == "~s('a' +e())"
}

test "a snapshot has each token's text, and outlives later input" {
  var completer = after(json(), `{`)
  completer.push("string", `"é"`)
  earlier = completer.snapshot()
  for kind in [":", "number", "}"] { completer.push(kind, kind) }

  tokens = earlier.root().tokens()
  expect tokens.map(token => token.name()) == [`{`, "string", ":", "null", "}"]
  expect tokens.map(token => token.token_text()) == [`{`, `"é"`, ":", "null", "}"]
  expect earlier.root().token_text() is none and earlier.root().label() == :growing
  expect completer.snapshot().root().label() == :final
}

test "a node is found by its id" {
  now = after(Grammar.new(list_rules), "[ x").snapshot()
  expect now.final_count() == 3 and now.node_count() == 5
  expect now.node(2)?.name() == "item" and now.node(4)?.id == now.root().id
  expect now.node(-1) is none and now.node(5) is none
}

test "finishing makes every node final, and nothing can follow" {
  var completer = after(Grammar.new(`sum = "1" more  more = ("+" "1")*`), "1")
  for _ in 0..2 {
    completer.finish()
    expect "{completer.snapshot().root()}" == "sum('1' more())"
  }

  expect completer.push("+", "+") fails :unexpected("+", [])
  expect completer.is_finished and completer.expected().is_empty() and completer.is_complete()
}

test "an incomplete input can't be finished, and can still go on" {
  var completer = after(json(), "[ null")
  expect completer.finish() fails :incomplete([",", "]"])
  expect "{Refusal.incomplete([",", "]"])}" == `expected "," or "]", and not the end`
  expect completer.push(",", ",") succeeds
}
