// Writes the plain rules in reading order, with a helper's number after its name.
fn plain(rules: Str) -> Text {
  definition = read(rules, [("word", "x")]) catch e { return "{e}" }
  var lines = List<Text>()
  for rule, alternatives in definition.bnf.rules {
    choices = alternatives.map(symbols => spelled(definition, symbols))
    lines.push("{name_of(definition, :rule(rule))} = {choices.join(" | ")}")
  }

  lines.join("; ")
}

fn spelled(definition: Definition, symbols: [Symbol]) -> Text {
  if symbols.is_empty() { return "()" }
  symbols.reversed().map(symbol => name_of(definition, symbol)).join(" ")
}

fn name_of(definition: Definition, symbol: Symbol) -> Text {
  match symbol {
    :token(kind) => "<{definition.kinds.all[kind].name}>"
    :rule(rule) => {
      origin = definition.origins[rule]
      if origin.is_helper { "{origin.name.value}{rule}" } else { origin.name.value }
    }
  }
}

test "groups and repetitions become helpers" {
  expect plain(`a = word b | ()  b = "b" a`) == "a = <word> b | (); b = <b> a"
  expect plain(`a = "1" ("2" "3") "4"`) == "a = <1> <2> <3> <4>"
  expect plain(`a = "1" ("2" | "3")`) == "a = <1> a1; a1 = <2> | <3>"
  expect plain(`a = "1" "2"?`) == "a = <1> a1; a1 = <2> | ()"
  expect plain(`a = ("1" "2")*`) == "a = a1; a1 = <1> <2> a1 | ()"
  expect plain(`a = ("1" "2")+`) == "a = a2; a1 = <1> <2> a1 | (); a2 = <1> <2> a1"
}

test "unused rules are dropped, but their names are still checked" {
  expect plain(`a = c  b = a*  c = word?`) == "a = c; c = c2; c2 = <word> | ()"
  expect plain("a = word\nb = c").starts_with("line 2, column 5: c is neither")
}

test "a quoted kind is its own placeholder, unless it's given one" {
  definition = read(`a = "," ";" word`, [(",", ", "), ("word", "x")])
  expect definition.kinds.all.map(kind => "{kind.name}={kind.placeholder.value}")
    == [",=, ", "word=x", ";=;"]
}

test "a kind can't have two placeholders" {
  expect read("a = b", [("b", "1"), ("b", "2")]) fails GrammarError {
    problem: :defined_twice("b"),
    position: none,
  }
}

test "a problem in the placeholders has no line to point to" {
  error = GrammarError { problem: :defined_twice("b"), position: none }
  expect "{error}" == "in the placeholders: b is defined twice"
}

test "parentheses can be nested to any depth" {
  expect plain("a = {"(".repeat(100_000)}word{")".repeat(100_000)}") == "a = <word>"
}

test plain {
  ""                    => "line 1, column 1: expected a rule's name, and then ="
  " a b = word"         => "line 1, column 2: expected a rule's name, and then ="
  "a ="                 => "line 1, column 1: write () to match nothing"
  "a = | word"          => "line 1, column 5: write () to match nothing"
  "a = word |"          => "line 1, column 10: write () to match nothing"
  "a = (word |)"        => "line 1, column 12: write () to match nothing"
  "a = (word b = word)" => "line 1, column 5: this ( has no )"
  "a = word)"           => "line 1, column 9: this ) has no ("
  "a = word | *"        => "line 1, column 12: there's nothing here to repeat"
  "a = word a = word"   => "line 1, column 10: a is defined twice"
  "word = ()"           => "line 1, column 1: word is defined twice"
  `a = "b" b`           => "line 1, column 9: b is neither a rule nor a kind of token with a placeholder"
}
