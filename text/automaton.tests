// Each pattern is for the kind with its position.
fn built(given: [Str], max_size: Size = 10_000) -> Automaton {
  var all = Patterns.new()
  for kind, pattern in given { all.add(pattern, :token(kind)) }
  Automaton.new(all, max_size)
}

fn verdict(pattern: Str, text: Str) -> Text {
  machine = built([pattern])
  state = machine.walk(start, text) else return "never"
  if machine.state(state).outcome is none { "not yet" } else { "matches" }
}

test verdict {
  "ab", "a"             => "not yet"
  "ab", "ab"            => "matches"
  "ab", "abb"           => "never"
  "ab|cd", "ad"         => "never"
  "ab?c", "ac"          => "matches"
  "ab?c", "abb"         => "never"
  "a(b|cd)*e", "acdbbe" => "matches"
  "a(b|)c", "ac"        => "matches"
  "(ab)+", "aba"        => "not yet"
  "a+b*", "aba"         => "never"
  "(a+b)?c", "ac"       => "never"
  "(a*)*b", "aab"       => "matches"
  "[^a]é", "😀é"        => "matches"
}

test "the first pattern that matches wins" {
  machine = built(["ab", "[a-z]+", "a"])
  expect machine.walk(start, "ab") is some(both) and machine.state(both).outcome == :token(0)
  expect machine.walk(start, "a") is some(one) and machine.state(one).outcome == :token(1)
}

test "no text leads back to the start" { expect built(["a*b"]).walk(start, "a") != start }

test "a pattern that needs 2^40 states is given up on" {
  expect built(["[ab]*a" + "[ab]".repeat(40)]) fails TooLarge {}
}

test "a state's prospects leave out a pattern that could only lose" {
  machine = built(["ab|ac", "a[bc]", "a[b-d]d"])
  expect machine.state(start).prospects
    == [Prospect { outcome: :token(0), distance: 2 }, Prospect { outcome: :token(2), distance: 3 }]
}

fn rest(given: [Str], typed: Str, kinds: [Size]) -> Text? {
  machine = built(given)
  goals = Set.of(kinds.map(kind => Outcome.token(kind)))
  machine.shortest_rest(try machine.walk(start, typed), goals)
}

test "a rest has the fewest characters, and then the lowest" {
  expect rest(["ab*"], "a", [0]) == ""
  expect rest(["x(aaa|zz|y[c-e]|yb)"], "x", [0]) == "yb"
  expect rest(["x(aa|😀)"], "x", [0]) == "😀"
  expect rest(["let", "[a-z]+"], "let", [1]) == "a"
  expect rest(["let", "[a-z]+"], "lex", [0]) is none
  expect rest(["xbc", "xbb", "xba"], "x", [0, 1]) == "bb"
}
