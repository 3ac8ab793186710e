// A message or a printed tree is one line, from which each kind or token's text can be read back.
import completer { Completer, Grammar }

fn failure<T, E: Shown>(attempt: fn() -> T fails E) -> Text {
  _ = attempt() catch e { return "{e}" }
  "accepted"
}

test "line feeds and quotes are escaped in what's printed, and nowhere else" {
  var input = Completer.new(Grammar.new(`s = a ("," a)* "\n" "\""`, [("a", "A")]))
  input.push("a", "it's")
  expect failure(() => input.push("a", "a")) == `expected "," or "\n", and not "a"`
  expect failure(() => input.push(`"`, `"`)) == `expected "," or "\n", and not "\""`

  now = input.snapshot()
  expect "{now.root()}" == `~s('it\'s' +'\n' +'"')`
  expect now.root().tokens()[0].token_text() == "it's" and input.expected() == [",", "\n"]
}

test "a conflict over a line feed is reported on one line" {
  expect failure(() => Grammar.new(`s = "\n"? "\n"`))
    == `line 1, column 5: the token "\n" doesn't decide this choice in s`
}
