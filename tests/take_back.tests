// Examples of taking back the last characters of a raw text.
import completer { Snapshot, Span, TakeBackRefusal, TextCompleter, TextGrammar }
import ./languages { bindings, fed, json, slashes }

fn second_token(now: Snapshot) -> Text { "{now.root().tokens()[1]}" }

fn tree(input: TextCompleter) -> Text { "{input.snapshot().root()}" }

test "the input goes on from the shorter text, and a snapshot and a copy stay as they were" {
  var input = fed(json(), `{"nx`)
  shown = input.snapshot()
  other = copy input
  input.take_back(1)
  expect second_token(input.snapshot()) == `~'"n"'` and input.ending() == `":null}`

  input.feed(`ame": tr`)
  expect input.ending() == "ue}" and second_token(input.snapshot()) == `'"name"'`
  expect input.snapshot().root().tokens()[1].span() == Span { start: 1, end: 7 }
  expect second_token(shown) == `~'"nx"'` and second_token(other.snapshot()) == `~'"nx"'`
}

test "a count is of characters, and later offsets are in the shorter text" {
  var input = fed(json(), `["a` + each("é", "€", "😀"))
  input.take_back(1)
  now = input.snapshot()
  token = now.root().tokens()[1]
  expect token.token_text() == `"a"` and token.typed_size() == 2
  expect token.span() == Span { start: 1, end: 4 } and input.ending() == `"]`
  expect input.feed(`\x`) fails :unexpected(4)
}

test "the characters needn't have come in one chunk" {
  var input = TextCompleter.new(json())
  for chunk in ["[1", "2.", "5"] { input.feed(chunk) }
  input.take_back(1)
  expect input.ending() == "0]"
  input.take_back(2)
  expect input.ending() == "]" and second_token(input.snapshot()) == "~'1'"
}

test "once a whole open token is taken back, another kind can come" {
  var input = fed(json(), "[tru")
  input.take_back(3)
  expect input.ending() == "]"
  expect input.expected() == ["string", "number", "null", "true", "false", `{`, "[", "]"]
  expect input.feed("false]") succeeds
}

test "a name that's shortened to a keyword needs a rest" {
  var input = fed(bindings(), "let lets")
  input.take_back(1)
  expect input.ending() == "a=x"
}

test "a comment can be shortened, and then removed" {
  var input = fed(bindings(), "let a # hi")
  input.take_back(2)
  expect input.ending() == "\n=x"
  input.take_back(2)
  expect input.ending() == "=x"
}

test "a skipped piece that has ended can be open again" {
  var input = fed(slashes(), "a /*é*/ /**/ /")
  input.take_back(8)
  expect input.ending() == "/"
  expect input.finish() fails :cut_short(2)
}

test "a refused chunk doesn't count, and nothing can be taken back once the input is finished" {
  var input = fed(json(), "tr")
  expect input.feed("ux") fails :unexpected(3)
  expect input.take_back(3) fails :too_few(2)
  expect input.ending() == "ue"
  input.take_back(0)
  expect input.ending() == "ue"
  input.take_back(2)
  expect input.ending() == "null"

  input.feed("12")
  input.finish()
  expect input.take_back(each(0, 1, 3)) fails :finished
}

// Returns the most that can be taken back, and checks that one more fails for a final node's sake.
fn most_taken_back(text: Str) -> Size {
  var input = fed(json(), text)
  before = tree(input)
  input.take_back(text.char_count()) catch :final(most) {
    expect input.take_back(most + 1) fails :final(_)
    expect tree(input) == before
    expect input.take_back(most) succeeds
    return most
  }

  panic("the text has a final token")
}

test most_taken_back {
  "[1,"      => 0
  `["é"`     => 0
  "[true"    => 0
  "[true "   => 1
  "[12 "     => 0  // Without the space, the number would be growing again.
  "[12  "    => 1
  `["é", "é` => 3
}

test "a refusal says why" {
  expect "{TakeBackRefusal.finished}" == "nothing can be taken back from a finished input"
  expect "{TakeBackRefusal.too_few(1)}" == "the input has only 1 character"
  expect "{TakeBackRefusal.final(2)}"
    == "taking back more than 2 characters would undo a final node"
}

test "a take-back brings back the optional parts that a long open token had passed over" {
  rules = TextGrammar.new(`s = "a" "b"? quote`, [("quote", "''")], [("quote", "'x*'")])
  var input = fed(rules, "a'" + "x".repeat(2000))
  input.take_back(2001)
  expect input.expected() == ["quote", "b"]
  expect input.feed("b") succeeds
}
