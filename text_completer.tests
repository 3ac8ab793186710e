import ./tests/languages { angles, bindings, fed, json, slashes, spaces }
import ./tree/spans { Span }

test "a chunk is refused at its first impossible character" {
  expect fed(json(), `{t`) fails :unexpected(1)
  expect fed(json(), "[01") fails :unexpected(2)
  expect fed(json(), "[1.]") fails :unexpected(3)
  expect fed(json(), "[1 ?") fails :unexpected(3)
  expect fed(bindings(), "lets") fails :unexpected(3)
  expect fed(angles(), "<<a") fails :unexpected(2)
  expect "{TextRefusal.unexpected(2)}" == "the text can't go on as it does at byte 2"
}

test "a chunk is refused whole, and its offset counts the bytes of earlier chunks" {
  var input = fed(json(), `["é",`)
  expect input.feed("1 2]") fails :unexpected(8)
  expect input.ending() == "null]"
  expect input.feed("1]") succeeds
}

test "the expected kinds are those of the open token, or else of the next" {
  expect fed(json(), `{"na`).expected() == ["string"]
  expect fed(json(), "[12").expected() == ["number"]
  expect fed(json(), "[12 ").expected() == [",", "]"]
  expect fed(json(), "[true").expected() == [",", "]"]
  expect fed(angles(), "<").expected() == ["<", "<<<"]
  expect fed(slashes(), "a/").expected() == ["/", "b"]
}

test "a kind without a pattern wins a tie, then the first pattern, and skipped text last" {
  rules = TextGrammar.new(
    `s = "a" "1" | late "2" | early "3"`,
    [("late", "c"), ("early", "b")],
    [("early", "[ab]"), ("late", "[abc]")],
    ["[abcd]"],
  )

  expect ["a", "b", "c", "d"].map(text => fed(rules, text).expected().join(" "))
    == ["1", "3", "2", "late early a"]
}

test "finishing fails and changes nothing if the open piece or the text can't end" {
  var input = fed(json(), "1.")
  expect input.finish() fails :cut_short(0)
  expect input.feed("5") succeeds

  input = fed(json(), "[12")
  expect input.finish() fails :incomplete([",", "]"])
  expect input.feed("3") succeeds

  input = fed(bindings(), "let a=let")
  expect input.finish() fails :cut_short(6)
  input = fed(slashes(), "a /* ")
  expect input.finish() fails :cut_short(2)
  expect "{TextRefusal.cut_short(2)}" == "the text ends partway through what starts at byte 2"
  expect "{TextRefusal.incomplete(["]"])}" == `expected "]", and not the end`
}

test "a finished input refuses every chunk" {
  var input = fed(TextGrammar.new(`s = "a"*`, skipped: [spaces]), "a ")
  for _ in 0..2 { input.finish() }
  expect input.feed(each("", " ", "a")) fails :unexpected(2)
  expect input.is_finished and input.expected().is_empty()
}

test "a copy goes its own way, even inside a token" {
  var original = fed(json(), "1"), other = copy original
  other.feed(".")
  expect other.finish() fails :cut_short(0)
  expect original.finish() succeeds
}

fn ending(rules: TextGrammar, text: Str) -> Text {
  input = fed(rules, text)
  expect input.is_complete() == input.ending().is_empty()
  input.ending()
}

test ending {
  json(), ""                 => "null"
  json(), `{"na`             => `":null}`
  json(), "[-"               => "0]"
  json(), "[1."              => "0]"
  json(), `"a\`              => `""`
  json(), "[1, "             => "null]"
  json(), "[12"              => "]"
  json(), "12"               => ""
  bindings(), ""             => "let x=x"
  bindings(), "le"           => "t x=x"
  bindings(), "let let"      => "a=x"
  bindings(), "let a # hi"   => "\n=x"
  bindings(), "let a=b # hi" => ""
  angles(), "<"              => "<<"
  angles(), "< "             => "<a"
  angles(), "< <a"           => ""
  slashes(), "a /* b"        => "*/"
}

test "an ending has no gaps where none are needed" {
  expect ending(
    TextGrammar.new(`s = name ("," name)*`, [("name", "x")], [("name", "[a-z]+")]),
    "ab,",
  ) == "x"
}

test "a valid text isn't complete if its last token could become skipped text, but can finish" {
  var input = fed(slashes(), "a/")
  expect input.ending() == "**/" and not input.is_complete()
  input.finish()
  expect input.ending() == "" and input.is_complete()
}

test "the completion leaves out the open token" {
  expect fed(json(), `{"na`).completion().map(token => token.kind) == [":", "null", "}"]
}

fn tree(input: TextCompleter) -> Text { "{input.snapshot().root()}" }

test "an open token is growing, and ends as soon as nothing could extend it" {
  var input = fed(json(), "[12")
  expect tree(input) == "~value(~array('[' ~value(~'12') +']'))"
  expect input.snapshot().final_count() == 1
  input.feed("3]")
  expect tree(input) == "value(array('[' value('123') ']'))"
}

test "a token that could go on is growing until the input is finished" {
  var input = fed(json(), "12")
  expect input.is_complete() and tree(input) == "~value(~'12')"
  input.finish()
  expect tree(input) == "value('12')"
}

test "an open token makes nothing before it final" {
  rules = TextGrammar.new(`s = t e "end"  t = "1"+  e = "2"?`)
  expect tree(fed(rules, "1e")) == "~s(~t('1') +e() ~'end')"
  expect tree(fed(rules, "1end")) == "s(t('1') e() 'end')"
}

test "a token says how much of it was typed" {
  now = fed(json(), `{"é":"é`).snapshot()
  expect now.root().tokens().map(token => token.typed_size()) == [1, 4, 1, 3, 0]
  expect now.root().typed_size() is none
}

fn token_at(now: Snapshot, position: Size) -> Text {
  token = now.root().tokens()[position]
  span = token.span() else return "no span"
  "{token} from {span.start} to {span.end}, {token.typed_size() else 0} typed"
}

test "spans count bytes in the input and its ending, however the input is cut" {
  is_cut_up = each(false, true)
  var input = TextCompleter.new(json()), shown = List<Snapshot>()
  for chunk in [`{"na`, `me": [tr`] {
    pieces: List<Text> = if is_cut_up {
      chunk.char_list().flat_map(c => ["{c}", ""])
    } else {
      [chunk]
    }

    for piece in pieces { input.feed(piece) }
    shown.push(input.snapshot())
  }

  expect input.ending() == "ue]}"
  expect token_at(shown[0], 1) == `~'"na"' from 1 to 5, 3 typed`
  expect token_at(shown[1], 1) == `'"name"' from 1 to 7, 6 typed`
  expect token_at(shown[1], 4) == "~'true' from 10 to 14, 2 typed"
  expect shown[1].root().span() == Span { start: 0, end: 16 }
}

test "a span leaves out the skipped text around it, whether that's typed or invented" {
  now = fed(bindings(), " let # é").snapshot()
  expect token_at(now, 1) == "+'x' from 10 to 11, 0 typed"
  expect now.root().span() == Span { start: 1, end: 13 }
}

test "a node has no span if it has no tokens, or they were given whole" {
  rules = TextGrammar.new(`s = e "a" e "b" e  e = ()`)
  now = fed(rules, "a").snapshot()
  expect now.root().children().map(child => child.span()?.end) == [none, 1, none, 2, none]
  expect Completer.new(rules.grammar).snapshot().root().span() is none
}

test "a set can have a bracket that's escaped, or isn't before a colon" {
  expect fed(TextGrammar.new(`s = "a" "b"`, skipped: [`[\[:s]+`]), "a[:sb").is_complete()
  expect fed(TextGrammar.new(`s = "a" "b"`, skipped: [`[[\]]+`]), "a[]b").is_complete()
}
