// A message or a printed tree is one line, from which each kind or token's text can be read back.
import completer { Completer, Grammar, TextCompleter, TextGrammar }
import scan
import ./helpers { verdict }

test "line feeds and quotes are escaped in what's printed, and nowhere else" {
  var input = Completer.new(Grammar.new(`s = a ("," a)* "\n" "\""`, [("a", "A")]))
  input.push("a", "it's")
  expect verdict(() => input.push("a", "a")) == `expected "," or "\n", and not "a"`
  expect verdict(() => input.push(`"`, `"`)) == `expected "," or "\n", and not "\""`

  now = input.snapshot()
  expect "{now.root()}" == `~s('it\'s' +'\n' +'"')`
  expect now.root().tokens()[0].token_text() == "it's" and input.expected() == [",", "\n"]
}

test "a conflict over a line feed is reported on one line" {
  expect verdict(() => Grammar.new(`s = "\n"? "\n"`))
    == `line 1, column 5: the token "\n" doesn't decide this choice in s`
}

// Each is as the rules spell it.
table Sign        | text: Str | spelling: Str {
  double_quote    | `"`       | `\"`
  single_quote    | "'"       | "'"
  backslash       | `\`       | `\\`
  line_feed       | "\n"      | `\n`
  carriage_return | "\r"      | `\r`
  tab             | "\t"      | `\t`
  letter          | "n"       | "n"
  parenthesis     | "("       | "("
  accent          | "é"       | "é"
}

// Returns the texts that a line has in these quotes.
fn read_back(line: Str, quote: Char) -> List<Text> {
  expect not line.char_list().any(c => c is '\n' | '\r' | '\t')

  var input = scan.new(line), found = List<Text>(), is_inside = false
  while input.next() is some(c) {
    if c == quote {
      is_inside = not is_inside
      if is_inside { found.push("") }
    } else if is_inside {
      found[found.size - 1].push_char(if c == '\\' { unescaped(input.next(), quote) } else { c })
    }
  }

  expect not is_inside
  found
}

fn unescaped(escape: Char?, quote: Char) -> Char {
  match escape {
    'n' => '\n'
    'r' => '\r'
    't' => '\t'
    '\\' => '\\'
    else => {
      expect escape == quote
      quote
    }
  }
}

fn kinds_in<T, E: Shown>(attempt: fn() -> T fails E) -> List<Text> {
  read_back(verdict(() => attempt()), '"')
}

test "each kind can be read back from every message that quotes it" (
  first: Sign,
  others: List<Sign>,
) {
  kind = first.text + others.map(sign => sign.text).join("")
  spelling = first.spelling + others.map(sign => sign.spelling).join("")
  rule = "s = \"{spelling}\""

  var input = Completer.new(Grammar.new(rule, [("x", "x")]))
  expect kinds_in(() => input.push(kind + "?", "")) == [kind + "?"]
  expect kinds_in(() => input.push("x", "")) == [kind, "x"]
  expect kinds_in(() => input.finish()) == [kind]
  expect input.finish() fails :incomplete([kind])
  input.push(kind, "")
  expect kinds_in(() => input.push(kind, "")) == [kind]

  var raw = TextCompleter.new(TextGrammar.new(rule))
  expect kinds_in(() => raw.finish()) == [kind] and raw.ending() == kind

  expect kinds_in(() => Grammar.new("{rule}? \"{spelling}\"")) == [kind]
  expect kinds_in(() => TextGrammar.new("s = ()", [], [(kind, "x")])) == [kind]
  expect kinds_in(() => TextGrammar.new(rule, [], [(kind, "x"), (kind, "y")])) == [kind]
  expect kinds_in(() => TextGrammar.new(rule, [(kind, "x")])) == [kind]
  expect kinds_in(() => TextGrammar.new(rule + "+", [(kind, "x")], [(kind, "x+")])) == [kind, kind]
  expect verdict(() => Grammar.new(rule, [(kind, "x"), (kind, "y")]))
    == "in the placeholders: {spelling} is defined twice"
}

test "each token's text can be read back from a printed tree" (
  tokens: List<List<Sign>>,
  junk: Text,
) {
  texts = tokens.map(signs => signs.map(sign => sign.text).join("")) + [junk]
  var input = Completer.new(Grammar.new(`s = t*  t = "a"`))
  for text in texts { input.push("a", text) }
  expect read_back("{input.snapshot().root()}", '\'') == texts
}
