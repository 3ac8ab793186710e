// A kind of token is written either with quotes or without them, and never both ways.
import completer { Completer, Grammar, GrammarError, TextGrammar }
import random
import ./helpers { verdict }
import ./languages { fed, with_names }

fn field_rules(kind: Str) -> Text {
  "field = type name \"=\" {kind}\ntype = \"string\" | \"bytes\""
}

fn fields(kind: Str) -> TextGrammar {
  patterns: List<(Str, Str)> = [("name", "[a-z]+"), (kind, `"[^"]*"`)]
  TextGrammar.new(field_rules(kind), [("name", "x"), (kind, `""`)], patterns, [" +"])
}

test "a keyword can't share the name of a kind that's written without quotes" {
  message = `line 2, column 8: the kind "string" is written both with quotes and without, `
    + "so rename it or write it one way"
  expect verdict(() => fields("string")) == message
  expect verdict(() => Grammar.new(field_rules("string"), [("name", "x"), ("string", `""`)]))
    == message
}

test "once the kind is renamed, the keyword is its own kind" {
  expect fed(fields("text"), `string a = "b"`).is_complete()
  expect fed(fields("text"), `"x" a = "b"`) fails :unexpected(0)
  expect fed(fields("text"), "str").ending() == `ing x=""`
}

test "a rule may share a keyword's name, and a kind with a pattern may always be quoted" {
  expect fed(with_names(`select = "select" name`, [" +"]), "sel").ending() == "ect x"
  expect fed(with_names(`s = "name" "=" "name"`, [" +"]), "a=b").is_complete()
}

test "a quote counts even in a rule that's never reached" {
  expect verdict(() => with_names("s = name\nold = \"name\"", [" +"]))
    .starts_with(`line 2, column 7: the kind "name"`)
}

test "it's a problem of names, so it comes before those of the tables" {
  expect Grammar.new(`s = a | "a"`, [("a", "A")], max_table_size: each(0, 100)) fails GrammarError {
    problem: :written_both_ways("a"),
    ..,
  }
}

// a and b have placeholders, and r1 is also a rule's name.
const spellings: List<Text> = ["a", "b", `"a"`, `"b"`, `"c"`, `"r1"`]

test "words that are written differently are different kinds, or else the grammar is refused" (
  seed: u64,
) {
  var rng = random.new(seed)
  bodies = List.filled_by(1 + rng.below(3), _ => {
    List.filled_by(1 + rng.below(3), _ => copy spellings[rng.below(spellings.size)])
  })

  // Each word has a line to itself, and only the first rule is reached.
  var lines = List<Text>()
  for rule, body in bodies { lines.extend(["r{rule} ="] + body) }
  clash = lines.find_where(line => line.starts_with(`"`) and lines.has(line.trim_chars(`"`)))

  grammar = Grammar.new(lines.join("\n"), [("a", "A"), ("b", "B")]) catch e {
    expect clash is some(at) and "{e}".starts_with("line {at + 1}, column 1: the kind {lines[at]} ")
    return
  }

  kinds = Completer.new(grammar).completion().map(token => token.kind)
  for at, word in bodies[0] { expect kinds.find(kinds[at]) == bodies[0].find(word) }
  expect clash is none
}
