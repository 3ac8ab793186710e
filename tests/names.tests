// A kind of token is written either with quotes or without them, and never both ways.
import completer { Grammar, TextGrammar }
import ./languages { fed }

fn field_rules(kind: Str) -> Text {
  "field = type name \"=\" {kind}\ntype = \"string\" | \"bytes\""
}

fn fields(kind: Str) -> TextGrammar {
  patterns: List<(Str, Str)> = [("name", "[a-z]+"), (kind, `"[^"]*"`)]
  TextGrammar.new(field_rules(kind), [("name", "x"), (kind, `""`)], patterns, [" +"])
}

fn with_names(rules: Str) -> TextGrammar {
  TextGrammar.new(rules, [("name", "x")], [("name", "[a-z]+")], [" +"])
}

fn verdict<T>(build: fn() -> T fails completer.GrammarError) -> Text {
  _ = build() catch e { return "{e}" }
  "accepted"
}

test "a keyword can't share the name of a kind that's written without quotes" {
  message = `line 2, column 8: the kind "string" is written both with quotes and without, `
    + "so rename it or write it one way"
  expect verdict(() => fields("string")) == message
  expect verdict(() => Grammar.new(field_rules("string"), [("name", "x"), ("string", `""`)]))
    == message
}

test "once the kind is renamed, the keyword is its own kind" {
  expect fed(fields("text"), `string a = "b"`).is_complete()
  expect fed(fields("text"), `"x" a = "b"`) fails :unexpected(0)
  expect fed(fields("text"), "str").ending() == `ing x=""`
}

test "a rule may share a keyword's name, and a kind with a pattern may always be quoted" {
  expect fed(with_names(`select = "select" name`), "sel").ending() == "ect x"
  expect fed(with_names(`s = "name" "=" "name"`), "a=b").is_complete()
}

test "a quote counts even in a rule that's never reached" {
  expect verdict(() => with_names("s = name\nold = \"name\""))
    .starts_with(`line 2, column 7: the kind "name"`)
}
