// The grammars that the examples for raw text use.
import completer { TextCompleter, TextGrammar }

const json_rules = `
  value  = "null" | "true" | "false" | string | number | object | array
  object = "{" (member ("," member)*)? "}"
  member = string ":" value
  array  = "[" (value ("," value)*)? "]"
  `

pub const spaces = `[ \n]+`

pub fn json() -> TextGrammar {
  TextGrammar.new(
    json_rules,
    placeholders: [("string", `""`), ("number", "0")],
    patterns: [("string", `"([^"\\]|\\["\\nt])*"`), ("number", `-?(0|[1-9][0-9]*)(\.[0-9]+)?`)],
    skipped: [spaces],
  )
}

pub fn with_names(rules: Str, skipped: [Str] = []) -> TextGrammar {
  TextGrammar.new(rules, [("name", "x")], [("name", "[a-z]+")], skipped)
}

pub fn bindings() -> TextGrammar { with_names(`s = "let" name "=" name`, [spaces, `#[^\n]*`]) }

pub fn angles() -> TextGrammar {
  TextGrammar.new(`s = "<" "<" "a" | "<<<"`, skipped: [spaces])
}

// Here a token can still become a comment.
pub fn slashes() -> TextGrammar {
  TextGrammar.new(`s = "a" ("/" | "b")?`, skipped: [spaces, `/\*[^*]*\*/`])
}

pub fn fed(rules: TextGrammar, text: Str) -> TextCompleter {
  var input = TextCompleter.new(rules)
  input.feed(text)
  input
}
