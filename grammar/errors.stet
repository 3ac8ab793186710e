// The reasons why a grammar is refused.
import scan

// Each case from `endless` on holds the name of a rule. A conflict also has a kind of token, and
// `too_large` and `table_too_large` have the limit.
pub type Problem =
  | syntax(Text)
  | undefined(Text)
  | defined_twice(Text)
  | table_too_large(Size)
  | endless(Text)
  | too_long(Text)
  | too_large(Text, Size)
  | left_recursive(Text)
  | ambiguous_empty(Text)
  | conflict(Text, Text)

// The position is in the text of the rules. It's none if the problem is in the placeholders.
pub data GrammarError { problem: Problem, position: scan.Position? }

pub fn error_at(rules: Str, offset: Size, take problem: Problem) -> GrammarError {
  GrammarError { problem, position: scan.position(rules, offset) }
}

Problem is Shown {
  fn text(self) -> Text {
    match self {
      :syntax(message) => message
      :undefined(name) => "{name} is neither a rule nor a kind of token with a placeholder"
      :defined_twice(name) => "{name} is defined twice"
      :table_too_large(limit) =>
        "the rules times the kinds of token are more than {limit}, which is max_table_size"
      :endless(rule) => "{rule} can never end"
      :too_long(rule) => "the shortest text for {rule} has more tokens than a list can hold"
      :too_large(rule, limit) =>
        "{rule} can need more than {limit} nodes at once, which is max_nodes_per_token"
      :left_recursive(rule) => "{rule} can start with itself, so write it with * or + instead"
      :ambiguous_empty(rule) => "{rule} can match nothing in more than one way"
      :conflict(rule, kind) => "the token \"{kind}\" doesn't decide this choice in {rule}"
    }
  }
}

GrammarError is Shown {
  fn text(self) -> Text {
    position = @position else return "in the placeholders: {@problem}"
    "line {position.line}, column {position.column}: {@problem}"
  }
}
