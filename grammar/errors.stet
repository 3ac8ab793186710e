// The reasons why a grammar is refused.
import scan
import ./quoting { escaped_kind, quoted_kind }

// `written_both_ways` has a kind that the rules write both with quotes and without.
//
// Each case from `endless` to `conflict` holds the name of a rule. A conflict also has a kind of
// token, and `too_large` and `table_too_large` have the limit.
//
// The last three are only for text. `bad_pattern` has the pattern and what's wrong with it, and
// `bad_placeholder` has the kind. `inseparable` has a kind, or none for skipped text, and the kind
// that it would run into.
pub type Problem =
  | syntax(Text)
  | undefined(Text)
  | defined_twice(Text)
  | written_both_ways(Text)
  | table_too_large(Size)
  | endless(Text)
  | too_long(Text)
  | too_large(Text, Size)
  | left_recursive(Text)
  | ambiguous_empty(Text)
  | conflict(Text, Text)
  | bad_pattern(Text, Text)
  | bad_placeholder(Text)
  | inseparable(Text?, Text)

// The position is in the text of the rules. It's none if the problem is in the placeholders or the
// patterns.
pub data GrammarError { problem: Problem, position: scan.Position? }

pub fn error_at(rules: Str, offset: Size, take problem: Problem) -> GrammarError {
  GrammarError { problem, position: scan.position(rules, offset) }
}

Problem is Shown {
  fn text(self) -> Text {
    match self {
      :syntax(message) => message
      :undefined(name) => "{name} is neither a rule nor a kind of token with a placeholder"
      :defined_twice(name) => "{escaped_kind(name)} is defined twice"
      :written_both_ways(kind) =>
        "the kind {quoted_kind(kind)} is written both with quotes and without, "
          + "so rename it or write it one way"
      :table_too_large(limit) =>
        "the rules times the kinds of token are more than {limit}, which is max_table_size"
      :endless(rule) => "{rule} can never end"
      :too_long(rule) => "the shortest text for {rule} has more tokens than a list can hold"
      :too_large(rule, limit) =>
        "{rule} can need more than {limit} nodes at once, which is max_nodes_per_token"
      :left_recursive(rule) => "{rule} can start with itself, so write it with * or + instead"
      :ambiguous_empty(rule) => "{rule} can match nothing in more than one way"
      :conflict(rule, kind) => "the token {quoted_kind(kind)} doesn't decide this choice in {rule}"
      :bad_pattern(pattern, why) => "the pattern `{pattern}` can't be used: {why}"
      :bad_placeholder(kind) =>
        "the placeholder for {quoted_kind(kind)} doesn't read as one token of that kind"
      :inseparable(kind, next) => {
        piece = kind.map(name => quoted_kind(name)) else "skipped text"
        "{piece} can run into {quoted_kind(next)}, and no skipped text parts them"
      }
    }
  }
}

GrammarError is Shown {
  fn text(self) -> Text {
    if @position is some(at) { return "line {at.line}, column {at.column}: {@problem}" }

    match @problem {
      :defined_twice(_) => "in the placeholders: {@problem}"
      :table_too_large(limit) =>
        "with the patterns, the tables have more than {limit} entries, which is max_table_size"
      else => "{@problem}"
    }
  }
}
