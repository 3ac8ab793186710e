// The reasons why a grammar is refused.
import scan
import ./quoting { escaped_kind, quoted_kind }

// Each case's comment says what it holds. Only a TextGrammar is refused with `bad_pattern`,
// `bad_placeholder` or `inseparable`.
pub type Problem =
  | syntax(Text)              // What's wrong with the notation.
  | undefined(Text)           // The name.
  | defined_twice(Text)       // The name of the rule or the kind.
  | written_both_ways(Text)   // The kind that's written both with quotes and without.
  | table_too_large(Size)     // The limit.
  | endless(Text)             // The rule's name.
  | too_long(Text)            // The rule's name.
  | too_large(Text, Size)     // The rule's name, and the limit.
  | left_recursive(Text)      // The rule's name.
  | ambiguous_empty(Text)     // The rule's name.
  | conflict(Text, Text)      // The rule's name, and the kind that doesn't decide its choice.
  | bad_pattern(Text, Text)   // The pattern, and what's wrong with it.
  | bad_placeholder(Text)     // The kind.
  | inseparable(Text?, Text)  // A kind, or none for skipped text, and the kind that it runs into.

// The position is in the text of the rules. It's none if the problem is in the placeholders or the
// patterns.
pub data GrammarError { problem: Problem, position: scan.Position? }

pub fn error_at(rules: Str, offset: Size, take problem: Problem) -> GrammarError {
  GrammarError { problem, position: scan.position(rules, offset) }
}

Problem is Shown {
  fn text(self) -> Text {
    match self {
      :syntax(message) => message
      :undefined(name) => "{name} is neither a rule nor a kind of token with a placeholder"
      :defined_twice(name) => "{escaped_kind(name)} is defined twice"
      :written_both_ways(kind) =>
        "the kind {quoted_kind(kind)} is written both with quotes and without, "
          + "so rename it or write it one way"
      :table_too_large(limit) =>
        "the rules times the kinds of token are more than {limit}, which is max_table_size"
      :endless(rule) => "{rule} can never end"
      :too_long(rule) => "the shortest text for {rule} has more tokens than a list can hold"
      :too_large(rule, limit) =>
        "{rule} can need more than {limit} nodes at once, which is max_nodes_per_token"
      :left_recursive(rule) => "{rule} can start with itself, so write it with * or + instead"
      :ambiguous_empty(rule) => "{rule} can match nothing in more than one way"
      :conflict(rule, kind) => "the token {quoted_kind(kind)} doesn't decide this choice in {rule}"
      :bad_pattern(pattern, why) => "the pattern `{pattern}` can't be used: {why}"
      :bad_placeholder(kind) =>
        "the placeholder for {quoted_kind(kind)} doesn't read as one token of that kind"
      :inseparable(kind, next) => {
        piece = kind.map(name => quoted_kind(name)) else "skipped text"
        "{piece} can run into {quoted_kind(next)}, and no skipped text parts them"
      }
    }
  }
}

GrammarError is Shown {
  fn text(self) -> Text {
    if @position is some(at) { return "line {at.line}, column {at.column}: {@problem}" }

    match @problem {
      :defined_twice(_) => "in the placeholders: {@problem}"
      :table_too_large(limit) =>
        "with the patterns, the tables have more than {limit} entries, which is max_table_size"
      else => "{@problem}"
    }
  }
}
