// The reasons why a grammar is refused.
import scan

pub type Problem = syntax(Text) | undefined(Text) | defined_twice(Text)

// The position is in the text of the rules. It's none if the problem is in the placeholders.
pub data GrammarError { problem: Problem, position: scan.Position? }

pub fn error_at(rules: Str, offset: Size, take problem: Problem) -> GrammarError {
  GrammarError { problem, position: scan.position(rules, offset) }
}

Problem is Shown {
  fn text(self) -> Text {
    match self {
      :syntax(message) => message
      :undefined(name) => "{name} is neither a rule nor a kind of token with a placeholder"
      :defined_twice(name) => "{name} is defined twice"
    }
  }
}

GrammarError is Shown {
  fn text(self) -> Text {
    position = @position else return "in the placeholders: {@problem}"
    "line {position.line}, column {position.column}: {@problem}"
  }
}
