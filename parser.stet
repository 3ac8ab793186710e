// A predictive parser, which works on numbered kinds of token and builds no tree. It reports the
// steps that it takes, and can work out the shortest way to end.
import ./grammar/bnf { Step, Symbol, start_rule }
import ./grammar/tables { Tables }

// `pending` is what the rest of the text has to match, with the next symbol last.
pub type Parser { tables: Frozen<Tables>, pending: List<Symbol> }

pub fn Parser.new(take tables: Frozen<Tables>) -> Parser {
  Parser { tables, pending: [:rule(start_rule)] }
}

pub fn Parser.accepts(self, kind: Size) -> Bool { @tables.can_start(@pending, kind) }

pub fn Parser.is_complete(self) -> Bool { @tables.can_skip(@pending) }

// Returns the steps up to and including this token, or none if it can't come next.
pub fn Parser.advance(edit self, kind: Size) -> List<Step>? {
  // This has to be asked first. The loop drops the optional rules that the token doesn't start, and
  // couldn't bring them back if it then met a mismatch.
  if not @accepts(kind) { return none }

  var steps = List<Step>()
  while @pending.last() is some(:rule(rule)) {
    guide = @tables.guides[rule]
    alternative = guide.predicted[kind] else guide.shortest
    steps.push(expand(@tables, edit @pending, rule, alternative))
  }

  _ = @pending.pop()
  steps.push(:token(kind))
  steps
}

// Takes the next rules for as long as they can only match nothing. No token has a say in those, so
// what they end needn't wait for one to become final.
pub fn Parser.skip_empty_rules(edit self) -> List<Step> {
  var steps = List<Step>()
  while @pending.last() is some(:rule(rule)) and @tables.guides[rule].is_always_empty {
    steps.push(expand(@tables, edit @pending, rule, @tables.guides[rule].shortest))
  }

  steps
}

// Returns the steps that end the text in the fewest tokens.
pub fn Parser.shortest_ending(self) -> List<Step> {
  var pending = copy @pending, steps = List<Step>()
  while pending.last() is some(symbol) {
    match symbol {
      :token(kind) => {
        _ = pending.pop()
        steps.push(:token(kind))
      }
      :rule(rule) => steps.push(expand(@tables, edit pending, rule, @tables.guides[rule].shortest))
    }
  }

  steps
}

// Replaces the rule at the top of the stack with one of its alternatives.
fn expand(tables: Tables, edit pending: List<Symbol>, rule: Size, alternative: Size) -> Step {
  _ = pending.pop()
  pending.extend(tables.bnf.rules[rule][alternative])
  :expand(rule, alternative)
}
