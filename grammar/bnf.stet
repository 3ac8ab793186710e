// A grammar in its plainest form, with numbers for names and no groups or repetition.
import graph { Graph }

pub type Symbol = token(Size) | rule(Size)

// The symbols that one choice of a rule stands for. They're stored last to first, like every
// sequence of symbols in this package, so that they can be pushed on a stack as they are.
pub type Alternative = List<Symbol>

pub data Bnf { kind_count: Size, rules: List<List<Alternative>> }

// One step of a leftmost derivation. It either matches the next token, or replaces the next rule
// with one of its alternatives. A text's steps list its parse tree from the top down.
pub type Step = token(Size) | expand(Size, Size)

// The rule that a whole text has to match.
pub const start_rule = 0

// Returns a graph with an edge from each rule to each rule that its alternatives mention.
pub fn mentions(rules: [List<Alternative>]) -> Graph {
  Graph.of_lists(rules.map(alternatives => alternatives.flat_map(symbols => rules_in(symbols))))
}

pub fn rules_in(symbols: [Symbol]) -> List<Int> {
  symbols.filter_map(symbol => if symbol is :rule(rule) { Int(rule) } else { none })
}

// Why a rule can't be parsed or completed.
pub data Defect { rule: Size, flaw: Flaw }

pub type Flaw =
  | endless
  | too_long
  | too_large(Size)
  | left_recursive
  | ambiguous_empty
  | conflict(Size)

pub spec fn has_alternative(grammar: Bnf, rule: Int, alternative: Int) -> Bool {
  0 <= rule < grammar.rules.size and 0 <= alternative < grammar.rules[rule].size
}
