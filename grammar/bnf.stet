// A grammar in its plainest form, with numbers for names and no groups or repetition.
import graph { Graph }

pub type Symbol = token(Size) | rule(Size)

// The symbols that one choice of a rule stands for. They're stored last to first, like every
// sequence of symbols in this package, so that they can be pushed on a stack as they are.
pub type Alternative = List<Symbol>

pub type Bnf { pub readonly kind_count: Size, pub readonly rules: List<List<Alternative>> }
  claim @rules.size > 0 and every alternatives in @rules {
    every symbols in alternatives { are_below(symbols, @kind_count, @rules.size) }
  }

// Returns none if there's no rule, or a symbol stands for nothing.
pub fn Bnf.checked(kind_count: Size, take rules: List<List<Alternative>>) -> Bnf? {
  if rules.is_empty() { return none }
  for alternatives in rules {
    for symbols in alternatives {
      if not symbols.all(symbol => is_below(symbol, kind_count, rules.size)) { return none }
    }
  }

  Bnf { kind_count, rules }
}

fn is_below(symbol: Symbol, kind_count: Size, rule_count: Size) -> Bool {
  match symbol {
    :token(kind) => kind < kind_count
    :rule(rule) => rule < rule_count
  }
}

// One step of a leftmost derivation. It either matches the next token, or replaces the next rule
// with one of its alternatives. A text's steps list its parse tree from the top down.
pub type Step = token(Size) | expand(Size, Size)

// The rule that a whole text has to match.
pub const start_rule = 0

// Returns a graph with an edge from each rule to each rule that its alternatives mention.
pub fn mentions(rules: [List<Alternative>]) -> Graph {
  Graph.of_lists(rules.map(alternatives => alternatives.flat_map(symbols => rules_in(symbols))))
}

pub fn rules_in(symbols: [Symbol]) -> List<Int> {
  claim every rule in result {
    any symbol in symbols { symbol is :rule(inner) and inner == rule }
  }

  symbols.filter_map(symbol => if symbol is :rule(rule) { Int(rule) } else { none })
}

// Why a rule can't be parsed or completed.
pub data Defect { rule: Size, flaw: Flaw }

pub type Flaw =
  | endless
  | too_long
  | too_large(Size)
  | left_recursive
  | ambiguous_empty
  | conflict(Size)

pub spec fn has_alternative(grammar: Bnf, rule: Int, alternative: Int) -> Bool {
  0 <= rule < grammar.rules.size and 0 <= alternative < grammar.rules[rule].size
}

// Whether each of these symbols is one of the grammar's kinds or rules.
pub spec fn has_symbols(grammar: Bnf, symbols: [Symbol]) -> Bool {
  are_below(symbols, grammar.kind_count, grammar.rules.size)
}

spec fn are_below(symbols: [Symbol], kind_count: Size, rule_count: Size) -> Bool {
  every symbol in symbols { is_below(symbol, kind_count, rule_count) }
}

// Whether a list of this size has an item for each rule among these symbols.
pub spec fn rules_are_below(symbols: [Symbol], count: Int) -> Bool {
  every symbol in symbols {
    if symbol is :rule(rule) { rule < count }
  }
}

pub spec fn Defect.is_in(self, grammar: Bnf) -> Bool {
  @rule < grammar.rules.size and if @flaw is :conflict(kind) { kind < grammar.kind_count }
}
