// How a tree is stored: as one list, in which each node comes straight after its descendants. The
// definitions here say when such a list is a parse tree, and are only for proofs.
import ../grammar { Grammar }
import ../grammar/bnf { Symbol, has_alternative, start_rule }
import ../grammar/kinds { Token }

// A token has its kind and its text. A rule has its number, and the position of its first
// descendant, which is its own position if it has none. A text can be of any length, so it's
// shared: a placeholder may be in a tree many times, and each snapshot or copy duplicates the
// latest entries.
pub type Entry = token(Size, Frozen<Text>) | rule(Size, Size)

// Whether the entries are one tree, whose root is the first rule.
pub spec fn is_parse_tree(grammar: Grammar, entries: [Entry]) -> Bool {
  are_nodes(grammar, entries) and root_symbols(entries, 0) == [:rule(start_rule)]
}

pub spec fn are_nodes(grammar: Grammar, entries: [Entry]) -> Bool {
  entry = entries.last() else return true
  earlier = entries[..entries.size - 1]
  are_nodes(grammar, earlier) and is_node(grammar, earlier, entry)
}

// A rule's descendants have to be whole trees, whose roots are its children and match it.
pub spec fn is_node(grammar: Grammar, earlier: [Entry], entry: Entry) -> Bool {
  match entry {
    :token(kind, _) => kind < grammar.tables.bnf.kind_count
    :rule(rule, first) =>
      is_forest(earlier, first) and matches(grammar, rule, root_symbols(earlier, first))
  }
}

// Whether the entries from `first` on are whole trees.
pub spec fn is_forest(entries: [Entry], first: Int) -> Bool {
  claim if result { first <= entries.size }

  if entries.size <= max(first, 0) { return entries.size == first }
  is_forest(entries[..start_of(entries, entries.size - 1)], first)
}

pub spec data Root { id: Int, symbol: Symbol }

// Returns the roots of those trees, last to first.
pub spec fn roots(entries: [Entry], first: Int) -> [Root] {
  if entries.size <= max(first, 0) { return [] }
  id = entries.size - 1
  [Root { id, symbol: symbol_of(entries[id]) }] + roots(entries[..start_of(entries, id)], first)
}

pub spec fn root_symbols(entries: [Entry], first: Int) -> [Symbol] {
  roots(entries, first).map(root => root.symbol)
}

// Returns where the tree with this root starts.
pub spec fn start_of(entries: [Entry], id: Int) -> Int {
  if entries.get(id) is some(:rule(_, first)) { min(first, id) } else { id }
}

pub spec fn symbol_of(entry: Entry) -> Symbol {
  match entry {
    :token(kind, _) => :token(kind)
    :rule(rule, _) => :rule(rule)
  }
}

// Returns the tokens among these entries.
pub spec fn tokens_in(grammar: Grammar, entries: [Entry]) -> [Token] {
  entries.flat_map(entry => token_in(grammar, entry))
}

pub spec fn token_in(grammar: Grammar, entry: Entry) -> [Token] {
  if entry is :token(kind, text) { [token_of(grammar, kind, text.value)] } else { [] }
}

// Returns a token of each of these kinds, with the typed text or else its placeholder.
pub spec fn spelled(grammar: Grammar, numbers: [Size], typed: Str?) -> [Token] {
  numbers.map(number => token_of(grammar, number, typed))
}

spec fn token_of(grammar: Grammar, number: Size, typed: Str?) -> Token {
  kind = grammar.kinds().get(number) else return Token { kind: "", text: "" }
  Token { kind: kind.name, text: typed else kind.placeholder.value }
}

// Whether this rule has a node, and one of its alternatives turns into these symbols when helpers
// are replaced by their own alternatives.
pub spec fn matches(grammar: Grammar, rule: Size, symbols: [Symbol]) -> Bool {
  opaque

  claim if result { rule < grammar.tables.bnf.rules.size }

  any choices: Choices { is_match(grammar, rule, choices, symbols) }
}

spec data Choices { alternative: Int, replacements: List<Replacement> }
spec data Replacement { at: Int, alternative: Int }

spec fn is_match(grammar: Grammar, rule: Size, choices: Choices, symbols: [Symbol]) -> Bool {
  has_alternative(grammar.tables.bnf, rule, choices.alternative)
    and grammar.has_node(rule)
    and symbols == replaced(
      grammar,
      grammar.tables.bnf.rules[rule][choices.alternative],
      choices.replacements,
    )
}

spec fn replaced(grammar: Grammar, start: [Symbol], replacements: [Replacement]) -> [Symbol] {
  last = replacements.last() else return start
  symbols = replaced(grammar, start, replacements[..replacements.size - 1])
  some(:rule(rule)) = symbols.get(last.at) else return symbols
  if not has_alternative(grammar.tables.bnf, rule, last.alternative) or grammar.has_node(rule) {
    return symbols
  }

  symbols[..last.at] + grammar.tables.bnf.rules[rule][last.alternative] + symbols[last.at + 1..]
}

pub proof fn alternative_matches(grammar: Grammar, rule: Size, alternative: Size) {
  require has_alternative(grammar.tables.bnf, rule, alternative) and grammar.has_node(rule)

  spec symbols = grammar.tables.bnf.rules[rule][alternative]
  claim matches(grammar, rule, symbols)

  prove is_match(grammar, rule, Choices { alternative, replacements: [] }, symbols)
}

pub proof fn still_matches(
  grammar: Grammar,
  rule: Size,
  below: [Symbol],
  helper: Size,
  alternative: Size,
  above: [Symbol],
) {
  require has_alternative(grammar.tables.bnf, helper, alternative) and not grammar.has_node(helper)
  require matches(grammar, rule, below + [:rule(helper)] + above)

  spec symbols = below + grammar.tables.bnf.rules[helper][alternative] + above
  claim matches(grammar, rule, symbols)

  prove every choices: Choices {
    if is_match(grammar, rule, choices, below + [:rule(helper)] + above) {
      matches(grammar, rule, symbols)
    }
  } by {
    replacements = choices.replacements + [Replacement { at: below.size, alternative }]
    prove is_match(grammar, rule, Choices { ..choices, replacements }, symbols)
  }
}
