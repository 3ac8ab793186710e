// Works out which alternative each token picks, and refuses a grammar where one token isn't enough.
import graph { Graph }
import ./bnf { Alternative, Bnf, Defect, Symbol, rules_are_below, rules_in }
import ./lengths { shortest_lengths }
import ./sizes { measure_trees }

// What a parser needs to know about one rule. The lists are indexed by kind of token.
pub data Guide {
  // The number of tokens in the rule's shortest text, and the first alternative that's as short.
  length: Size,
  shortest: Size,

  // The number of nodes in that text's tree, counting helpers, and the most that are added to it
  // when the rule gets its first token.
  size: Size = 0,
  growth: Size = 0,

  // The alternative that can start with each kind, if any can.
  predicted: List<Size?>,

  // Whether each kind can come straight after the rule.
  followers: List<Bool>,

  // Whether no token can ever be part of the rule.
  is_always_empty: Bool,
}

pub fn guides_for(grammar: Bnf, max_nodes: Size) -> List<Guide> fails Defect {
  claim if fails defect { defect.is_in(grammar) }

  lengths = shortest_lengths(grammar)
  var guides = List<Guide>()
  for rule, length in lengths {
    invariant guides.size == rule and have_room(grammar, guides)

    guides.push(Guide {
      length,
      shortest: shortest_alternative(grammar, lengths, rule),
      predicted: List.filled(grammar.kind_count, none),
      followers: List.filled(grammar.kind_count, false),
      is_always_empty: true,
    })
  }

  starts_with = links(grammar, lengths, :start)
  if starts_with.cycles().find_where(cycle => cycle is not none) is some(rule) {
    fail Defect { rule, flaw: :left_recursive }
  }

  is_start_of = starts_with.reversed()
  ends_with = links(grammar, lengths, :end)
  for kind in 0..grammar.kind_count {
    invariant guides.size == grammar.rules.size and have_room(grammar, guides)

    lookahead = Lookahead.new(grammar, lengths, is_start_of, kind)

    // allow(slow-guard): the search visits each of its starts anyway
    for rule, can_follow in ends_with.reached(lookahead.rules_just_before(grammar)) {
      invariant guides.size == grammar.rules.size and have_room(grammar, guides)

      predicted = lookahead.predict(grammar, rule, can_follow)
      edit guide = guides[rule]
      guide.predicted[kind] = predicted
      guide.followers[kind] = can_follow
      if predicted is not none { guide.is_always_empty = false }
    }
  }

  measure_trees(grammar, edit guides, starts_with, max_nodes)
  guides
}

spec fn have_room(grammar: Bnf, guides: [Guide]) -> Bool {
  every rule, guide in guides {
    bnf.has_alternative(grammar, rule, guide.shortest)
      and guide.predicted.size == grammar.kind_count
      and guide.followers.size == grammar.kind_count
  }
}

fn shortest_alternative(grammar: Bnf, lengths: [Size], rule: Size) -> Size {
  proved require lengths.size == grammar.rules.size, rule < lengths.size

  claim if succeeds { result < grammar.rules[rule].size }
  claim if fails defect { defect.is_in(grammar) }

  totals =
    grammar.rules[rule].map(symbols => symbols.sum(symbol => i128(length_of(symbol, lengths))))
  if totals.count(total => total == 0) > 1 { fail Defect { rule, flaw: :ambiguous_empty } }
  totals.find(lengths[rule]) else panic("a rule's length is that of one of its alternatives")
}

fn length_of(symbol: Symbol, lengths: [Size]) -> Size {
  proved require if symbol is :rule(rule) { rule < lengths.size }

  if symbol is :rule(rule) { lengths[rule] } else { 1 }
}

// Returns the symbols that a sequence's first token could belong to: its first symbol, and the next
// for as long as those can match nothing.
pub fn leading(symbols: [Symbol], lengths: [Size]) -> [Symbol] {
  from symbols
  proved require rules_are_below(symbols, lengths.size)

  claim rules_are_below(result, lengths.size)

  symbols[symbols.find_last_where(symbol => length_of(symbol, lengths) > 0) else 0..]
}

type Side = start | end

// Returns a graph with an edge from each rule to the rules that can be at one side of it.
fn links(grammar: Bnf, lengths: [Size], side: Side) -> Graph {
  proved require lengths.size == grammar.rules.size

  claim result.node_count == grammar.rules.size

  Graph.of_lists(grammar.rules.map(alternatives => alternatives.flat_map(symbols => match side {
    :start => rules_in(leading(symbols, lengths))
    :end => rules_in(leading(symbols.reversed(), lengths))
  })))
}

// What can start with one kind of token.
type Lookahead { kind: Size, lengths: [Size], starts_rule: List<Bool> }
  claim @starts_rule.size == @lengths.size

fn Lookahead.new(grammar: Bnf, lengths: [Size], is_start_of: Graph, kind: Size) -> Lookahead {
  proved require lengths.size == grammar.rules.size, is_start_of.node_count == lengths.size

  claim result.kind == kind and result.lengths == lengths

  var direct = List<Int>()
  for rule, alternatives in grammar.rules {
    if alternatives.any(symbols => leading(symbols, lengths).has(:token(kind))) {
      direct.push(rule)
    }
  }

  // allow(slow-guard): the search visits each of its starts anyway
  Lookahead { kind, lengths, starts_rule: is_start_of.reached(direct) }
}

fn Lookahead.starts(self, symbol: Symbol) -> Bool {
  proved require if symbol is :rule(rule) { rule < @lengths.size }

  match symbol {
    :token(kind) => kind == @kind
    :rule(rule) => @starts_rule[rule]
  }
}

// Returns the rules that this kind can follow within one alternative.
fn Lookahead.rules_just_before(self, grammar: Bnf) -> List<Int> {
  proved require @lengths.size == grammar.rules.size

  claim every rule in result { 0 <= rule < grammar.rules.size }

  var found = List<Int>()
  for alternatives in grammar.rules {
    for symbols in alternatives {
      var is_next = false
      for symbol in symbols {
        if is_next and symbol is :rule(rule) { found.push(rule) }
        is_next = @starts(symbol) or (is_next and length_of(symbol, @lengths) == 0)
      }
    }
  }

  found
}

// Returns the alternative that can start with this kind. It fails if two can, or if the token could
// just as well come after an empty match of the rule.
fn Lookahead.predict(self, grammar: Bnf, rule: Size, can_follow: Bool) -> Size? {
  proved require @lengths.size == grammar.rules.size,
    rule < @lengths.size,
    @kind < grammar.kind_count

  claim if fails defect { defect.is_in(grammar) }

  can_skip = can_follow and @lengths[rule] == 0
  var found: Size? = none
  for alternative, symbols in grammar.rules[rule] {
    if not leading(symbols, @lengths).any(symbol => @starts(symbol)) { continue }
    if can_skip or found is not none { fail Defect { rule, flaw: :conflict(@kind) } }
    found = alternative
  }

  found
}
