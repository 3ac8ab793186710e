// Finds how large each rule's tree is, and refuses a grammar where one token could fill the memory.
// The number of tokens doesn't tell, since even a rule that matches nothing can have a huge tree.
import graph { Graph }
import ./bnf { Bnf, Defect, Symbol, rules_are_below, rules_in }
import ./lookahead { Guide, leading }

// Fills in each guide's size and growth. `starts_with` links each rule to those that can start it.
pub fn measure_trees(grammar: Bnf, edit guides: [Guide], starts_with: Graph, max_nodes: Size)
    fails Defect {
  proved require guides.size == grammar.rules.size, starts_with.node_count == guides.size
  proved require every rule, guide in guides { guide.shortest < grammar.rules[rule].size }

  claim if fails defect { defect.is_in(grammar) }

  shortest_uses = Graph.of_lists(List.filled_by(guides.size, rule => {
    rules_in(grammar.rules[rule][guides[rule].shortest])
  }))

  for rule in inner_first(shortest_uses) {
    size = size_with(guides, grammar.rules[rule][guides[rule].shortest])
    if size > max_nodes { fail Defect { rule, flaw: :too_large(max_nodes) } }
    guides[rule].size = Size(size)
  }

  lengths = guides.map(guide => guide.length)
  for rule in inner_first(starts_with) {
    for symbols in grammar.rules[rule] {
      growth = rules_in(leading(symbols, lengths)).map(inner => guides[inner].growth).max() else 0
      grown = size_with(guides, symbols) + growth
      if grown > max_nodes { fail Defect { rule, flaw: :too_large(max_nodes) } }
      edit guide = guides[rule]
      guide.growth = max(guide.growth, Int(grown) - guide.size)
    }
  }
}

// Returns the size of a rule's tree if it takes this alternative, and the shortest below that.
fn size_with(guides: [Guide], symbols: [Symbol]) -> i128 {
  proved require rules_are_below(symbols, guides.size)

  var size: i128 = 1
  for symbol in symbols {
    size += if symbol is :rule(rule) { guides[rule].size } else { 1 }
  }

  size
}

// A cycle of shortest alternatives adds no tokens, so it would be left recursion too.
fn inner_first(links: Graph) -> List<u32> {
  claim every rule in result { rule < links.node_count }

  links.reverse_toposort() catch _ { panic("left recursion has been refused") }
}
