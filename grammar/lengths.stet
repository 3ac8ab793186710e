// Finds how many tokens are in each rule's shortest text.
import ./bnf { Alternative, Bnf, Defect, rules_in }

// An alternative's length so far, and how many of its symbols are rules of unknown length. Lengths
// can double with each rule, so they're added up in a type that can't overflow.
type Tally { rule: Size, length: i128, unknown: Int }

// This is Knuth's form of Dijkstra's algorithm. The shortest of the alternatives whose lengths are
// known settles its rule, since no other can get shorter.
pub fn shortest_lengths(grammar: Bnf) -> List<Size> fails Defect {
  var tallies = List<Tally>(), mentioned_by = List.filled(grammar.rules.size, List<Size>())
  for rule, alternatives in grammar.rules {
    for symbols in alternatives {
      inner_rules = rules_in(symbols)
      for inner in inner_rules { mentioned_by[inner].push(tallies.size) }
      tallies.push(Tally {
        rule,
        length: symbols.size - inner_rules.size,
        unknown: inner_rules.size,
      })
    }
  }

  var ready = Heap.of(tallies.filter(tally => tally.unknown == 0), is_shorter)
  var lengths: List<Size?> = List.filled(grammar.rules.size, none)
  while ready.pop(is_shorter) is some(best) {
    if lengths[best.rule] is not none { continue }
    length = Size.of(best.length) else fail Defect { rule: best.rule, flaw: :too_long }
    lengths[best.rule] = length
    for user in mentioned_by[best.rule] {
      edit tally = tallies[user]
      tally.length += length
      tally.unknown -= 1
      if tally.unknown == 0 { ready.push(tally, is_shorter) }
    }
  }

  lengths.map(length => length
    else fail Defect { rule: to_blame(grammar, lengths), flaw: :endless })
}

fn is_shorter(a: Tally, b: Tally) -> Bool { a.length < b.length }

// Of the rules that never end, picks one that isn't just waiting for another to be mended.
fn to_blame(grammar: Bnf, lengths: [Size?]) -> Size {
  waits_for = bnf.mentions(grammar.rules).filter_edges((_, edge) => lengths[edge.target] is none)
  order = waits_for.strongly_connected_components().order
  order.first_where(rule => lengths[rule] is none) else panic("some rule has no length")
}
