// Finds how many tokens are in each rule's shortest text.
import graph { Graph }
import ./bnf { Alternative, Bnf, Defect, rules_in }

// An alternative's length so far, and how many of its symbols are rules of unknown length. Lengths
// can double with each rule, so they're added up in a type that can't overflow.
type Tally { rule: Size, length: i128, unknown: Int }

// This is Knuth's form of Dijkstra's algorithm. The shortest of the alternatives whose lengths are
// known settles its rule, since no other can get shorter.
pub fn shortest_lengths(grammar: Bnf) -> List<Size> fails Defect {
  claim if succeeds { result.size == grammar.rules.size }
  claim if fails defect { defect.is_in(grammar) }

  var tallies = List<Tally>(), mentioned_by = List.filled(grammar.rules.size, List<Size>())
  for rule, alternatives in grammar.rules {
    invariant are_linked(grammar, tallies, mentioned_by)

    for symbols in alternatives {
      invariant are_linked(grammar, tallies, mentioned_by)

      inner_rules = rules_in(symbols)
      tallies.push(Tally {
        rule,
        length: symbols.size - inner_rules.size,
        unknown: inner_rules.size,
      })

      for inner in inner_rules {
        invariant are_linked(grammar, tallies, mentioned_by)

        mentioned_by[inner].push(tallies.size - 1)
      }
    }
  }

  var ready = Heap.of(tallies.filter(tally => tally.unknown == 0), is_shorter)
  var lengths: List<Size?> = List.filled(grammar.rules.size, none)
  while ready.pop(is_shorter) is some(best) {
    invariant are_linked(grammar, tallies, mentioned_by)
    invariant every tally in ready.items() { tally.rule < lengths.size }
    decreases (lengths.count(length => length is none), ready.size)

    if lengths[best.rule] is not none { continue }
    length = Size.of(best.length) else fail Defect { rule: best.rule, flaw: :too_long }
    lengths[best.rule] = length
    for user in mentioned_by[best.rule] {
      invariant are_linked(grammar, tallies, mentioned_by)
      invariant every tally in ready.items() { tally.rule < lengths.size }

      edit tally = tallies[user]
      tally.length += length
      tally.unknown -= 1
      if tally.unknown == 0 { ready.push(tally, is_shorter) }
    }
  }

  lengths.map(length => length
    else fail Defect { rule: to_blame(grammar, lengths), flaw: :endless })
}

spec fn are_linked(grammar: Bnf, tallies: [Tally], mentioned_by: [List<Size>]) -> Bool {
  mentioned_by.size == grammar.rules.size
    and (every tally in tallies { tally.rule < grammar.rules.size })
    and every users in mentioned_by {
      every user in users { user < tallies.size }
    }
}

fn is_shorter(a: Tally, b: Tally) -> Bool { a.length < b.length }

// Of the rules that never end, picks one that isn't just waiting for another to be mended.
fn to_blame(grammar: Bnf, lengths: [Size?]) -> Size {
  proved require lengths.size == grammar.rules.size

  claim result < grammar.rules.size

  waits_for = Graph.of_lists(grammar.rules.map(alternatives => {
    alternatives.flat_map(symbols => rules_in(symbols).filter(inner => lengths[inner] is none))
  }))

  order = waits_for.strongly_connected_components().order
  order.first_where(rule => lengths[rule] is none) else panic("some rule has no length")
}
