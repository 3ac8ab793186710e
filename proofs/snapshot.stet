// What follows for each node from a snapshot's being a parse tree.
part of snapshot

proof fn each_is_node(rules: Grammar, all: [Entry], id: Size) {
  require are_nodes(rules, all), id < all.size
  claim is_node(rules, all[..id], all[id])

  if id < all.size - 1 { each_is_node(rules, all[..all.size - 1], id) }
}

// The ids lead to the tokens, and those of the first `count` entries come first.
internal proof fn ids_lead_to_tokens(rules: Grammar, all: [Entry], count: Int) {
  require 0 <= count <= all.size

  spec tokens = tokens_in(rules, all)
  claim token_ids(all, 0).size == tokens.size
  claim every i, id in token_ids(all, 0) {
    token_in(rules, all[id]) == [tokens[i]]
      and (id < count) == (i < tokens_in(rules, all[..count]).size)
  }

  if all.last() is some(entry) {
    earlier = all[..all.size - 1]
    ids_lead_to_tokens(rules, earlier, min(count, earlier.size))
  }
}

// Writing a tree takes a pass to start each node, and at most one to end it.
spec fn passes_left(pending: [Node?]) -> Int {
  claim result >= 0

  pending.sum(next => if next is some(node) { 2 * node.size() } else { 1 })
}
