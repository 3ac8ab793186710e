// Why the builder's entries are a parse tree. Each open rule matches the children that it has so
// far, followed by its share of the parser's stack, and each step keeps that true.
part of builder

// `taken` is the symbol that a step is working on, if any. It has left the stack, and isn't a node
// yet.
spec fn Builder.fits(self, grammar: Grammar, taken: [Symbol]) -> Bool {
  are_nodes(grammar, @entries)
    and bnf.has_symbols(grammar.tables.bnf, @pending)
    and all_fit(grammar, @open_rules, @pending, taken, @entries)
}

spec fn all_fit(
  grammar: Grammar,
  open_rules: [OpenRule],
  stack: [Symbol],
  taken: [Symbol],
  done: [Entry],
) -> Bool {
  open = open_rules.last() else return stack + taken + root_symbols(done, 0) == [:rule(start_rule)]
  split = stack.size - open.remaining
  split >= 0
    and is_forest(done, open.first)
    and matches(grammar, open.rule, stack[split..] + taken + root_symbols(done, open.first))
    and all_fit(
      grammar,
      open_rules[..open_rules.size - 1],
      stack[..split],
      [:rule(open.rule)],
      done[..open.first],
    )
}

spec fn Builder.can_put_out(self, grammar: Grammar, entry: Entry) -> Bool {
  start = start_of(@entries + [entry], @entries.size)
  are_nodes(grammar, @entries)
    and is_node(grammar, @entries, entry)
    and bnf.has_symbols(grammar.tables.bnf, @pending)
    and all_fit(grammar, @open_rules, @pending, [symbol_of(entry)], @entries[..start])
}

proof fn helper_fits(builder: Builder, grammar: Grammar, helper: Size, alternative: Size) {
  require has_alternative(grammar.tables.bnf, helper, alternative) and not grammar.has_node(helper)
  require builder.fits(grammar, [:rule(helper)])

  spec stack = builder.pending
  spec symbols = grammar.tables.bnf.rules[helper][alternative]
  claim builder.open_rules.last() is some(open)
    and matches(
      grammar,
      open.rule,
      stack[stack.size - open.remaining..] + symbols + root_symbols(builder.entries, open.first),
    )

  if builder.open_rules.last() is some(open) {
    children = root_symbols(builder.entries, open.first)
    still_matches(
      grammar,
      open.rule,
      stack[stack.size - open.remaining..],
      helper,
      alternative,
      children,
    )
  }
}
