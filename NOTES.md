# Notes

## Open questions about the spec
- **Who splits the text into tokens?** The spec speaks only of tokens, so the caller does. A token
  arrives whole, with its kind, and its text is never examined.
- **When is the input over?** A list that could take another item is still growing, so some texts
  would never be all final. `finish` was added to let the caller say that no more will come.
- **How large may a grammar's trees be?** The spec sets no limit, but 40 short rules can make one
  token need 2^40 nodes, which would break rule 7. So `Grammar.new` has `max_nodes_per_token`. Its
  default of 100,000 is a guess: a few megabytes, and ten times what the largest test grammar needs.
- **How large may its tables be?** A grammar of 1 MB can need 20 GB, so there's also
  `max_table_size`. Its default of 50 million is a guess too: under 1 GB, and ten times what the
  largest test grammar needs. Sparse tables would let more through, but some would still be as large.
- **Should the package itself be safe for strangers' grammars?** It leaves three limits to the
  caller, which README.md lists. Within the defaults, a quote of 100 KB can make one `completion()`
  take 3 GB. The alternatives are a limit on its bytes, or tokens that borrow from the grammar.

## Rules that must always hold
1. My input followed by its completion always parses.
2. No completion has fewer tokens than the one that I'm given.
3. A node labeled final never changes as more input arrives.
4. A token is refused exactly when no valid text could have it next.
5. A refused token changes nothing.
6. A snapshot is the whole parse tree of my input and its completion, and nothing that I typed is
   labeled invented.
7. A grammar for which these can't hold is refused when I give it, and not halfway through my input.
   So after n tokens, my tree has at most n + 1 times `max_nodes_per_token` nodes.

## Other rules
- Quotes are only a way to spell a kind's name, so `"string"` and `string` are the same kind.
- A rule can't have the name of a kind that's in the placeholders, and neither can be given twice.
- A blank alternative is refused, so that a stray `|` can't make a rule optional.
- A rule that the first one never reaches is ignored, though its names still have to be defined.
  Its quotes are still kinds, so they're refused as `unexpected` and count toward `max_table_size`.
- A comment ends at a line feed, and not at a carriage return alone.
- A rule whose shortest text has more than 2^56 tokens is refused as `too_long`, whatever the limit.
  `too_large` is only reported of a grammar that has no other problem. `table_too_large` points
  to the first rule, and comes before any problem but those of syntax and names.
- A rule that matches nothing still has a node. It's invented until the input has got past it, or
  until it comes next and no token could ever be part of it. It doesn't come next while it's inside
  a rule, a choice or a repeated item that's still waiting for its first token.
- `expected` lists the kinds in the order of the placeholders, and then of the quotes in the rules.
- After `finish`, every token is refused, and a second `finish` does nothing.
