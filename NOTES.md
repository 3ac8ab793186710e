# Notes

## Open questions about the spec
- **Should an error escape the pattern that it quotes?** For now it's shown as it was given, since
  only kinds and tokens' texts were to change. So the error for a malformed pattern that holds a real
  line feed, and not `\n`, takes two lines.

## Rules that must always hold
1. My input followed by its completion always parses.
2. No completion has fewer tokens than the one that I'm given.
3. A node labeled final never changes as more input arrives.
4. A token is refused exactly when no valid text could have it next.
5. A refused token changes nothing.
6. A snapshot is the whole parse tree of my input and its completion, and nothing that I typed is
   labeled invented.
7. A grammar for which these can't hold is refused when I give it, and not halfway through my input.
   So after n tokens, my tree has at most n + 1 times `max_nodes_per_token` nodes.
8. However the same accepted text is cut into chunks, I get the same tree, labels, spans and ending.
9. My text followed by its ending, fed afresh, is valid and has just the tokens that the snapshot
   showed. No valid text that starts with mine has fewer tokens.
10. A final node's span never changes.
11. A chunk is refused exactly when no valid text starts with my input and that chunk, or my input
    is finished. A refused chunk changes nothing.
12. After characters are taken back, I get the same tree, labels, spans, ending and expected kinds as
    from a fresh input that was fed the shorter text.
13. A take-back fails exactly when my input is finished, or has too few characters, or has a final node
    that isn't final in the shorter text. One that fails changes nothing.
14. A grammar that writes a kind both with quotes and without, or has a POSIX class in a set, is
    refused when I give it.
15. A refusal or a printed tree is one line, from which I can read back each kind or token's text
    exactly.

## Other rules
- A kind that's written both ways is a problem of names, and comes after the others of syntax and
  names. If there are several such kinds, the one that's quoted first is reported.
- A rule can't have the name of a kind that's in the placeholders, and neither can be given twice.
- A kind that has two placeholders is named without quotes, but with the same escapes.
- The reason in a `bad_pattern` is part of its message, so a kind that it quotes is escaped.
- A blank alternative is refused, so that a stray `|` can't make a rule optional.
- A rule that the first one never reaches is ignored, though its names still have to be defined.
  Its quotes are still kinds, so they're refused as `unexpected` and count toward `max_table_size`.
- A comment ends at a line feed, and not at a carriage return alone.
- A rule whose shortest text has more than 2^56 tokens is refused as `too_long`, whatever the limit.
  `too_large` is only reported of a grammar that has no other problem. `table_too_large` points
  to the first rule, and comes before any problem but those of syntax and names.
- A rule that matches nothing still has a node. It's invented until the input has got past it, or
  until it comes next and no token could ever be part of it. It doesn't come next while it's inside
  a rule, a choice or a repeated item that's still waiting for its first token.
- `expected` lists the kinds in the order of the placeholders, and then of the quotes in the rules.
- After `finish`, every token is refused, and a second `finish` does nothing.
- After `finish`, even an empty chunk is refused, at the offset where the input ends.
- A take-back that's wrong in several ways reports the first of those in rule 13.
- A valid text is incomplete if a longer one has fewer tokens. If `/` is a token and `//` starts a
  comment, the ending of `a/` is `/`. `finish` accepts it all the same.
- A piece has to be partable from any text of a kind that may follow it, and not just its placeholder.
- The "fewest characters" that complete an open piece are those of its own rest, and not of the whole
  ending. They're counted as characters, and not as bytes.
- Skipped text that parts two pieces may be several pieces, and may carry on a skipped piece that's
  open, as a line feed does for `#[^\n]*\n?`.
- A kind that no rule uses is still read, so it can extend a piece or win a tie, and its placeholder
  has to read as that kind. Nothing has to be parted from it.
- A `[` before a `:` is refused even as the end of a range, as in `[A-[:]`. The `[` that opens a set
  isn't inside it, so `[:alpha:]` is still a set of those characters.
- A pattern for a kind that the grammar doesn't have is refused, and so is a second one for a kind.
- A grammar for text reports a problem of its rules first, then of its patterns, then of its tables'
  size, then of its placeholders, and then of parting.
