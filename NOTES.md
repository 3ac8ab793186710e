# Notes

## Open questions about the spec
There are none.

## Rules that must always hold
1. My input followed by its completion always parses, and no valid text that starts with my input has
   fewer tokens. Raw text followed by its ending, fed afresh, has just the tokens that the snapshot showed.
2. A node labeled final never changes as more input arrives, and neither does its span.
3. A token or a chunk is refused exactly when no valid text could have it next, or my input is
   finished. One that's refused changes nothing.
4. A snapshot is the whole parse tree of my input and its completion, and nothing that I typed is
   labeled invented.
5. A grammar for which these can't hold is refused when I give it, and not halfway through my input.
   So after n tokens, my tree has at most n + 1 times `max_nodes_per_token` nodes. A grammar that
   writes a kind both with quotes and without, or has a POSIX class in a set, is refused then too.
6. The same accepted text gives me the same tree, labels, spans, ending and expected kinds, however it
   was cut into chunks, and whatever characters were fed and taken back on the way.
7. A take-back fails exactly when my input is finished, or has too few characters, or has a final node
   that isn't final in the shorter text. One that fails changes nothing.
8. A refusal or a printed tree is one line, from which I can read back each kind or token's text
   exactly.

## Other rules

### Grammars
- A grammar with several problems reports the first. The rules come first, then the patterns, the size
  of the patterns' tables, the placeholders, and parting.
- Among the rules' problems, those of syntax and names come first. The last of those is a kind that's
  written both ways, and if there are several, the one that's quoted first is reported. Next is
  `table_too_large`, which points to the first rule. `too_large` comes last.
- A rule can't have the name of a kind that's in the placeholders, and neither can be given twice.
- A blank alternative is refused, so that a stray `|` can't make a rule optional.
- A rule that the first one never reaches is ignored, though its names still have to be defined.
  Its quotes are still kinds, so they're refused as `unexpected` and count toward `max_table_size`.
- A rule whose shortest text has more than 2^56 tokens is refused as `too_long`, whatever the limit.
- A pattern for a kind that the grammar doesn't have is refused, and so is a second one for a kind.
- A `[` before a `:` is refused even as the end of a range, as in `[A-[:]`.
- A kind that no rule uses is still read, so it can extend a piece or win a tie, and its placeholder
  has to read as that kind. Nothing has to be parted from it.
- A piece has to be partable from any text of a kind that may follow it, and not just its placeholder.
- Skipped text that parts two pieces may be several pieces, and may carry on a skipped piece that's
  open, as a line feed does for `#[^\n]*\n?`.

### Messages
- An error shows a pattern as it was given, so one that holds a real line feed takes two lines. A kind
  in the reason of a `bad_pattern` is escaped, since that reason is part of the message.
- "… is defined twice" escapes its kind, but puts no quotes around it.
- If several pieces can't be parted from a token, the error is about the token that starts with the
  lowest character. If that leaves a choice of pieces, or then of kinds, it names the one with the
  shortest text, and then the lowest.
- A take-back that's wrong in several ways reports the first of those in rule 7.

### Input
- A rule that matches nothing still has a node. It's invented until the input has got past it, or
  until it comes next and no token could ever be part of it. It doesn't come next while it's inside
  a rule, a choice or a repeated item that's still waiting for its first token.
- `expected` lists the kinds in the order of the placeholders, and then of the quotes in the rules.
- A second `finish` does nothing. After the first, even an empty chunk is refused, at the offset where
  the input ends.
- The "fewest characters" that complete an open piece are those of its own rest, and not of the whole
  ending. They're counted as characters, and not as bytes.
