# completer

A Stet package for previewing structured text while it's still arriving or being typed. You give it a
grammar, and then either whole tokens or [raw text](#raw-text). At any moment it gives you the
shortest ending that makes the text valid, and a whole tree whose nodes are labeled final, growing or
invented.

Add it to a program with `stet add PATH_TO_THIS_FOLDER vendor/completer`.

```stet
import vendor/completer { Completer, Grammar }

const rules = `
  call = name "(" (argument ("," argument)*)? ")"
  argument = number | call
  `

fn main() {
  grammar = Grammar.new(rules, [("name", "f"), ("number", "0")])
  var input = Completer.new(grammar)
  for (kind, text) in [("name", "max"), ("(", "("), ("number", "7"), (",", ",")] {
    input.push(kind, text)
  }

  Console.print(input.completion().map(token => token.text).join(""))
  Console.print("{input.snapshot().root()}")
  input.push(")", ")") catch refusal { Console.print("{refusal}") }
}
```

That prints the following, where `~` marks what's growing and `+` what's invented.

```text
0)
~call('max' '(' argument('7') ',' +argument(+'0') +')')
expected "name" or "number", and not ")"
```

With a `Completer`, you split the text into tokens yourself, and put any spaces between them.
demo/main.stet previews JSON that way, and `stet run demo/main.stet` runs it.

## Grammars

`Grammar.new(rules, placeholders)` takes the rules as text. A whole text has to match the first.

| Write | For |
|-|-|
| `list = …` | A rule, which runs up to the next. A name has ASCII letters, digits and `_` |
| `number` | A rule, or a kind of token that's in `placeholders` |
| `"["` | The kind of token with that name. It's its own placeholder, unless you give it another. The escapes are `\"`, `\\`, `\n`, `\r` and `\t` |
| `a b`, `a \| b`, `(a b)` | A sequence, a choice and a group |
| `a?`, `a*`, `a+` | At most one, any number, and at least one |
| `()` | Nothing |
| `# …` | A comment, to the end of the line |

**Write each kind one way,** either with quotes or without. `"string"` and `string` would be the same
kind, so a grammar that has both is refused, even if one is in a rule that's never reached. If you
meant a keyword and a kind of text, rename the kind. A rule may share a keyword's name, as in
`select = "select" name`.

The next token has to decide each choice, so the grammar is LL(1). One that isn't, or that has a rule
that can never end, fails with a `GrammarError`, which says where and why. If two alternatives are
equally short, a completion uses the first.

A few rules can describe a tree that no memory could hold, even for a short text, as `r0 = r1 r1`,
`r1 = r2 r2` and so on do. So a grammar is also refused if a rule's tree can have more than 100,000
nodes while it holds at most one token of the input. Here each use of a `?`, `*`, `+` or a choice in
parentheses counts as a node too, and so does each item that a `*` or a `+` repeats. To change that
limit, pass `max_nodes_per_token` to `Grammar.new`.

A grammar's tables take up to 17 bytes for each rule times each kind of token, where a `?`, a `*` or
a choice in parentheses counts as a rule, and a `+` as two. It's refused if that product is over 50
million, and `max_table_size` changes the limit.

If strangers write your grammars, lower both limits, and also limit these yourself:

- **The input,** since every token may add `max_nodes_per_token` nodes.
- **The length of the rules.** Each byte can take nearly 1 KB while the grammar is built, and the time
  can grow with the square of the length. A choice among 20,000 keywords takes about two seconds.
- **The length of each kind and placeholder,** since every token of a `completion()` has its own copy.

## Calls

| On a `Completer` | |
|-|-|
| `push(kind, text)` | Adds a token, or fails with a `Refusal` and changes nothing |
| `completion()` | The fewest tokens that make the input valid, with placeholders for their text |
| `snapshot()` | The tree of the input and its completion. You can keep it while more arrives |
| `expected()`, `is_complete()` | The kinds that can come next, and whether the input is valid as it stands |
| `finish()` | Says that the input is over, which makes every node final. It fails if the input is incomplete |

A copy of a Completer goes its own way, so use one to undo, or to try a half-typed token. Nodes that
became final after the copy was made aren't final in it, so after an undo, redraw from its own count.

A `Snapshot` has `root()`, `node(id)`, `node_count()` and `final_count()`. A `Node` has `id`,
`label()`, `name()`, `token_text()`, `children()` and `tokens()`. Each token and each match of a rule
is a node, but a group or a repetition isn't.

| Label | The node |
|-|-|
| `:final` | Is the same, with the same id, in every later snapshot. The final nodes have the ids below `final_count()`, so a preview only has to redraw from the last count on |
| `:growing` | Has some of the input, and the next token could go inside it. In raw text, an open token is growing too, and counts as the next until it ends |
| `:invented` | Has none of the input, and may be gone from the next snapshot |

A refusal or a node prints as one line. A refusal or a `GrammarError` spells each kind as the rules do,
with `\"`, `\\`, `\n`, `\r` and `\t`. A printed tree has each token's text in single quotes, with `\'`,
`\\`, `\n`, `\r` and `\t`. The names and texts that calls return, or that errors carry, aren't escaped.

A snapshot or a copy costs a few kilobytes, and about as much as the nodes that aren't final. A
million tokens of JSON, with a snapshot after each, take about a second. Write a long list with `*`,
since a rule that ends with itself leaves a growing node for every item. No call recurses, so input
can be nested to any depth.

## Raw text

A `TextCompleter` takes chunks that may stop inside a token, and splits them for you.

```stet
import vendor/completer { TextCompleter, TextGrammar }

fn main() {
  grammar = TextGrammar.new(
    `binding = "let" name "=" name`,
    placeholders: [("name", "x")],
    patterns: [("name", "[a-z]+")],
    skipped: [`[ \n]+`, `#[^\n]*`],
  )

  var input = TextCompleter.new(grammar)
  for chunk in ["le", "t to", "tal ="] {
    input.feed(chunk)
    Console.print("«{input.ending()}» {input.snapshot().root()}")
  }

  input.feed(" 7") catch refusal { Console.print("{refusal}") }
}
```

```text
«t x=x» ~binding(~'let' +'x' +'=' +'x')
«=x» ~binding('let' ~'to' +'=' +'x')
«x» ~binding('let' 'total' '=' +'x')
the text can't go on as it does at byte 12
```

### Patterns

A kind without a pattern matches just its name.

| Write | For |
|-|-|
| `a`, `é` | That character |
| `[a-z_]`, `[^"]` | Any character that's in the set, or any that isn't |
| `\n`, `\r`, `\t`, `\v`, `\f`, `\x1f`, `\u00e9` | A control character, or one by its code point |
| `\d`, `\s`, `\w` | An ASCII digit, space or character of a name. `\D`, `\S` and `\W` are all the others |
| `\.`, `\\`, `\[` | The character itself, for any but an ASCII letter or digit |
| `ab`, `a\|b`, `(ab)` | A sequence, a choice and a group |
| `a?`, `a*`, `a+` | At most one, any number, and at least one |

There's no `.`, `^`, `$`, `a{2}` or `a+?`. They're refused, so that they can't be mistaken for what
they mean elsewhere. So is a POSIX class like `[[:space:]]`: inside a set, a `[` directly before a `:`
has to be written `\[`.

A *piece* is a token, or skipped text. It takes the next character whenever it could then still become
a match of any pattern, whether or not the rules allow that kind there. Otherwise it ends, and has to
be a whole match. If several match, a kind without a pattern wins, then the pattern that was given
first, and skipped text last.

**Reading never goes back.** With the kinds `<` and `<<<`, the text `<<a` is refused, and isn't read as
two `<`. Likewise, if a number may have a fraction, then `1..2` can't be read as a range.

`TextGrammar.new` takes the same limits as `Grammar.new`, and refuses the same rules. It also fails if:

- A pattern is malformed, or matches empty text.
- A placeholder doesn't read as one token of its kind.
- A piece can't always be parted from a token that may follow it, as with two names in a row when
  nothing is skipped.
- The patterns take the tables over `max_table_size`. They become an automaton, in which a state counts
  as 16 entries, plus one for each place that it has reached in the patterns, and three for each range
  of characters that it takes and each kind that it could still become. A keyword's character takes
  about 23, but a pattern like `[ab]*a[ab][ab]` doubles with each `[ab]`.

If strangers write your patterns, limit their length and lower `max_table_size`, since the time to
build can grow with the square of either. A choice among 20,000 keywords takes about four seconds.

### Calls

| On a `TextCompleter` | |
|-|-|
| `feed(chunk)` | Adds any number of whole characters. If no valid text could go on with them, or the input is finished, it changes nothing, and fails with a `TextRefusal` that has the offset of the first impossible one |
| `take_back(count)` | Removes the last `count` characters, or [fails](#taking-characters-back) and changes nothing |
| `ending()` | The text to append: the open piece's rest, and then the placeholders |
| `completion()` | The ending's tokens that are wholly invented |
| `snapshot()` | The tree of the input and its ending |
| `expected()` | The kinds that the open token could have. If no piece is open, or it could still be skipped text, those of the next token |
| `is_complete()` | Whether the ending is empty |
| `finish()` | Ends the open piece, and makes every node final. If the input isn't valid as it stands, it fails and changes nothing |

A piece ends as soon as no character could extend it. Until then it's *open*, and makes nothing final.
Its rest is the one that gives the whole text the fewest tokens, then the one with the fewest
characters, and then the lowest by code point. The ending has skipped text before a token only if a
piece would otherwise run into it: a space if that serves, else the shortest, and then the lowest.

| On a `Node` | |
|-|-|
| `span()` | From its first token's `start` to just past its last, at `end`. It's none if the node has no tokens, or comes from a `Completer` |
| `typed_size()` | How many bytes of a token's text were typed. An open token's `token_text()` includes its invented rest |

Offsets count bytes from 0, in the input followed by its ending.

A copy goes its own way, and shares the open piece. Feeding takes time in proportion to the chunk,
however long that piece is, except that a token's text is joined once, when it ends. A snapshot joins
the open token's text too, which takes about a fifth of a millisecond for each megabyte. An array of a
million numbers, in chunks of 20 characters with a snapshot after each, takes about a second.

A token also takes a step for each optional part of the rules that it passes over. A megabyte of records
with 200 optional fields takes a tenth of a second if each has them all, and under a second with just one.

### Taking characters back

After `take_back(count)`, the input is as if it had only been fed the shorter text. The count is of
characters, so `é` is one, and they needn't have come in one chunk. It can't be negative.

**A final node is never undone,** so a take-back can only reach the skipped text and the open token
that come after the last final token. It can't remove a character that ended that token, either. In
JSON, `[1, tr` can go back to `[1,` and no further, and `[12 ` has to keep its space. To go back
further, use an earlier copy, or feed the shorter text to a new input.

| `TakeBackRefusal` | Why |
|-|-|
| `:finished` | The input is finished, so even a count of 0 fails |
| `:too_few(n)` | The input has only n characters |
| `:final(n)` | Taking back more than n characters would undo a final node |

The call takes a few microseconds, plus time in proportion to the count, however long the input and
its pieces are. For its sake, skipped text stays in memory until the next token ends, at a little over
its own size.

## What's proved

For whole tokens, and every grammar that's accepted:

- The input followed by `completion()` parses, and no completion has fewer tokens.
- `push` accepts a token exactly when some valid text has it next and the input isn't finished, and
  `expected()` lists exactly those kinds.
- `is_complete()` is true, and `finish` succeeds, exactly when the input is a valid text.
- A `push` or a `finish` that fails changes nothing.
- A snapshot is a parse tree: its root is the first rule, and each rule's `children()` match that
  rule. The root's `tokens()` have the kinds and texts that were pushed, and then `completion()`'s.
- Each token that was pushed is final, and so is every node that ends before it. Each token of the
  completion is invented. After `finish`, every node is final.
- All that's inside a final node is final, and all that's inside an invented node is invented. So no
  invented node holds anything that was typed.
- A final node has the same label, name, text, `children()` and `tokens()` in every later snapshot.
- After n tokens, a snapshot has at most n + 1 times `max_nodes_per_token` nodes.
- Every call on a `Completer`, a `Snapshot` or a `Node` ends, and so does printing a node. None of
  them panics, unless memory runs out or a count of nodes or symbols passes 2^56.

For raw text, much less is proved. In particular, no proof says that a snapshot or an ending fits the
text that you fed, or that a call won't panic. Those are [only tested](#whats-only-tested).

- A `feed`, a `take_back` or a `finish` that fails changes nothing.
- A finished input refuses every chunk and every take-back. Before that, `take_back(0)` is never refused.
- A snapshot is a parse tree of some valid sequence of tokens.
- All that's inside a final node is final, and all that's inside an invented node is invented.
- A final node has the same label, name, text, `children()`, `tokens()` and `span()` in every later
  snapshot, even after a take-back.

`Grammar.new` is proved to end too, and to accept no grammar that's over `max_table_size`.

### Where the proofs stop

Reading your grammar's text isn't proved. So "valid" means valid by the rules and placeholders as the
package has read them.

Working out the parser's tables isn't proved either. They're checked each time that a grammar is built,
and the proofs hold for any that pass. So a bug there would make `Grammar.new` panic or refuse a good
grammar. It could also panic through a bug elsewhere in it, or in the libraries `graph` and `scan`.

The code that builds a grammar or reads raw text checks some of its own indexes and assumptions as it
runs, and panics if one is wrong. Only a bug should cause that, but no proof rules it out.

`stet add` lists some possible panics and endless loops that the proofs rule out, since it doesn't run
them. To run the proofs in your own project, use `stet prove deps`.

### What's only tested

The first three are compared with slow models on random grammars.

- Reading a grammar's text, numbering its names, and telling its rules from its groups.
- Which grammars are accepted, and that `Grammar.new` doesn't panic. That a grammar within
  `max_nodes_per_token` isn't refused as too large is tested at the limit by examples.
- That a growing node has some of the input, and that the next token could go inside it. The proofs
  would allow any rule's node that isn't final to be labeled growing.
- How many bytes a grammar, a snapshot or a copy takes.
- Which of two equally short completions is given.
- Which `Refusal` or `GrammarError` is given, and the text of those and of a printed node, including
  that each kind or token's text can be read back.
- That a grammar is refused if it writes a kind both ways.

All the rest about raw text is only tested. The first six of these are compared with a slow model, on
random grammars, patterns and chunks.

- That the text followed by its ending is valid and has just the snapshot's tokens, and that no valid
  text that starts with the input has fewer.
- That it makes no difference how the text is cut into chunks.
- Which chunks are refused and at what offset, and when `finish` succeeds.
- Which take-backs fail and why, and that any other leaves the tree, labels, spans, ending and expected
  kinds of a fresh input that was fed the shorter text.
- The ending's exact text, `expected()`, `is_complete()`, and which label, span and typed size a node has.
- Which grammars are refused because a piece can't be parted.
- The notation of patterns, the other reasons to refuse a grammar, and time and memory.
- That `TextGrammar.new` and the calls on a `TextCompleter` end, and don't panic.
