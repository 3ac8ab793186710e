# completer

This Stet package previews structured text while it's still arriving or being typed. You give it a
grammar, and feed it raw text in chunks that may stop anywhere, even inside a token. At any moment it
gives you the shortest ending that makes the text valid, and a whole tree whose nodes are labeled final,
growing or invented.

## Previewing text as it arrives

Make a program with `stet new preview tool empty`. In its folder, add this package with
`stet add PATH_TO_THIS_FOLDER vendor/completer`, and put this in src/main.stet.

```stet
import vendor/completer { TextCompleter, TextGrammar }

fn main() {
  grammar = TextGrammar.new(
    `binding = "let" name "=" name`,
    placeholders: [("name", "x")],
    patterns: [("name", "[a-z]+")],
    skipped: [`[ \n]+`, `#[^\n]*`],
  )

  var input = TextCompleter.new(grammar)
  for chunk in ["le", "t to", "tal ="] {
    input.feed(chunk)
    Console.print("«{input.ending()}» {input.snapshot().root()}")
  }

  input.feed(" 7") catch refusal { Console.print("{refusal}") }
}
```

`stet run src/main.stet` prints the ending and the tree after each chunk, and then a refusal. In a tree,
`~` marks what's growing and `+` what's invented.

```text
«t x=x» ~binding(~'let' +'x' +'=' +'x')
«=x» ~binding('let' ~'to' +'=' +'x')
«x» ~binding('let' 'total' '=' +'x')
the text can't go on as it does at byte 12
```

The [rules](#rules) say which tokens make a valid text, and the [patterns](#patterns) say how each kind
of token is spelled and what's skipped between them. A placeholder is the text to use when a token has
to be invented. If you already have a lexer, you can give the package [whole tokens](#whole-tokens).

The package's main promises are [proved](#whats-proved) for whole tokens, but for raw text most of them
are [only tested](#whats-only-tested). Read the [limits](#limits) before you write a grammar.

## Rules

The rules are given as text, and a whole text has to match the first of them.

| Write | For |
|-|-|
| `list = …` | A rule, which runs up to the next. A name has ASCII letters, digits and `_` |
| `number` | A rule, or a kind of token that's in `placeholders` |
| `"["` | The kind of token with that name. It's its own placeholder, unless you give it another. The escapes are `\"`, `\\`, `\n`, `\r` and `\t` |
| `a b`, `a \| b`, `(a b)` | A sequence, a choice and a group |
| `a?`, `a*`, `a+` | At most one, any number, and at least one |
| `()` | Nothing |
| `# …` | A comment, to the end of the line |

**Write each kind one way,** either with quotes or without. `"string"` and `string` would be the same
kind, so a grammar that has both is refused, even if one is in a rule that's never reached. If you
meant a keyword and a kind of text, rename the kind. A rule may share a keyword's name, as in
`select = "select" name`.

The next token has to decide each choice, so the grammar is LL(1). One that isn't, or that has a rule
that can never end, fails with a `GrammarError`, which says where and why. If two alternatives are
equally short, a completion uses the first.

## Patterns

A kind without a pattern matches just its name.

| Write | For |
|-|-|
| `a`, `é` | That character |
| `[a-z_]`, `[^"]` | Any character that's in the set, or any that isn't |
| `\n`, `\r`, `\t`, `\v`, `\f`, `\x1f`, `\u00e9` | A control character, or one by its code point |
| `\d`, `\s`, `\w` | An ASCII digit, space or character of a name. `\D`, `\S` and `\W` are all the others |
| `\.`, `\\`, `\[` | The character itself, for any but an ASCII letter or digit |
| `ab`, `a\|b`, `(ab)` | A sequence, a choice and a group |
| `a?`, `a*`, `a+` | At most one, any number, and at least one |

There's no `.`, `^`, `$`, `a{2}` or `a+?`. They're refused, so that they can't be mistaken for what
they mean elsewhere. So is a POSIX class like `[[:space:]]`: inside a set, a `[` directly before a `:`
has to be written `\[`.

A *piece* is a token, or skipped text. It takes the next character whenever it could then still become
a match of any pattern, whether or not the rules allow that kind there. Otherwise it ends, and has to
be a whole match. If several match, a kind without a pattern wins, then the pattern that was given
first, and skipped text last.

Besides a problem in the rules, `TextGrammar.new` fails for any of these reasons:

- A pattern is malformed, or matches empty text.
- A placeholder doesn't read as one token of its kind.
- A piece can't always be parted from a token that may follow it, as with two names in a row when
  nothing is skipped.
- The patterns make the tables [too large](#large-grammars).

## Calls on a `TextCompleter`

| Call | What it does |
|-|-|
| `feed(chunk)` | Adds any number of whole characters. If no valid text could go on with them, or the input is finished, it changes nothing, and fails with a `TextRefusal` that has the offset of the first impossible one |
| `take_back(count)` | Removes the last `count` characters, or [fails](#taking-characters-back) and changes nothing |
| `ending()` | The text to append: the open piece's rest, and then the placeholders |
| `completion()` | The ending's tokens that are wholly invented |
| `snapshot()` | The tree of the input and its ending |
| `expected()` | The kinds that the open token could have. If no piece is open, or it could still be skipped text, those of the next token |
| `is_complete()` | Whether the ending is empty |
| `finish()` | Ends the open piece, and makes every node final. If the input isn't valid as it stands, it fails and changes nothing |

A piece ends as soon as no character could extend it. Until then it's *open*, and makes nothing final.
Its rest is the one that gives the whole text the fewest tokens, then the one with the fewest
characters, and then the lowest by code point. The ending has skipped text before a token only if a
piece would otherwise run into it: a space if that serves, else the shortest, and then the lowest.

A copy goes its own way, so you can keep one to undo chunks or to try some. Nodes that became final after
the copy was made aren't final in it, so after an undo, redraw from its own count.

Feeding takes time in proportion to the chunk, however long the open piece is, except that a token's
text is joined once, when it ends. An array of a million numbers, in chunks of 20 characters with a
snapshot after each, takes about a second. No call recurses, so input can be nested to any depth.

### Taking characters back

After `take_back(count)`, the input is as if it had only been fed the shorter text. The count is of
characters, so `é` is one, and they needn't have come in one chunk. It can't be negative.

A final node is never undone, so a take-back can only reach the skipped text and the open token that
come after the last final token. It can't remove a character that ended that token, either. In JSON,
`[1, tr` can go back to `[1,` and no further.

| `TakeBackRefusal` | Why |
|-|-|
| `:finished` | The input is finished, so even a count of 0 fails |
| `:too_few(n)` | The input has only n characters |
| `:final(n)` | Taking back more than n characters would undo a final node |

The call takes a few microseconds, plus time in proportion to the count, however long the input and
its pieces are. For its sake, skipped text stays in memory until the next token ends, at a little over
its own size.

## Snapshots

A `Snapshot` has `root()`, `node(id)`, `node_count()` and `final_count()`, and you can keep it while more
arrives. A snapshot or a copy costs a few kilobytes, and about as much as the nodes that aren't final.

A `Node` has `id`, `label()`, `name()`, `token_text()`, `children()` and `tokens()`. Each token and each
match of a rule is a node, but a group or a repetition isn't.

A node's `span()` runs from its first token's `start` to just past its last, at `end`. It's none if the
node has no tokens, or comes from whole tokens. Offsets count bytes from 0, in the input followed by its
ending. A token's `typed_size()` says how many bytes of its text were typed, since an open token's
`token_text()` includes its invented rest.

| Label | The node |
|-|-|
| `:final` | Is the same, with the same id, in every later snapshot. The final nodes have the ids below `final_count()`, so a preview only has to redraw from the last count on |
| `:growing` | Has some of the input, and the next token could go inside it. In raw text, an open token is growing too, and counts as the next until it ends |
| `:invented` | Has none of the input, and may be gone from the next snapshot |

A refusal or a node prints as one line. A refusal or a `GrammarError` spells each kind as the rules do,
with `\"`, `\\`, `\n`, `\r` and `\t`. A printed tree has each token's text in single quotes, with `\'`,
`\\`, `\n`, `\r` and `\t`. The names and texts that calls return, or that errors carry, aren't escaped.

## Whole tokens

With a `Completer`, you split the text into tokens yourself, and put any spaces between them. Its
`Grammar` has the same rules and placeholders as a `TextGrammar`, and no patterns.

```stet
import vendor/completer { Completer, Grammar }

const rules = `
  call = name "(" (argument ("," argument)*)? ")"
  argument = number | call
  `

fn main() {
  grammar = Grammar.new(rules, [("name", "f"), ("number", "0")])
  var input = Completer.new(grammar)
  for (kind, text) in [("name", "max"), ("(", "("), ("number", "7"), (",", ",")] {
    input.push(kind, text)
  }

  Console.print(input.completion().map(token => token.text).join(""))
  Console.print("{input.snapshot().root()}")
  input.push(")", ")") catch refusal { Console.print("{refusal}") }
}
```

That prints the following.

```text
0)
~call('max' '(' argument('7') ',' +argument(+'0') +')')
expected "name" or "number", and not ")"
```

| Call | What it does |
|-|-|
| `push(kind, text)` | Adds a token, or fails with a `Refusal` and changes nothing |
| `completion()` | The fewest tokens that make the input valid, with placeholders for their text |
| `snapshot()` | The tree of the input and its completion. You can keep it while more arrives |
| `expected()`, `is_complete()` | The kinds that can come next, and whether the input is valid as it stands |
| `finish()` | Says that the input is over, which makes every node final. It fails if the input is incomplete |

A copy of a `Completer` goes its own way too, so use one to undo, or to try a half-typed token. A million
tokens of JSON, with a snapshot after each, take about a second. In this package's folder,
`stet run demo/main.stet` previews some JSON that way.

## Limits

### Writing a grammar

In these examples, a name has the pattern `[a-z]+`.

- **A line comment can't be skipped if a line feed is a token.** With ` +` and `#[^\n]*` skipped,
  `s = (name "=" name "\n")*` is refused, since nothing could part a comment from the `=`. Skip only
  ` +`, make `comment` a kind with that pattern and the placeholder `#`, and write
  `s = ((name "=" name)? comment? "\n")*`.
- **A rule that's never reached still reserves its keywords.** With `s = name  old = "let"`, the text
  `let` isn't a name, so its ending is `a` and `finish` fails. Delete the rule, or make it a comment.
- **Reading never goes back.** If a number has the pattern `\d+(e\d+)?`, then `s = number ("px" | "em")`
  takes `1px` but refuses `1em`, whose `e` has begun an exponent. Put skipped text between the two, as in
  `1 em`, or leave the exponent out of the pattern. In the same way, `<<a` isn't read as two `<` if `<<<`
  is a kind, and `1..2` isn't a range if a number may have a fraction.
- **A carriage return alone doesn't end a comment in the rules.** The comment hides all that comes before
  the next line feed, with no error. End the rules' lines with a line feed, or with both.
- **A trailing comma can't come after a repetition.** `s = "[" ("a" ("," "a")* ","?)? "]"` is refused,
  since the comma doesn't decide whether another item follows. Write
  `s = "[" items "]"  items = ("a" ("," items)?)?`.

### Previewing and editing

- **An ending can hold a NUL,** since that's the lowest character. With the pattern `'[^']'`, the ending
  of `'` is a NUL and then `'`, whatever the placeholder is. Leave control characters out of the set, as
  in `'[^'\x00-\x1f]'`.
- **Many backspaces are refused,** since they would undo a final node. In JSON, `take_back(1)` fails after
  `[1,`, `[true` or `[12 `. Go back to an earlier copy, or feed the shorter text to a new input.
- **A valid text can be previewed without its last token,** if a longer text has fewer tokens. With
  `s = "a" "/"?` and comments that start with `//`, the ending of `a/` is `/`, and its tree has just the
  `a`. `finish` accepts it all the same, and keeps the `/`, so call that on a copy to see the text as it
  stands.

### Time and memory

- **A snapshot after each chunk of one long token takes quadratic time,** since each joins the token's
  text. In chunks of 20 characters, that's about 3 seconds for 1 MB, and 20 for 2 MB. `ending()` doesn't
  join it, so use that after each chunk, and take snapshots less often.
- **The tree can take far more memory than the text.** A JSON array of 4 MB, `[1,1,…`, fed as one chunk,
  peaks at about 600 MB. Smaller chunks only bring that down to about 500 MB, so limit the input's size.
- **For whole tokens, `expected()` and a refusal slow down after a long row of optional parts,** or of
  empty rules, as in `s = a s z | ()  z = ()`. Leave out the empty rule. If the optional parts may come
  in any order, write them as `(a | b | c)*`.
- **A token takes a step for each optional part that it passes over.** A megabyte of records with 200
  optional fields takes a tenth of a second if each has them all, and under a second with just one.
  `(a | b | c)*` avoids this too.
- **A rule that ends with itself leaves a growing node for every item,** which each snapshot has to
  build. Write a long list with `*` where you can.

### Large grammars

`Grammar.new` and `TextGrammar.new` take the same two limits.

A few rules can describe a tree that no memory could hold, even for a short text, as `r0 = r1 r1`,
`r1 = r2 r2` and so on do. So a grammar is also refused if a rule's tree can have more than 100,000
nodes while it holds at most one token of the input. Here each use of a `?`, `*`, `+` or a choice in
parentheses counts as a node too, and so does each item that a `*` or a `+` repeats. To change that
limit, pass `max_nodes_per_token`.

A grammar's tables take up to 17 bytes for each rule times each kind of token, where a `?`, a `*` or
a choice in parentheses counts as a rule, and a `+` as two. It's refused if that product is over 50
million, and `max_table_size` changes the limit.

The patterns count toward that limit too. They become an automaton, in which a state counts as 16
entries, plus one for each place that it has reached in the patterns, and three for each range of
characters that it takes and each kind that it could still become. A keyword's character takes about 23,
but a pattern like `[ab]*a[ab][ab]` doubles with each `[ab]`.

If strangers write your grammars, lower both limits, and also limit these yourself:

- **The input,** since every token may add `max_nodes_per_token` nodes.
- **The length of the rules.** Each byte can take nearly 1 KB while the grammar is built, and the time
  can grow with the square of the length. A choice among 20,000 keywords takes about two seconds.
- **The length of the patterns.** The time to build can grow with the square of that, or of
  `max_table_size`. For raw text, a choice among 20,000 keywords takes about four seconds.
- **The length of each kind and placeholder,** since every token of a `completion()` has its own copy.

## What's proved

These are proved for whole tokens, and for every grammar that's accepted.

- The input followed by `completion()` parses, and no completion has fewer tokens.
- `push` accepts a token exactly when some valid text has it next and the input isn't finished, and
  `expected()` lists exactly those kinds.
- `is_complete()` is true, and `finish` succeeds, exactly when the input is a valid text.
- A `push` or a `finish` that fails changes nothing.
- A snapshot is a parse tree: its root is the first rule, and each rule's `children()` match that
  rule. The root's `tokens()` have the kinds and texts that were pushed, and then `completion()`'s.
- Each token that was pushed is final, and so is every node that ends before it. Each token of the
  completion is invented. After `finish`, every node is final.
- All that's inside a final node is final, and all that's inside an invented node is invented. So no
  invented node holds anything that was typed.
- A final node has the same label, name, text, `children()` and `tokens()` in every later snapshot.
- After n tokens, a snapshot has at most n + 1 times `max_nodes_per_token` nodes.
- Every call on a `Completer`, a `Snapshot` or a `Node` ends, and so does printing a node. None of
  them panics, unless memory runs out or a count of nodes or symbols passes 2^56.

For raw text, much less is proved. In particular, no proof says that a snapshot or an ending fits the
text that you fed, or that a call won't panic. Those are [only tested](#whats-only-tested).

- A `feed`, a `take_back` or a `finish` that fails changes nothing.
- A finished input refuses every chunk and every take-back. Before that, `take_back(0)` is never refused.
- A snapshot is a parse tree of some valid sequence of tokens.
- All that's inside a final node is final, and all that's inside an invented node is invented.
- A final node has the same label, name, text, `children()`, `tokens()` and `span()` in every later
  snapshot, even after a take-back.

`Grammar.new` is proved to end too, and to accept no grammar that's over `max_table_size`.

### Where the proofs stop

Reading your grammar's text isn't proved. So "valid" means valid by the rules and placeholders as the
package has read them.

Working out the parser's tables isn't proved either. They're checked each time that a grammar is built,
and the proofs hold for any that pass. So a bug there would make `Grammar.new` panic or refuse a good
grammar. It could also panic through a bug elsewhere in it, or in the libraries `graph` and `scan`.

The code that builds a grammar or reads raw text checks some of its own indexes and assumptions as it
runs, and panics if one is wrong. Only a bug should cause that, but no proof rules it out.

`stet add` lists some possible panics and endless loops that the proofs rule out, since it doesn't run
them. To run the proofs in your own project, use `stet prove deps`.

### What's only tested

These tests compare the package with slow models, on random grammars and inputs.

- tests/predictive.tests checks which rules are accepted, and that `Grammar.new` doesn't panic.
- tests/completion.tests checks refusals and completions against tests/model.tests. It starts from the
  rules' text, so it covers reading that text and numbering its names.
- tests/snapshots.tests checks trees against the same model, which covers telling rules from groups. It
  also checks that a growing node has some of the input, and that the next token could go inside it. The
  proofs would allow any rule's node that isn't final to be labeled growing.
- tests/text.tests checks raw text against tests/text_model.tests, with random patterns and chunks too.
  It covers the following.
  - The text followed by its ending is valid and has just the snapshot's tokens, and no valid text that
    starts with the input has fewer.
  - It makes no difference how the text is cut into chunks.
  - The right chunks are refused, at the right offsets, and `finish` succeeds when it should.
  - The right take-backs fail, for the right reasons. Any other leaves the tree, labels, spans, ending
    and expected kinds of a fresh input that was fed the shorter text.
  - The ending's exact text, `expected()`, `is_complete()`, and each node's label, span and typed size
    are the model's.
  - A grammar is refused as inseparable exactly when a piece can't be parted.
  - `TextGrammar.new` and the calls on a `TextCompleter` end, and don't panic.

Raw text has a recognizer of its own to say what may come next, and text/recognizer.tests compares that
with the proved parser. The rest is tested mostly by examples.

- A grammar within `max_nodes_per_token` isn't refused as too large, and one that writes a kind both
  ways is refused.
- Of two equally short completions, the first is given.
- Patterns are read as their notation says.
- The right refusal or `GrammarError` is given. Those and a printed node have the right text, from which
  each kind or token's text can be read back.
- Memory stays within the bounds in tests/memory.tests, and time within those in test/time_limits.stet.

To run the proofs and all the tests, use `stet prove` and `stet test --scripts` in this folder.
