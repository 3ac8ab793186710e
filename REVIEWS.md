# Reviews

## 2027-01-08: the whole package, at 30ad9ec

**No bug was found.** Most of the effort went to raw text and take-backs, where the least is proved.

### What was tried
All of it went through a separate program that added the package with `stet add`.

- About 20,000 random grammars, against a model written for this review. They had overlapping
  keywords, negated sets, skipped text that resembles tokens, and characters of 1, 2 and 4 bytes. Each
  got 70 steps of feeding, taking back, copying and going back to a copy. Refusals, rests, token
  counts, tokens' labels and spans, and expected kinds all agreed, and so did a fresh input.
- 60,000 random patterns, against Python's `re`. The 28,000 that were accepted matched the same texts.
- Every prefix of 300 JSON documents. With its ending, Python's `json` read each one.
- A string of 300 MB, 5 million open brackets, take-backs at the edges of the stored blocks, 16 copies
  that take back and feed in separate tasks, and thousands of keywords beside Chinese or Unicode names.
- README.md's two examples, and whole tokens with rules that match nothing.

### For the owner to decide
The documents allow each of these, but a user could be hurt by it.

1. **Many ordinary backspaces are refused.** In JSON, `take_back(1)` fails with `:final(0)` after
   `[1,`, `[12 `, `[true`, `{"a"` and `[1,2]`. So an editor still has to keep a copy for each
   keystroke, or feed the text again, which the ticket wanted to avoid. This is NOTES.md's open question.
2. **Line comments can't be skipped where a line feed is a token,** as in INI, TOML or Python.
   `s = (name "=" name "\n")*`, with ` +` and `#[^\n]*` skipped, is refused: `skipped text can run into
   "=", and no skipped text parts them`. That follows from the rule on parting, but README.md doesn't
   mention the case. The comment has to become a kind of token, which the rules put before the `"\n"`.
3. **Previewing one long token takes quadratic time,** since each snapshot joins its text. A JSON
   string in chunks of 20 characters, with a snapshot after each, took 2 s for 1 MB and 36 s for 4 MB.
   With `ending()` in place of the snapshot, 4 MB took 0.2 s. An embedded file could be that long.
4. **A valid text can be shown without its last token.** With `s = "a" "/"?` and `//` comments, `a/`
   has the ending `/` and the tree `s('a')`, but `finish` then gives `s('a' '/')`. The owner has
   already accepted the ending. The preview changing at `finish` follows from it.
5. **An ending can hold a NUL,** since that's the lowest code point. With the pattern `'[^']'`, the
   ending of `'` is a NUL and then `'`, which a preview would show or pass on.
6. **POSIX classes are read as something else, with no error.** If `[[:space:]]+` is skipped, then
   `s = "a" "b"` refuses `a b` and accepts `as]b`. Other borrowed signs, like `.` and `{2}`, are refused.

## 2027-01-08: a second review, at 75686cf

**Two bugs were found, and both are minutes of work on a small input.** No wrong answer or panic was
seen. This review looked where the first didn't: grammars' text, whole tokens, the labels and spans of
rules, real languages, memory, and how time depends on a grammar's shape.

### Bugs
The times are from `stet build` programs that added the package with `stet add`.

1. **Feeding 29 KB takes about a minute, and 44 KB four minutes, when a rule is a row of optional
   fields** with numbered names, as a grammar that's generated from a schema or a form could be.

   ```stet
   n = 2000
   rules = "s =" + List.filled_by(n, i => " (\"setting_{i}\" \"=\" number)?").join("")
   grammar = TextGrammar.new(rules, [("number", "0")], [("number", `\d+`)], [`\s+`])
   var input = TextCompleter.new(grammar)
   input.feed(List.filled_by(n, i => "setting_{i}=1\n").join(""))
   ```

   - **Right:** well under a second. README.md says that "feeding takes time in proportion to the
     chunk", and names no such cost. The grammar is far within both limits, and builds in half a
     second. A `Completer` with the same rules takes the same 6,000 tokens in under 1 ms, and with the
     fields written as `(a | b | …)*`, the same text is fed in 2 ms.
   - **Seen:** that one `feed` took 0.7 s for n = 500, 6 s for 1,000, 51 to 64 s for 2,000 and 255 s
     for 3,000, so about eight times as long for twice the fields. The tree was right. With a snapshot
     after each character, n = 2,000 took 205 s, against 4 s with `*`.
   - It shows at modest sizes too. With records of 200 such fields in braces, 1 MB took 12 s, against
     0.07 s with `*`. Fields with random names, in random order, were fed quickly.

2. **`TextGrammar.new` takes minutes for 1,500 Chinese keywords, if what's skipped is the Chinese comma.**
   The rule is `s = (name | "一丁" | "丂七" | …)*`, where keyword i, from 0, is the two characters
   U+4E00 + 2i and U+4E01 + 2i. A name has the pattern `[一-龥]+` and the placeholder `甲`, and `skipped`
   is `["，"]` (U+FF0C).

   - **Right:** a second or two. README.md says that the time to build can grow with the square of the
     size, and that 20,000 keywords take about four seconds. With 1,000 keywords, the same grammar builds
     in 0.7 s if the comma is ASCII's, and in 0.3 s if a space is skipped as well as `，`.
   - **Seen:** 0.7 s for 250 keywords, 6 s for 500, 47 s for 1,000 and 150 s for 1,500, which is the
     cube. The grammar then worked. 500 random words of two to four characters took 24 s. With only
     `/\*[^*]*\*/` skipped, 250 such words took 17 s.

### What else was tried
- 150,000 random grammars, written with tabs, CR LF and comments that look like rules, against a new
  model that works on the rules as they're written. The same 41,000 were accepted. In 178,000 snapshots
  of whole tokens, the trees, the choice among tied endings, final against growing, and the expected
  kinds all agreed.
- Every prefix of a short SQL, CSV and XML text, with Unicode names, keywords in either case, and
  strings and comments that look like code. With its ending, each gave the same tree afresh, every
  span fitted the text, and final nodes stayed as they were.
- About 70 odd or malformed grammars and patterns, with their messages and positions, and limits of 0
  and 2^56.
- Memory: 100 MB of spaces took 121 MB, and 3 million rounds of a feed, a refusal, a snapshot and a
  take-back leaked nothing.
- Built as Wasm, 200,000 open brackets and a string of 20 MB.

### For the owner to decide
The documents allow each of these, but a user could be hurt by it.

1. **A keyword that has a kind's name silently becomes that kind,** as `string` would in Protobuf or
   TypeScript. Take `field = type name "=" string` and `type = "string" | "bytes"`, where a string has
   the pattern `"[^"]*"`. Then `string a = "b"` is refused at byte 0, `"x" a = "b"` is valid, and the
   ending of no text is `""x=""`. NOTES.md gives the rule, but nothing warns the grammar's author.
2. **A rule that's never used still reserves its words.** With `s = name` and a leftover
   `old = "let"`, the text `let` is previewed as `leta`, and `finish` says that it's cut short.
3. **Since reading never goes back, some everyday text is refused by a grammar that was accepted.**
   If a number may have an exponent, then CSS's `1px` is read but `1em` isn't. With the kinds `"else"`
   and `"else if"`, and `\s+` skipped, `else x` is refused at byte 5, and the ending of `else` has a tab.
4. **Memory can be many times the text's size.** A JSON array of 20 MB, `[1,1,…`, fed as one chunk,
   peaked at 3 GB. A copy for each keystroke, which an editor needs for its backspace, came to 670 MB
   after 100,000 keystrokes.
5. **In rules whose lines end with a carriage return alone, a comment hides all the rest,** with no
   error. `s = "a" # c`, a CR and `"b"` is read as `s = "a"`.
