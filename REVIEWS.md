# Reviews

## 2027-01-08: the whole package, at 30ad9ec

**No bug was found.** Most of the effort went to raw text and take-backs, where the least is proved.

### What was tried
All of it went through a separate program that added the package with `stet add`.

- About 20,000 random grammars, against a model written for this review. They had overlapping
  keywords, negated sets, skipped text that resembles tokens, and characters of 1, 2 and 4 bytes. Each
  got 70 steps of feeding, taking back, copying and going back to a copy. Refusals, rests, token
  counts, tokens' labels and spans, and expected kinds all agreed, and so did a fresh input.
- 60,000 random patterns, against Python's `re`. The 28,000 that were accepted matched the same texts.
- Every prefix of 300 JSON documents. With its ending, Python's `json` read each one.
- A string of 300 MB, 5 million open brackets, take-backs at the edges of the stored blocks, 16 copies
  that take back and feed in separate tasks, and thousands of keywords beside Chinese or Unicode names.
- README.md's two examples, and whole tokens with rules that match nothing.

### For the owner to decide
The documents allow each of these, but a user could be hurt by it.

1. **Many ordinary backspaces are refused.** In JSON, `take_back(1)` fails with `:final(0)` after
   `[1,`, `[12 `, `[true`, `{"a"` and `[1,2]`. So an editor still has to keep a copy for each
   keystroke, or feed the text again, which the ticket wanted to avoid. This is NOTES.md's open question.
2. **Line comments can't be skipped where a line feed is a token,** as in INI, TOML or Python.
   `s = (name "=" name "\n")*`, with ` +` and `#[^\n]*` skipped, is refused: `skipped text can run into
   "=", and no skipped text parts them`. That follows from the rule on parting, but README.md doesn't
   mention the case. The comment has to become a kind of token, which the rules put before the `"\n"`.
3. **Previewing one long token takes quadratic time,** since each snapshot joins its text. A JSON
   string in chunks of 20 characters, with a snapshot after each, took 2 s for 1 MB and 36 s for 4 MB.
   With `ending()` in place of the snapshot, 4 MB took 0.2 s. An embedded file could be that long.
4. **A valid text can be shown without its last token.** With `s = "a" "/"?` and `//` comments, `a/`
   has the ending `/` and the tree `s('a')`, but `finish` then gives `s('a' '/')`. The owner has
   already accepted the ending. The preview changing at `finish` follows from it.
5. **An ending can hold a NUL,** since that's the lowest code point. With the pattern `'[^']'`, the
   ending of `'` is a NUL and then `'`, which a preview would show or pass on.
6. **POSIX classes are read as something else, with no error.** If `[[:space:]]+` is skipped, then
   `s = "a" "b"` refuses `a b` and accepts `as]b`. Other borrowed signs, like `.` and `{2}`, are refused.
