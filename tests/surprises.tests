// Examples of the limits that a user could trip on, and of the ways round them.
import completer { TextGrammar }
import ./helpers { verdict }
import ./languages { fed, with_names }

test "a line comment has to be a kind of token where a line feed is one" {
  expect verdict(() => with_names(`s = (name "=" name "\n")*`, [" +", `#[^\n]*`]))
    == `skipped text can run into "=", and no skipped text parts them`

  lines = TextGrammar.new(
    `s = ((name "=" name)? comment? "\n")*`,
    [("name", "x"), ("comment", "#")],
    [("name", "[a-z]+"), ("comment", `#[^\n]*`)],
    [" +"],
  )

  input = fed(lines, "a=b # c")
  expect input.ending() == "\n" and input.expected() == ["comment"]
  expect fed(lines, "a #") fails :unexpected(2)
}

test "a rule that's never reached still reserves its keywords" {
  rules = with_names(`s = name  old = "let"`)
  var input = fed(rules, "let")
  expect input.ending() == "a"
  expect input.finish() fails :cut_short(0)
  expect fed(rules, "lets").is_complete()
}

fn lengths(number: Str) -> TextGrammar {
  TextGrammar.new(`s = number ("px" | "em")`, [("number", "0")], [("number", number)], [" +"])
}

test "a number that may have an exponent takes the e of a unit" {
  rules = lengths(`\d+(e\d+)?`)
  expect fed(rules, each("1px", "1 em", "1e3em")).is_complete()
  expect fed(rules, "1e").ending() == "0px"
  expect fed(rules, "1em") fails :unexpected(2)
  expect fed(lengths(`\d+`), "1em").is_complete()
}

fn quoted_char(pattern: Str) -> TextGrammar {
  TextGrammar.new("s = char", [("char", "'a'")], [("char", pattern)])
}

test "a rest has a NUL unless the pattern rules it out" {
  expect fed(quoted_char("'[^']'"), "").ending() == "'a'"
  expect fed(quoted_char("'[^']'"), "'").ending() == "{Char(u8(0))}'"
  expect fed(quoted_char(`'[^'\x00-\x1f]'`), "'").ending() == " '"
}

test "a carriage return alone doesn't end a comment in the rules" {
  expect fed(TextGrammar.new("s = \"a\" # c\r\"b\""), "").ending() == "a"
  expect fed(TextGrammar.new("s = \"a\" # c\r\n\"b\""), "").ending() == "ab"
}

test "a trailing comma needs a rule that ends with itself" {
  expect verdict(() => TextGrammar.new(`s = "[" ("a" ("," "a")* ","?)? "]"`))
    == `line 1, column 14: the token "," doesn't decide this choice in s`

  list = TextGrammar.new(`s = "[" items "]"  items = ("a" ("," items)?)?`)
  expect fed(list, "[a,").ending() == "]" and fed(list, "[a,]").is_complete()
  expect fed(list, "[,") fails :unexpected(1)
}

test "a valid text can be previewed without its last token, which finish brings back" {
  var input = fed(TextGrammar.new(`s = "a" "/"?`, skipped: [`//[^\n]*\n?`]), "a/")
  expect input.ending() == "/" and "{input.snapshot().root()}" == "~s('a')"
  input.finish()
  expect "{input.snapshot().root()}" == "s('a' '/')"
}
