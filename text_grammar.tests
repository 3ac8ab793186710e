import ./tests/helpers { verdict }

fn text_verdict(
  rules: Str,
  placeholders: [(Str, Str)],
  patterns: [(Str, Str)],
  skipped: [Str],
) -> Text {
  verdict(() => TextGrammar.new(rules, placeholders, patterns, skipped))
}

const let_rule = `s = "let" name "=" name`

fn with_name(pattern: Str, placeholder: Str) -> Text {
  text_verdict(let_rule, [("name", placeholder)], [("name", pattern)], [`[ \n]+`, `#[^\n]*`])
}

const misread = `the placeholder for "name" doesn't read as one token of that kind`

test with_name {
  "[a-z]+", "x"   => "accepted"
  "[a-z", "x"     => "the pattern `[a-z` can't be used: a [ has no ]"
  "[a-z]*", "x"   => "the pattern `[a-z]*` can't be used: it matches empty text"
  "[a-z]+", "let" => misread
  "[a-z]+", "x y" => misread
  "[a-z]+", " x"  => misread
  "[a-z]+", ""    => misread
  "xy", "x"       => misread
}

test "a kind without a pattern matches just its name" {
  expect text_verdict("s = name", [("name", "name")], [], []) == "accepted"
  expect text_verdict("s = name", [("name", "x")], [], []) == misread
  expect text_verdict("s = ()", [("", "")], [], [])
    .starts_with(`the placeholder for "" doesn't read`)
}

test "each pattern is for a kind of its own" {
  expect text_verdict(`s = "a"`, [], [("a", "[aA]")], []) == "accepted"
  expect text_verdict(`s = "a"`, [], [("s", "b")], [])
    == "the pattern `b` can't be used: the grammar has no kind of token called \"s\""
  expect text_verdict(`s = "a"`, [], [("a", "a"), ("a", "b")], [])
    == "the pattern `b` can't be used: \"a\" already has one"
}

test "a pattern for skipped text is checked too" {
  expect text_verdict(`s = "a"`, [], [], [" *"])
    == "the pattern ` *` can't be used: it matches empty text"
}

fn unspaced(rules: Str) -> Text {
  text_verdict(rules, [("name", "x")], [("name", "[a-z]+")], [])
    .trim_suffix(", and no skipped text parts them")
}

test unspaced {
  let_rule                                => `"let" can run into "name"`
  `s = name ("," name)*`                  => "accepted"
  `s = name (","? name)*`                 => `"name" can run into "name"`
  `s = t u "end"  t = "(" name  u = ")"?` => `"name" can run into "end"`
  `s = t u "end"  t = "(" name  u = ")"`  => "accepted"
  `s = name  unused = name name`          => "accepted"
  `s = "<" "<" | "<<<"`                   => `"<" can run into "<"`
}

test "skipped text has to be parted from a token too" {
  expect text_verdict(`s = "a"`, [], [], [" +", `#[^\n]*`])
    == `skipped text can run into "a", and no skipped text parts them`
}

test "every text of a kind has to be parted, and not just its placeholder" {
  expect text_verdict(`s = n "a"`, [("n", "0")], [("n", "0|1a*")], [])
    .starts_with(`"n" can run into "a"`)
  expect text_verdict("s = n n", [("n", "-1")], [("n", "-?1+")], [])
    .starts_with(`"n" can run into "n"`)
}

test "of several clashes, the one with the lowest character is reported" {
  patterns: List<(Str, Str)> = [("p", "p[bc]*"), ("n", "[ac]")]
  expect text_verdict(`s = p (n | "b")`, [("p", "p"), ("n", "a")], patterns, [])
    .starts_with(`"p" can run into "b"`)
  expect text_verdict(`s = "c" | "b" | "a"`, [], [], ["#[bc]*"])
    .starts_with(`skipped text can run into "b"`)
}

test "of several kinds that start alike, the shortest is reported, and then the lowest" {
  rules = each(`s = name ("abc" | "ax")`, `s = name ("ax" | "abc")`)
  expect text_verdict(rules, [("name", "x")], [("name", "[a-z]+")], [])
    == `"name" can run into "ax", and no skipped text parts them`
  expect unspaced(`s = name ("ax" | "ab")`) == `"name" can run into "ab"`
}

test "of several pieces that run into a token, the shortest is reported, and then the lowest" {
  expect unspaced(`s = ("abc" | "ax") "z"`) == `"ax" can run into "z"`
  expect unspaced(`s = ("ax" | "ab") "z"`) == `"ab" can run into "z"`
}

fn first_problem(rules: Str, pattern: Str, placeholder: Str) -> Text {
  text_verdict(rules, [("name", placeholder)], [("name", pattern)], [])
}

test first_problem {
  "s = name name other", "[a-z", "7" => "line 1, column 15: other is neither a rule nor a kind of token with a placeholder"
  "s = name name", "[a-z", "7"       => "the pattern `[a-z` can't be used: a [ has no ]"
  "s = name name", "[a-z]+", "7"     => misread
  "s = name name", "[a-z]+", "x"     => `"name" can run into "name", and no skipped text parts them`
}

test "an error shows a pattern as it was given" {
  expect with_name("[a\n", "x") == "the pattern `[a\n` can't be used: a [ has no ]"
}

fn least_table_size(rules: Str, pattern: Str) -> Int {
  1000.partition_point(limit => {
    _ = TextGrammar.new(rules, [], [("a", pattern)], max_table_size: limit) catch _ { return true }
    false
  })
}

test "the rules and the patterns share the limit on the tables" {
  small = least_table_size(`s = "a"`, "a")
  expect least_table_size(`s = t  t = u  u = "a"`, "a") == small + 2
  expect least_table_size(`s = "a"`, "ab?") > small
  expect TextGrammar.new(`s = "a"`, max_table_size: 1) fails GrammarError {
    problem: :table_too_large(1),
    ..,
  }

  expect "{error(:table_too_large(1))}"
    == "with the patterns, the tables have more than 1 entries, which is max_table_size"
}

test "any pattern is accepted or refused" (picks: List<u8>, junk: Text) {
  marks = `x-^[]()|?*+\`.char_list()
  pattern = picks.map(pick => "{marks[pick % marks.size]}").join("")
  for text in [pattern, "x|" + pattern, pattern + junk] {
    expect not with_name(text, "x").is_empty()
  }
}

test "a POSIX class is refused" {
  pattern = each("[[:space:]]+", "[^[:alpha:]]+", "[_[:digit:]]+")
  message = "the pattern `{pattern}` can't be used: "
    + `there are no POSIX classes like [:alpha:], so write \[ to match a bracket`
  expect text_verdict(`s = "a" "b"`, [], [], [pattern]) == message
  expect with_name(pattern, "x") == message
}
