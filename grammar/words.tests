import ../tests/helpers { verdict }

fn meanings(rules: Str) -> List<Meaning> { split(rules).map(word => word.meaning) }

fn split_verdict(rules: Str) -> Text { verdict(() => split(rules)) }

test "a name before an = is a definition, wherever the lines break" {
  expect meanings("a = b c # d = e\n = f")
    == [:definition("a"), :name("b"), :definition("c"), :name("f")]
}

test "punctuation needs no spaces" {
  expect meanings("(a|b)*?+") == [
    :open,
    :name("a"),
    :bar,
    :name("b"),
    :close,
    :repetition(:zero_or_more),
    :repetition(:optional),
    :repetition(:one_or_more),
  ]
}

test "a quote can hold any character" {
  expect meanings(`"#=→" "\"\\\n\r\t"`) == [:quoted("#=→"), :quoted("\"\\\n\r\t")]
}

test split_verdict {
  "a = b;"         => "line 1, column 6: expected a name, a quote or one of |()?*+"
  "a = é"          => "line 1, column 5: expected a name, a quote or one of |()?*+"
  "a =\n \"b\nc\"" => "line 2, column 2: this quote isn't closed"
  `a = "b`         => "line 1, column 5: this quote isn't closed"
  `a = "\d"`       => `line 1, column 5: the only escapes are \" \\ \n \r and \t`
  `a = "\`         => `line 1, column 5: the only escapes are \" \\ \n \r and \t`
  `a = ""`         => "line 1, column 5: write () to match nothing"
}
