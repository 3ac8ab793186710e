fn verdict(pattern: Str) -> Text {
  var all = Patterns.new()
  all.add(pattern, :skipped) catch e { return e.why }
  "accepted"
}

test verdict {
  `-?(0|[1-9][0-9]*)(\.[0-9]+)?` => "accepted"
  "a(b|)()"                      => "accepted"
  "(a*)*b"                       => "accepted"
  ""                             => "it matches empty text"
  "a|"                           => "it matches empty text"
  "a?(b*c?)+"                    => "it matches empty text"
  "(a"                           => "a ( has no )"
  "a)"                           => "a ) has no ("
  "a|*"                          => "a * has to follow a character, a set or a group"
  "a+?"                          => "a ? has to follow a character, a set or a group"
  "a?+"                          => "a + has to follow a character, a set or a group"
  "a[b"                          => "a [ has no ]"
}

test "groups can be nested to any depth" {
  expect verdict("(".repeat(100_000) + "a" + ")+".repeat(100_000)) == "accepted"
}
