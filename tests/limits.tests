// A grammar whose trees are too large is refused when it's given, and not halfway through an input.
import completer { Completer, Grammar, GrammarError }
import ./helpers { doubling, rules_verdict }

test "a huge tree is refused, wherever it is and whether or not it has tokens" {
  start = each(`s = "b" | "a" r0`, `s = r0`, `s = "b" | r0 "a"`, `s = ("a" "b" r0)*`) + "\n"
  expect rules_verdict(start + doubling(40, "()"))
    == "line 26, column 1: r24 can need more than 100000 nodes at once, which is max_nodes_per_token"
  expect rules_verdict(start + doubling(40, `"x"`)).contains("r24 can need more than")
}

test "trees that are each small enough are refused if one token brings them all" {
  big = "\n" + doubling(15, "()")
  expect rules_verdict(`s = "b" | "a" r0` + big) == "accepted"
  expect rules_verdict(`s = "b" | "a" r0 r0` + big).contains(": s can need more than")
  expect rules_verdict(`s = "b" | t r0  t = "c" | "a" r0` + big).contains(": s can need more than")
  expect rules_verdict(`s = "b" | "d"? t r0  t = "c" | "a" r0` + big)
    .contains(": s can need more than")

  // Here it takes a second token to bring the second tree.
  expect rules_verdict(`s = "b" | "d" t r0  t = "c" | "a" r0` + big) == "accepted"
}

test "the limit is exact, and a caller can raise it" {
  rules = `s = "b" | "a" r0` + "\n" + doubling(16, "()")
  needed = (1 << 17) + 1
  expect Grammar.new(rules, max_nodes_per_token: needed - 1) fails GrammarError {
    problem: :too_large("s", 131_072),
    ..,
  }

  var completer = Completer.new(Grammar.new(rules, max_nodes_per_token: needed))
  completer.push("a", "a")
  expect completer.snapshot().node_count() == needed
}

test "the default limit is 100,000 nodes" {
  expect rules_verdict("s ={" e".repeat(99_999)}  e = ()") == "accepted"
  expect rules_verdict("s ={" e".repeat(100_000)}  e = ()").contains(": s can need more than")
}

fn least_limit(rules: Str) -> Int? {
  for limit in 0..20 {
    _ = Grammar.new(rules, max_nodes_per_token: limit) catch _ { continue }
    return limit
  }

  none
}

test least_limit {
  `s = ()`                          => 1
  `s = "a" | "b" "c"`               => 3
  `s = "a"*`                        => 4
  `s = "a"+ "b"`                    => 5
  `s = "(" s ")" | ()`              => 4
  `s = t u  t = "a" "a" | ()  u = "b" "b" "b" | ()` => 6
  `s = "a" e e e | "b" "b"  e = ()` => 5
}

test "the limit on the tables is exact, and leaves out rules that aren't used" {
  // There are five rules, counting one for the ? and two for the +, and three kinds.
  rules = `s = "a"? t  t = "b"+ "c"  unused = "a"*`
  expect Grammar.new(rules, max_table_size: 15) succeeds
  expect Grammar.new(rules, max_table_size: 14) fails GrammarError {
    problem: :table_too_large(14),
    ..,
  }
}

test "the default limit on the tables is 50 million entries" {
  expect rules_verdict("s =" + List.filled_by(7071, i => " \"k{i}\"?").join(""))
    == "line 1, column 1: the rules times the kinds of token are more than 50000000, which is max_table_size"
}
