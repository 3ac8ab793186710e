// A slow model, written from the spec's words. It works on any grammar, predictive or not, and
// shares no code with the package.
import random

pub const kinds: List<Text> = ["a", "b", "c", "d", "e"]

// A grammar is a list of these, one for each rule. Rule i is called ri.
pub type Pattern =
  | token(Text)
  | rule(Int)
  | sequence(List<Pattern>)
  | choice(List<Pattern>)
  | optional(Pattern)
  | star(Pattern)
  | plus(Pattern)

pub fn random_rules(edit rng: random.Rng) -> List<Pattern> {
  count = 1 + rng.below(4)
  List.filled_by(count, _ => random_pattern(edit rng, count, 3))
}

fn random_pattern(edit rng: random.Rng, rule_count: Int, depth: Int) -> Pattern {
  inner = depth - 1
  match if depth == 0 { rng.below(5) } else { rng.below(16) } {
    0..=2 => :token(kinds[rng.below(kinds.size)])
    3..=4 => :rule(rng.below(rule_count))
    5 => :sequence([])
    6..=10 =>
      :sequence(List.filled_by(2 + rng.below(2), _ => random_pattern(edit rng, rule_count, inner)))
    11..=12 =>
      :choice(List.filled_by(2 + rng.below(2), _ => random_pattern(edit rng, rule_count, inner)))
    13 => :optional(random_pattern(edit rng, rule_count, inner))
    14 => :star(random_pattern(edit rng, rule_count, inner))
    else => :plus(random_pattern(edit rng, rule_count, inner))
  }
}

pub fn notation(rules: [Pattern]) -> Text {
  List.filled_by(rules.size, rule => "r{rule} = {written(rules[rule])}").join("\n")
}

fn written(pattern: Pattern) -> Text {
  match pattern {
    :token(kind) => kind
    :rule(rule) => "r{rule}"
    :sequence(parts) => "({parts.map(part => written(part)).join(" ")})"
    :choice(parts) => "({parts.map(part => written(part)).join(" | ")})"
    :optional(part) => "{written(part)}?"
    :star(part) => "{written(part)}*"
    :plus(part) => "{written(part)}+"
  }
}

// For each pair of positions in an input, the fewest tokens that a pattern has to invent to get
// from one to the other. It can only invent them at the end. A pair that it can't join is left out.
type Costs = Map<(Int, Int), Int>

// Returns how few tokens make the input valid, or none if no valid text starts with it.
pub fn fewest_to_add(rules: [Pattern], input: [Text]) -> Int? {
  rule_costs(rules, input)[0].get((0, input.size))
}

pub fn can_end(rules: [Pattern], rule: Int) -> Bool { not rule_costs(rules, [])[rule].is_empty() }

fn rule_costs(rules: [Pattern], input: [Text]) -> List<Costs> {
  var known = List.filled(rules.size, Costs())
  loop {
    better = rules.map(pattern => costs(pattern, input, known))
    if better == known { return known }
    known = better
  }
}

fn costs(pattern: Pattern, input: [Text], known: [Costs]) -> Costs {
  staying = Map.of_pairs(List.filled_by(input.size + 1, at => ((at, at), 0)))
  match pattern {
    :token(kind) => {
      var found = Map.of_pairs([((Int(input.size), Int(input.size)), 1)])
      for at, given in input {
        if given == kind { found[(at, at + 1)] = 0 }
      }

      found
    }
    :rule(rule) => known[rule]
    :sequence(parts) => {
      var found = staying
      for part in parts { found = joined(found, costs(part, input, known)) }
      found
    }
    :choice(parts) => {
      var found = Costs()
      for part in parts { found = cheaper(found, costs(part, input, known)) }
      found
    }
    :optional(part) => cheaper(staying, costs(part, input, known))
    :star(part) => repeated(staying, costs(part, input, known))
    :plus(part) => {
      once = costs(part, input, known)
      repeated(once, once)
    }
  }
}

fn repeated(start: Costs, again: Costs) -> Costs {
  more = cheaper(start, joined(start, again))
  if more == start { more } else { repeated(more, again) }
}

fn joined(first: Costs, second: Costs) -> Costs {
  var found = Costs()
  for (start, middle), a in first {
    for (resumed, end), b in second {
      if middle == resumed { offer(edit found, (start, end), a + b) }
    }
  }

  found
}

fn cheaper(take found: Costs, others: Costs) -> Costs {
  for span, cost in others { offer(edit found, span, cost) }
  found
}

fn offer(edit found: Costs, span: (Int, Int), cost: Int) {
  found[span] = min(cost, found.get(span) else cost)
}

test "the model counts what a small grammar lacks" {
  // r0 = a r0* b | c
  rules: List<Pattern> = [
    :choice([:sequence([:token("a"), :star(:rule(0)), :token("b")]), :token("c")]),
  ]
  expect fewest_to_add(rules, []) == 1 and fewest_to_add(rules, ["a", "c", "a"]) == 2
  expect fewest_to_add(rules, ["a", "b"]) == 0 and fewest_to_add(rules, ["a", "b", "b"]) is none
}
