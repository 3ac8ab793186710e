// Checks that the package accepts just the grammars that it should, by the textbook's FIRST and
// FOLLOW sets. They're worked out on the patterns as written, with no helper rules.
import random
import ./model { Pattern, can_end, random_rules }
import ./samples { built }

// These stand in a set of kinds for an empty match, and for the end of the text.
const nothing = ""
const end = "$"

// A rule that isn't used has no followers.
type Sets {
  first: List<Set<Text>>,
  followers: List<Set<Text>>,
  after_kind: Map<Text, Set<Text>> = Map(),
  has_conflict: Bool = false,
}

fn sets_of(rules: [Pattern]) -> Sets {
  empty = List.filled(rules.size, Set<Text>())
  var sets = Sets { first: empty, followers: empty }
  sets.followers[0].add(end)
  loop {
    before = copy sets
    for rule, pattern in rules {
      sets.first[rule] = sets.first_of(pattern)
      if not sets.followers[rule].is_empty() { sets.visit(pattern, copy sets.followers[rule]) }
    }

    if sets == before { return sets }
  }
}

// Returns the kinds that can come straight after each kind that the rules use.
pub fn kind_followers(rules: [Pattern]) -> Map<Text, Set<Text>> { sets_of(rules).after_kind }

fn is_usable(rules: [Pattern]) -> Bool {
  sets = sets_of(rules)
  for rule, followers in sets.followers {
    if not followers.is_empty() and not can_end(rules, rule) { return false }
  }

  not sets.has_conflict
}

fn followed_by(first: Set<Text>, next: Set<Text>) -> Set<Text> {
  if first.has(nothing) { first.difference(Set.of([Text(nothing)])).union(next) } else { first }
}

fn Sets.first_of(self, pattern: Pattern) -> Set<Text> {
  var found = Set<Text>()
  match pattern {
    :token(kind) => found.add(kind)
    :rule(rule) => found.add_all(@first[rule])
    :sequence(parts) => {
      found.add(nothing)
      for part in parts { found = followed_by(found, @first_of(part)) }
    }
    :choice(parts) => for part in parts { found.add_all(@first_of(part)) }
    :optional(part) | :star(part) => {
      found.add(nothing)
      found.add_all(@first_of(part))
    }
    :plus(part) => found.add_all(@first_of(part))
  }

  found
}

// `next` is what can follow the pattern.
fn Sets.visit(edit self, pattern: Pattern, next: Set<Text>) {
  match pattern {
    :token(kind) => @after_kind.get_or_insert(kind, Set()).add_all(next)
    :rule(rule) => @followers[rule].add_all(next)
    :sequence(parts) => for at, part in parts {
      @visit(part, followed_by(@first_of(:sequence(parts[at + 1..])), next))
    }
    :choice(parts) => {
      var taken = Set<Text>()
      for part in parts {
        deciding = followed_by(@first_of(part), next)
        if taken.has_any(deciding) { @has_conflict = true }
        taken.add_all(deciding)
        @visit(part, next)
      }
    }
    :optional(part) => @visit(:choice([part, :sequence([])]), next)
    :star(part) | :plus(part) => {
      again = followed_by(@first_of(part), next)
      if again.has_any(next) { @has_conflict = true }
      @visit(part, again.union(next))
    }
  }
}

fn is_accepted(rules: [Pattern]) -> Bool {
  _ = built(rules) catch _ { return false }
  true
}

test "a grammar is accepted exactly when its rules can end and one token decides" (seed: u64) {
  set_time_limit(120s)
  var rng = random.new(seed)
  for _ in 0..20 {
    rules = random_rules(edit rng)
    expect is_accepted(rules) == is_usable(rules)
  }
}
