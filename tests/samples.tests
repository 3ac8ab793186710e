// Random grammars that the package accepts.
import completer { Grammar }
import random
import ./model { Pattern, kinds, notation, random_rules }

pub data Sample { rules: List<Pattern>, grammar: Grammar }

// Each kind's placeholder is its name in capitals.
pub fn built(rules: [Pattern]) -> Grammar {
  capitals = kinds.map(kind => kind.upper_ascii())
  Grammar.new(notation(rules), List.filled_by(kinds.size, i => (kinds[i][..], capitals[i][..])))
}

// Small grammars are the likeliest to be accepted, so most samples are made to use a second rule.
pub fn random_sample(edit rng: random.Rng) -> Sample {
  may_be_small = rng.below(5) == 0
  loop {
    rules = random_rules(edit rng)
    if not may_be_small and not is_rich(rules[0]) { continue }
    grammar = built(rules) catch _ { continue }
    return Sample { rules, grammar }
  }
}

fn is_rich(start: Pattern) -> Bool {
  text = notation([start])
  text.count("r") >= 3 and text.size >= 20
}
