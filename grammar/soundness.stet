// What the parser's proofs need of a grammar's guides, and a check that they have it. The analysis
// that makes the guides isn't proved, so each grammar's are checked once, when it's built.
import ./bnf { Bnf, Symbol, rules_are_below }
import ./lookahead { Guide }

pub fn check_guides(grammar: Bnf, guides: [Guide], max_nodes: Size) -> Bool {
  claim never panics
  claim if result { cover(grammar, guides) and are_sound(grammar, guides) }
  claim if result { are_within(guides, max_nodes) }

  if not check_cover(grammar, guides) { return false }
  if guides.any(guide => guide.size + guide.growth > max_nodes) { return false }
  for rule, alternatives in grammar.rules {
    for alternative, symbols in alternatives {
      if not check_length(guides, rule, alternative, symbols) { return false }
      if not check_size(guides, rule, alternative, symbols) { return false }
      for kind in 0..grammar.kind_count {
        if not check_kind(guides, rule, alternative, symbols, kind) { return false }
      }
    }
  }

  true
}

fn check_cover(grammar: Bnf, guides: [Guide]) -> Bool {
  claim if result { cover(grammar, guides) }

  if guides.size != grammar.rules.size { return false }
  for rule, guide in guides {
    count = grammar.rules[rule].size
    if guide.predicted.size != grammar.kind_count or guide.followers.size != grammar.kind_count {
      return false
    }

    if guide.shortest >= count or guide.predicted.any(picked => (picked else 0) >= count) {
      return false
    }
  }

  true
}

fn check_length(guides: [Guide], rule: Size, alternative: Size, symbols: [Symbol]) -> Bool {
  proved require rule < guides.size, rules_are_below(symbols, guides.size)

  claim if result { fits_length(guides, rule, alternative, symbols) }

  var length: i128 = 0
  for symbol in symbols {
    length += if symbol is :rule(inner) { guides[inner].length } else { 1 }
  }

  guide = guides[rule]
  if alternative == guide.shortest { return length == guide.length }
  length >= guide.length and length > 0 and not guide.is_always_empty
}

fn check_size(guides: [Guide], rule: Size, alternative: Size, symbols: [Symbol]) -> Bool {
  proved require rule < guides.size, rules_are_below(symbols, guides.size)

  claim if result { fits_size(guides, rule, alternative, symbols) }

  var size: i128 = 1, growth: Size = 0
  for at, symbol in symbols {
    // The loop works out the two amounts that `fits_size` speaks of.
    invariant size == 1 + tree_size(guides, symbols[..at])
    invariant growth == most_growth(guides, symbols[..at])

    match symbol {
      :token(_) => {
        size += 1
        growth = 0
      }
      :rule(number) => {
        inner = guides[number]
        size += inner.size
        growth = if inner.length == 0 { max(inner.growth, growth) } else { inner.growth }
      }
    }
  }

  guide = guides[rule]
  size + growth <= guide.size + guide.growth
    and (alternative != guide.shortest or size == guide.size)
}

fn check_kind(
  guides: [Guide],
  rule: Size,
  alternative: Size,
  symbols: [Symbol],
  kind: Size,
) -> Bool {
  proved require rule < guides.size, rules_are_below(symbols, guides.size)
  proved require every guide in guides {
    kind < guide.predicted.size and kind < guide.followers.size
  }

  claim if result { fits_kind(guides, rule, alternative, symbols, kind) }

  guide = guides[rule]
  var is_next = false, can_skip = true
  for at, symbol in symbols {
    invariant is_next == starts(guides, symbols[..at], kind)
    invariant can_skip == (least_length(guides, symbols[..at]) == 0)
    invariant lists_follower(guides, symbols[..at], kind, follows(guides, rule, kind))

    match symbol {
      :token(wanted) => {
        is_next = wanted == kind
        can_skip = false
      }
      :rule(number) => {
        inner = guides[number]
        can_follow = is_next or (can_skip and guide.followers[kind])
        if can_follow and not inner.followers[kind] { return false }
        is_next = inner.predicted[kind] is not none or (is_next and inner.length == 0)
        can_skip = can_skip and inner.length == 0
      }
    }
  }

  is_next == (guide.predicted[kind] == alternative)
    and not (is_next and guide.length == 0 and guide.followers[kind])
}

// There's a guide for each rule, with an entry for each kind, and it only picks real alternatives.
pub spec fn cover(grammar: Bnf, guides: [Guide]) -> Bool {
  guides.size == grammar.rules.size and every rule, guide in guides {
    count = grammar.rules[rule].size
    guide.predicted.size == grammar.kind_count
      and guide.followers.size == grammar.kind_count
      and guide.shortest < count
      and every picked in guide.predicted { (picked else 0) < count }
  }
}

pub spec fn are_within(guides: [Guide], max_nodes: Size) -> Bool {
  every guide in guides { guide.size + guide.growth <= max_nodes }
}

pub spec fn are_sound(grammar: Bnf, guides: [Guide]) -> Bool {
  opaque
  every rule in 0..grammar.rules.size { is_sound_rule(grammar, guides, rule) }
}

spec fn is_sound_rule(grammar: Bnf, guides: [Guide], rule: Int) -> Bool {
  0 <= rule < grammar.rules.size and every alternative in 0..grammar.rules[rule].size {
    is_sound(grammar, guides, rule, alternative)
  }
}

spec fn is_sound(grammar: Bnf, guides: [Guide], rule: Int, alternative: Int) -> Bool {
  if not bnf.has_alternative(grammar, rule, alternative) { return false }
  symbols = grammar.rules[rule][alternative]
  fits_length(guides, rule, alternative, symbols)
    and fits_size(guides, rule, alternative, symbols)
    and every kind in 0..grammar.kind_count { fits_kind(guides, rule, alternative, symbols, kind) }
}

// The shortest alternative has the rule's length, and no other is shorter or can match nothing.
pub spec fn fits_length(guides: [Guide], rule: Int, alternative: Int, symbols: [Symbol]) -> Bool {
  guide = guides.get(rule) else return false
  length = least_length(guides, symbols)
  if alternative == guide.shortest { return length == guide.length }
  length >= guide.length and length > 0 and not guide.is_always_empty
}

// The shortest alternative has the rule's size, and no first token takes any past the rule's
// growth.
pub spec fn fits_size(guides: [Guide], rule: Int, alternative: Int, symbols: [Symbol]) -> Bool {
  guide = guides.get(rule) else return false
  size = 1 + tree_size(guides, symbols)
  size + most_growth(guides, symbols) <= guide.size + guide.growth
    and if alternative == guide.shortest { size == guide.size }
}

// The alternative is predicted exactly if the kind starts it, and then that kind can't also come
// after an empty match of the rule.
pub spec fn fits_kind(
  guides: [Guide],
  rule: Int,
  alternative: Int,
  symbols: [Symbol],
  kind: Int,
) -> Bool {
  guide = guides.get(rule) else return false
  is_first = starts(guides, symbols, kind)
  is_first == (prediction(guides, rule, kind) is some(picked) and picked == alternative)
    and not (is_first and guide.length == 0 and follows(guides, rule, kind))
    and lists_follower(guides, symbols, kind, follows(guides, rule, kind))
}

// The rest say what the guides tell of a sequence of symbols, whether or not they're sound.

pub spec fn least_length(guides: [Guide], symbols: [Symbol]) -> Int {
  claim result >= 0

  symbols.sum(symbol => symbol_length(guides, symbol))
}

pub spec fn symbol_length(guides: [Guide], symbol: Symbol) -> Int {
  claim result >= 0

  if symbol is :rule(rule) { guides.get(rule)?.length else 0 } else { 1 }
}

// The number of steps in the shortest ending.
pub spec fn tree_size(guides: [Guide], symbols: [Symbol]) -> Int {
  claim result >= 0

  symbols.sum(symbol => symbol_size(guides, symbol))
}

spec fn symbol_size(guides: [Guide], symbol: Symbol) -> Int {
  claim result >= 0

  if symbol is :rule(rule) { guides.get(rule)?.size else 0 } else { 1 }
}

// The most steps that any first token adds to that.
spec fn most_growth(guides: [Guide], symbols: [Symbol]) -> Int {
  claim result >= 0

  some(:rule(rule)) = symbols.last() else return 0
  growth = guides.get(rule)?.growth else 0
  if symbol_length(guides, :rule(rule)) > 0 { return growth }
  max(growth, most_growth(guides, symbols[..symbols.size - 1]))
}

// The most steps that a first token of this kind adds.
pub spec fn growth_by(guides: [Guide], symbols: [Symbol], kind: Int) -> Int {
  claim 0 <= result <= most_growth(guides, symbols)

  some(:rule(rule)) = symbols.last() else return 0
  is_skipped = symbol_length(guides, :rule(rule)) == 0 and prediction(guides, rule, kind) is none
  if not is_skipped { return guides.get(rule)?.growth else 0 }
  growth_by(guides, symbols[..symbols.size - 1], kind)
}

pub spec fn prediction(guides: [Guide], rule: Int, kind: Int) -> Size? {
  try (try guides.get(rule)).predicted.get(kind)
}

pub spec fn follows(guides: [Guide], rule: Int, kind: Int) -> Bool {
  guides.get(rule) is some(guide) and (guide.followers.get(kind) else false)
}

pub spec fn starts(guides: [Guide], symbols: [Symbol], kind: Int) -> Bool {
  first = symbols.last() else return false
  match first {
    :token(wanted) => wanted == kind
    :rule(rule) => prediction(guides, rule, kind) is not none
      or (symbol_length(guides, first) == 0 and starts(guides, symbols[..symbols.size - 1], kind))
  }
}

// Each rule in the sequence has this kind as a follower if it can come next. `is_after` says
// whether it can come after the whole sequence.
pub spec fn lists_follower(guides: [Guide], symbols: [Symbol], kind: Int, is_after: Bool) -> Bool {
  first = symbols.last() else return true
  rest = symbols[..symbols.size - 1]
  can_follow = starts(guides, rest, kind) or (is_after and least_length(guides, rest) == 0)
  lists_follower(guides, rest, kind, is_after)
    and if can_follow and first is :rule(rule) { follows(guides, rule, kind) }
}

pub proof fn alternative_is_sound(grammar: Bnf, guides: [Guide], rule: Size, alternative: Size) {
  require are_sound(grammar, guides), bnf.has_alternative(grammar, rule, alternative)

  spec symbols = grammar.rules[rule][alternative]
  claim fits_length(guides, rule, alternative, symbols)
  claim fits_size(guides, rule, alternative, symbols)
  claim every kind in 0..grammar.kind_count { fits_kind(guides, rule, alternative, symbols, kind) }
}

pub proof fn starts_joined(guides: [Guide], below: [Symbol], top: [Symbol], kind: Size) {
  claim starts(guides, below + top, kind)
    == (starts(guides, top, kind)
      or (least_length(guides, top) == 0 and starts(guides, below, kind)))

  if top.size > 0 { starts_joined(guides, below, top[..top.size - 1], kind) }
}

pub proof fn growth_joined(guides: [Guide], below: [Symbol], top: [Symbol], kind: Size) {
  spec is_skipped = least_length(guides, top) == 0 and not starts(guides, top, kind)
  claim growth_by(guides, below + top, kind)
    == if is_skipped { growth_by(guides, below, kind) } else { growth_by(guides, top, kind) }

  if top.size > 0 { growth_joined(guides, below, top[..top.size - 1], kind) }
}

pub proof fn growth_is_within(guides: [Guide], symbols: [Symbol], kind: Size, max_nodes: Size) {
  require are_within(guides, max_nodes)
  claim growth_by(guides, symbols, kind) <= max_nodes
}

pub proof fn followers_joined(
  guides: [Guide],
  below: [Symbol],
  top: [Symbol],
  kind: Size,
  is_after: Bool,
) {
  require lists_follower(guides, below, kind, false), lists_follower(guides, top, kind, is_after)
  require if starts(guides, below, kind) { is_after }
  claim lists_follower(guides, below + top, kind, false)

  if top.size > 0 {
    followers_joined(guides, below, top[..top.size - 1], kind, is_after)
    starts_joined(guides, below, top[..top.size - 1], kind)
  }
}
