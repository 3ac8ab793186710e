// Why the parser never has to guess, and why no ending is shorter than its own. Each lemma about a
// parser takes any other parse that agrees with its history, and looks at how that one goes on.
part of parser

// Returns the steps of another parse that come after the parser's history.
spec fn Parser.rest_of(self, other: Derivation) -> [Step] {
  if @history.is_prefix_of(other.steps) { other.steps[@history.size..] } else { [] }
}

spec fn Parser.would_take(self, step: Step, kind: Size) -> Bool {
  step == next_step(@tables, @pending, kind) and allows(@tables.bnf, @pending, step)
}

proof fn next_step_is_progress(tables: Tables, stack: [Symbol], next: Size?) {
  require can_step(tables, stack, next)
  claim is_progress(tables, stack, next, next_step(tables, stack, next))

  if next_step(tables, stack, next) is :expand(rule, alternative) {
    alternative_is_sound(tables.bnf, tables.guides, rule, alternative)
    if next is some(kind) {
      symbols = tables.bnf.rules[rule][alternative]
      starts_joined(tables.guides, stack[..stack.size - 1], symbols, kind)
      soundness.growth_joined(tables.guides, stack[..stack.size - 1], symbols, kind)
    }
  }
}

pub proof fn leads_between(earlier: Parser, steps: [Step], later: Parser) {
  require identical(later.tables, earlier.tables), later.history == earlier.history + steps
  claim leads(later.tables.bnf, earlier.pending, steps, later.pending)

  carries_on(
    later.tables.bnf,
    [:rule(start_rule)],
    earlier.history,
    earlier.pending,
    steps,
    later.pending,
  )
}

proof fn goes_on_from_pending(parser: Parser, other: Derivation, more: [Size]) {
  require is_forced(parser.tables.bnf, parser.history, parser.input() + more)
  require completes(parser.tables.bnf, other.steps, parser.input() + more)

  spec rest = parser.rest_of(other)
  claim other.steps == parser.history + rest
  claim leads(parser.tables.bnf, parser.pending, rest, [])
  claim text_of(other.steps) == parser.input() + text_of(rest) and more.is_prefix_of(text_of(rest))

  carries_on(parser.tables.bnf, [:rule(start_rule)], parser.history, parser.pending, rest, [])
}

proof fn no_ending_is_shorter(parser: Parser) {
  require parser.made_no_guess()
  claim every other: Derivation {
    if completes(parser.tables.bnf, other.steps, parser.input()) {
      text_of(other.steps).size >= parser.input().size + parser.shortfall()
    }
  } by {
    goes_on_from_pending(parser, other, [])
    least_length_is_least(parser.tables, parser.pending, parser.rest_of(other))
  }
}

proof fn lacks_nothing_if_valid(parser: Parser) {
  require parser.made_no_guess()
  claim is_valid(parser.tables.bnf, parser.input()) == (parser.shortfall() == 0)

  no_ending_is_shorter(parser)
  planned_parse_is_valid(parser, none)
}

proof fn starts_if_possible(parser: Parser, kind: Size) {
  require parser.made_no_guess(), kind < parser.tables.bnf.kind_count
  claim can_complete(parser.tables.bnf, parser.input() + [kind])
    == starts(parser.tables.guides, parser.pending, kind)

  before_token(parser, kind)
  if starts(parser.tables.guides, parser.pending, kind) { planned_parse_is_valid(parser, kind) }
}

// The parse that the parser would make if it got the next token, if there is one, and then ended.
spec fn Parser.planned_parse(self, next: Size?) -> Derivation {
  Derivation { steps: @history + plan(@tables, @pending, next) }
}

spec fn plan(tables: Tables, stack: [Symbol], next: Size?) -> [Step] {
  decreases steps_left(tables, stack, next)

  step = next_step(tables, stack, next)
  if not is_progress(tables, stack, next, step) { return [] }
  [step] + plan(tables, after(tables.bnf, stack, step), still_wanted(next, step))
}

proof fn planned_parse_is_valid(parser: Parser, next: Size?) {
  require next is none or can_step(parser.tables, parser.pending, next)

  spec steps = parser.planned_parse(next).steps
  claim is_parse(parser.tables.bnf, steps)
  claim if next is some(kind) { (parser.input() + [kind]).is_prefix_of(text_of(steps)) }
  claim if next is none and parser.shortfall() == 0 { text_of(steps) == parser.input() }

  plan_works(parser.tables, parser.pending, next)
  rest = plan(parser.tables, parser.pending, next)
  carries_on(parser.tables.bnf, [:rule(start_rule)], parser.history, parser.pending, rest, [])
}

proof fn plan_works(tables: Tables, stack: [Symbol], next: Size?) {
  require can_step(tables, stack, next) or (stack.size == 0 and next is none)

  spec steps = plan(tables, stack, next)
  claim leads(tables.bnf, stack, steps, [])
  claim if next is some(kind) {
    text_of(steps).first() == kind
  } else {
    text_of(steps).size == least_length(tables.guides, stack)
  }

  decreases steps_left(tables, stack, next)

  if stack.size > 0 {
    step = next_step(tables, stack, next)
    next_step_is_progress(tables, stack, next)
    plan_works(tables, after(tables.bnf, stack, step), still_wanted(next, step))
  }
}

// What was forced stays forced with one more token, and a valid text can only have a token next if
// it starts what's pending.
proof fn before_token(parser: Parser, kind: Size) {
  require parser.made_no_guess(), kind < parser.tables.bnf.kind_count

  spec grammar = parser.tables.bnf
  spec longer = parser.input() + [kind]
  claim is_forced(grammar, parser.history, longer)
  claim every other: Derivation {
    if completes(grammar, other.steps, longer) {
      starts(parser.tables.guides, parser.pending, kind)
    }
  }

  prove every other: Derivation {
    if completes(grammar, other.steps, longer) {
      starts(parser.tables.guides, parser.pending, kind)
    }
  } by {
    goes_on_from_pending(parser, other, [kind])
    first_token_starts(parser.tables, parser.pending, parser.rest_of(other), kind)
  }
}

proof fn token_forces_step(parser: Parser, kind: Size, step: Step) {
  spec grammar = parser.tables.bnf
  spec longer = parser.input() + [kind]

  require kind < grammar.kind_count, parser.would_take(step, kind)
  require is_forced(grammar, parser.history, longer)

  claim is_forced(grammar, parser.history + [step], longer)

  followers_stay_listed(parser.tables, [:rule(start_rule)], parser.history, parser.pending, kind)
  prove every other: Derivation {
    if completes(grammar, other.steps, longer) {
      (parser.history + [step]).is_prefix_of(other.steps)
    }
  } by {
    goes_on_from_pending(parser, other, [kind])
    first_step_is_predicted(parser, parser.rest_of(other), kind, step)
  }
}

// If another alternative were taken, it would either start with the token too, or match nothing and
// leave the token to follow the rule. Sound guides allow neither.
proof fn first_step_is_predicted(parser: Parser, rest: [Step], kind: Size, step: Step) {
  spec grammar = parser.tables.bnf
  spec guides = parser.tables.guides
  spec stack = parser.pending

  require kind < grammar.kind_count, parser.would_take(step, kind)
  require lists_follower(guides, stack, kind, false)
  require leads(grammar, stack, rest, []), text_of(rest).first() == kind

  claim rest.first() == step

  if rest.first() is some(:expand(rule, alternative)) {
    first_token_starts(parser.tables, after(grammar, stack, rest[0]), rest[1..], kind)
    starts_joined(guides, stack[..stack.size - 1], grammar.rules[rule][alternative], kind)

    // The other parse's alternative and the parser's own both fit the guides.
    alternative_is_sound(grammar, guides, rule, alternative)
    if step is :expand(_, taken) { alternative_is_sound(grammar, guides, rule, taken) }
  }
}

proof fn empty_rule_forces_step(parser: Parser, rule: Size) {
  spec grammar = parser.tables.bnf
  spec guides = parser.tables.guides

  require parser.made_no_guess(), parser.pending.last() == :rule(rule)
  require rule < guides.size and guides[rule].is_always_empty

  spec longer = parser.history + [:expand(rule, guides[rule].shortest)]
  claim is_forced(grammar, longer, parser.input())

  prove every other: Derivation {
    if completes(grammar, other.steps, parser.input()) { longer.is_prefix_of(other.steps) }
  } by {
    goes_on_from_pending(parser, other, [])
    if parser.rest_of(other).first() is some(:expand(_, alternative)) {
      alternative_is_sound(grammar, guides, rule, alternative)
    }
  }
}

// The remaining lemmas go by induction on the steps that empty a stack.

proof fn least_length_is_least(tables: Tables, stack: [Symbol], steps: [Step]) {
  require leads(tables.bnf, stack, steps, [])
  claim text_of(steps).size >= least_length(tables.guides, stack)

  if steps.first() is some(step) {
    text_of_first(steps)
    least_length_is_least(tables, after(tables.bnf, stack, step), steps[1..])

    // No alternative is shorter than its rule's length.
    if step is :expand(rule, alternative) {
      alternative_is_sound(tables.bnf, tables.guides, rule, alternative)
    }
  }
}

proof fn first_token_starts(tables: Tables, stack: [Symbol], steps: [Step], kind: Size) {
  require leads(tables.bnf, stack, steps, []), text_of(steps).first() == kind
  require kind < tables.bnf.kind_count
  claim starts(tables.guides, stack, kind)

  text_of_first(steps)
  if steps[0] is :expand(rule, alternative) {
    first_token_starts(tables, after(tables.bnf, stack, steps[0]), steps[1..], kind)
    starts_joined(tables.guides, stack[..stack.size - 1], tables.bnf.rules[rule][alternative], kind)
    alternative_is_sound(tables.bnf, tables.guides, rule, alternative)
  }
}

proof fn followers_stay_listed(
  tables: Tables,
  stack: [Symbol],
  steps: [Step],
  end: [Symbol],
  kind: Size,
) {
  require leads(tables.bnf, stack, steps, end), kind < tables.bnf.kind_count
  require lists_follower(tables.guides, stack, kind, false)
  claim lists_follower(tables.guides, end, kind, false)

  if steps.first() is some(step) {
    if step is :expand(rule, alternative) {
      soundness.followers_joined(
        tables.guides,
        stack[..stack.size - 1],
        tables.bnf.rules[rule][alternative],
        kind,
        follows(tables.guides, rule, kind),
      )
    }

    followers_stay_listed(tables, after(tables.bnf, stack, step), steps[1..], end, kind)
  }
}

proof fn text_of_first(steps: [Step]) {
  require steps.size > 0
  claim text_of(steps) == matched_by(steps[0]) + text_of(steps[1..])
}
