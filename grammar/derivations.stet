// What it means for a text to be valid. These definitions are for proofs, and use only the
// grammar's rules, and none of what's worked out from them.
import ./bnf { Bnf, Step, Symbol, has_alternative, start_rule }

// Whether these steps parse a whole text. A text is valid if it's the `text_of` such steps.
pub spec fn is_parse(grammar: Bnf, steps: [Step]) -> Bool {
  leads(grammar, [:rule(start_rule)], steps, [])
}

// Lets a claim range over lists of steps, however long.
pub spec data Derivation { steps: List<Step> }

// Whether these steps parse a whole text that starts with this input.
pub spec fn completes(grammar: Bnf, steps: [Step], input: [Size]) -> Bool {
  is_parse(grammar, steps) and input.is_prefix_of(text_of(steps))
}

// Whether these kinds of token are a whole text.
pub spec fn is_valid(grammar: Bnf, text: [Size]) -> Bool {
  opaque
  any parse: Derivation {
    is_parse(grammar, parse.steps) and text_of(parse.steps) == text
  }
}

// Whether any valid text starts with these kinds.
pub spec fn can_complete(grammar: Bnf, start: [Size]) -> Bool {
  opaque
  any parse: Derivation { completes(grammar, parse.steps, start) }
}

// Whether every parse of every text that starts with this input begins with these steps.
pub spec fn is_forced(grammar: Bnf, steps: [Step], input: [Size]) -> Bool {
  opaque
  every other: Derivation {
    if completes(grammar, other.steps, input) { steps.is_prefix_of(other.steps) }
  }
}

// Returns the kinds of the tokens that these steps match.
pub spec fn text_of(steps: [Step]) -> [Size] { steps.flat_map(step => matched_by(step)) }

pub spec fn matched_by(step: Step) -> [Size] {
  if step is :token(kind) { [kind] } else { [] }
}

// Whether the grammar lets these steps turn one stack of symbols into another.
pub spec fn leads(grammar: Bnf, stack: [Symbol], steps: [Step], end: [Symbol]) -> Bool {
  claim if result { end == after_all(grammar, stack, steps) }

  step = steps.first() else return stack == end
  allows(grammar, stack, step) and leads(grammar, after(grammar, stack, step), steps[1..], end)
}

pub spec fn allows(grammar: Bnf, stack: [Symbol], step: Step) -> Bool {
  top = stack.last() else return false
  match step {
    :token(kind) => top == :token(kind)
    :expand(rule, alternative) => top == :rule(rule) and has_alternative(grammar, rule, alternative)
  }
}

pub spec fn after(grammar: Bnf, stack: [Symbol], step: Step) -> [Symbol] {
  if not allows(grammar, stack, step) { return stack }
  rest = stack[..stack.size - 1]
  if step is :expand(rule, alternative) { rest + grammar.rules[rule][alternative] } else { rest }
}

pub spec fn after_all(grammar: Bnf, stack: [Symbol], steps: [Step]) -> [Symbol] {
  step = steps.first() else return stack
  after_all(grammar, after(grammar, stack, step), steps[1..])
}

// Steps that come after some others carry on from where those led.
pub proof fn carries_on(
  grammar: Bnf,
  stack: [Symbol],
  done: [Step],
  middle: [Symbol],
  more: [Step],
  end: [Symbol],
) {
  require leads(grammar, stack, done, middle)
  claim leads(grammar, stack, done + more, end) == leads(grammar, middle, more, end)

  if done.first() is some(step) {
    carries_on(grammar, after(grammar, stack, step), done[1..], middle, more, end)
  }
}

pub proof fn one_more(grammar: Bnf, stack: [Symbol], done: [Step], middle: [Symbol], step: Step) {
  require leads(grammar, stack, done, middle), allows(grammar, middle, step)
  claim leads(grammar, stack, done + [step], after(grammar, middle, step))
}
