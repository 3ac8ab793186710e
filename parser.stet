// A predictive parser, which works on numbered kinds of token and builds no tree. It reports the
// steps that it takes, and can work out the shortest way to end.
part proofs/parser

import ./grammar/bnf { Step, Symbol, has_symbols, start_rule }
import ./grammar/derivations {
  Derivation, after, allows, can_complete, carries_on, completes, is_forced, is_parse, is_valid,
  leads, matched_by, one_more, text_of,
}
import ./grammar/soundness {
  alternative_is_sound, follows, growth_by, least_length, lists_follower, starts, starts_joined,
  tree_size,
}
import ./grammar/tables { Tables }

pub type Parser {
  pub readonly tables: Frozen<Tables>,

  // What the rest of the text has to match, with the next symbol last.
  pub readonly pending: List<Symbol>,

  // Every step so far.
  pub readonly history: ProofOnly<List<Step>> = proof_only([]),
}
  claim leads(@tables.bnf, [:rule(start_rule)], @history, @pending)
  claim has_symbols(@tables.bnf, @pending)
  claim every method { identical(@tables, old @tables) }
  claim every pub method {
    if (old self).made_no_guess() { @made_no_guess() }
  }

// The kinds of the tokens that have been accepted.
pub spec fn Parser.input(self) -> [Size] { text_of(@history) }

// Whether the input left no choice about any step so far. Only `shortest_ending` guesses, on a
// copy.
pub spec fn Parser.made_no_guess(self) -> Bool { is_forced(@tables.bnf, @history, @input()) }

// The number of steps in the parse of the input and its shortest ending.
pub spec fn Parser.full_size(self) -> Int { @history.size + tree_size(@tables.guides, @pending) }

pub fn Parser.new(take tables: Frozen<Tables>) -> Parser {
  claim result.input() == [] and result.made_no_guess()
  claim result.full_size() <= result.tables.max_nodes

  Parser { tables, pending: [:rule(start_rule)] }
}

pub fn Parser.accepts(self, kind: Size) -> Bool {
  proved require kind < @tables.bnf.kind_count

  claim if @made_no_guess() { result == can_complete(@tables.bnf, @input() + [kind]) }

  proof if @made_no_guess() { starts_if_possible(self, kind) }
  @tables.can_start(@pending, kind)
}

pub fn Parser.is_complete(self) -> Bool {
  claim if @made_no_guess() { result == is_valid(@tables.bnf, @input()) }

  proof if @made_no_guess() { lacks_nothing_if_valid(self) }
  @tables.can_skip(@pending)
}

// Returns the steps up to and including this token, or none if it can't come next.
pub fn Parser.advance(edit self, kind: Size) -> List<Step>? {
  require kind < @tables.bnf.kind_count

  claim never panics
  claim terminates
  claim if result is some(steps) {
    @history == old @history + steps and @input() == (old self).input() + [kind]
  } else {
    identical(self, old self)
  }

  claim @full_size() <= (old self).full_size() + @tables.max_nodes

  // A token is refused exactly if no valid text has it next.
  claim if (old self).made_no_guess() {
    (result is not none) == can_complete(@tables.bnf, (old self).input() + [kind])
  }

  proof if @made_no_guess() { before_token(self, kind) }

  // This has to be asked first. The loop drops the optional rules that the token doesn't start, and
  // couldn't bring them back if it then met a mismatch.
  if not @accepts(kind) { return none }

  proof soundness.growth_is_within(@tables.guides, @pending, kind, @tables.max_nodes)
  var steps = List<Step>()
  loop {
    invariant steps.size + steps_left(@tables, @pending, kind)
      <= steps_left(@tables, old @pending, kind)
    invariant @history == old @history + steps and text_of(steps) == []
    invariant starts(@tables.guides, @pending, kind)
    invariant if (old self).made_no_guess() { is_forced(@tables.bnf, @history, @input() + [kind]) }
    decreases steps_left(@tables, @pending, kind)

    spec before = self
    step = @take_step(kind)
    proof if (old self).made_no_guess() { token_forces_step(before, kind, step) }
    steps.push(step)
    if step is :token(_) { return steps }
  }
}

// Takes the next rules for as long as they can only match nothing. No token has a say in those, so
// what they end needn't wait for one to become final.
pub fn Parser.skip_empty_rules(edit self) -> List<Step> {
  claim never panics
  claim terminates
  claim @history == old @history + result and @input() == (old self).input()
  claim @full_size() <= (old self).full_size()

  var steps = List<Step>()
  while @pending.last() is some(:rule(rule)) and @tables.guides[rule].is_always_empty {
    invariant @history == old @history + steps and text_of(steps) == []
    invariant if (old self).made_no_guess() { @made_no_guess() }
    decreases steps_left(@tables, @pending, none)

    proof if @made_no_guess() { empty_rule_forces_step(self, rule) }
    steps.push(@take_step(none))
  }

  steps
}

// Returns the steps that end the text in the fewest tokens.
pub fn Parser.shortest_ending(self) -> List<Step> {
  claim never panics
  claim terminates
  claim is_parse(@tables.bnf, @history + result) and leads(@tables.bnf, @pending, result, [])
  claim @history.size + result.size <= @full_size()
  claim every step in result {
    if step is :token(kind) { kind < @tables.bnf.kind_count }
  }

  claim if @made_no_guess() {
    every other: Derivation {
      if completes(@tables.bnf, other.steps, @input()) {
        text_of(other.steps).size >= @input().size + text_of(result).size
      }
    }
  }

  proof if @made_no_guess() { no_ending_is_shorter(self) }

  var trial = copy self, steps = List<Step>()
  while not trial.pending.is_empty() {
    // The trial is this parser after these steps, so its history ends up as the whole parse.
    invariant identical(trial.tables, @tables) and trial.history == @history + steps
    invariant text_of(steps).size + trial.shortfall() == @shortfall()
    invariant trial.full_size() <= @full_size()
    decreases steps_left(@tables, trial.pending, none)

    steps.push(trial.take_step(none))
  }

  proof leads_between(self, steps, trial)
  steps
}

// Matches the next symbol if it's a token. If it's a rule, this replaces it with the alternative
// that the next token starts, or else with the shortest.
fn Parser.take_step(edit self, next: Size?) -> Step {
  proved require can_step(@tables, @pending, next)

  claim never panics
  claim @history == old @history + [result]
  claim result == next_step(@tables, old @pending, next)
  claim @pending == after(@tables.bnf, old @pending, result)
  claim is_progress(@tables, old @pending, next, result)

  proof next_step_is_progress(@tables, @pending, next)
  symbol = @pending.pop() else panic("a step is only taken while something is pending")
  step: Step = match symbol {
    :token(kind) => :token(kind)
    :rule(rule) => {
      alternative = @tables.choose(rule, next)
      @pending.extend(@tables.bnf.rules[rule][alternative])
      :expand(rule, alternative)
    }
  }

  proof one_more(@tables.bnf, [:rule(start_rule)], @history, old @pending, step)
  @history = proof_only(@history + [step])
  step
}

// The number of tokens that the guides say are still needed.
spec fn Parser.shortfall(self) -> Int { least_length(@tables.guides, @pending) }

spec fn can_step(tables: Tables, stack: [Symbol], next: Size?) -> Bool {
  stack.size > 0
    and has_symbols(tables.bnf, stack)
    and if next is some(kind) {
      kind < tables.bnf.kind_count and starts(tables.guides, stack, kind)
    }
}

spec fn next_step(tables: Tables, stack: [Symbol], next: Size?) -> Step {
  match stack.last() else :token(0) {
    :token(kind) => :token(kind)
    :rule(rule) => {
      predicted = if next is some(kind) {
        soundness.prediction(tables.guides, rule, kind)
      } else {
        none
      }

      :expand(rule, predicted else tables.guides.get(rule)?.shortest else 0)
    }
  }
}

// Whether a step leads toward the next token, or with none, toward the shortest ending.
spec fn is_progress(tables: Tables, stack: [Symbol], next: Size?, step: Step) -> Bool {
  rest = after(tables.bnf, stack, step)
  is_on_course = if next is some(kind) {
    if step is :token(matched) { matched == kind } else { starts(tables.guides, rest, kind) }
  } else {
    matched_by(step).size + least_length(tables.guides, rest) == least_length(tables.guides, stack)
  }

  allows(tables.bnf, stack, step)
    and has_symbols(tables.bnf, rest)
    and is_on_course
    and steps_left(tables, rest, still_wanted(next, step)) < steps_left(tables, stack, next)
}

spec fn still_wanted(next: Size?, step: Step) -> Size? {
  if step is :token(_) { none } else { next }
}

// The most steps that it takes to match the next token, if there is one, and then to end the text.
spec fn steps_left(tables: Tables, stack: [Symbol], next: Size?) -> Int {
  claim result >= 0

  growth = if next is some(kind) { growth_by(tables.guides, stack, kind) } else { 0 }
  tree_size(tables.guides, stack) + growth
}
