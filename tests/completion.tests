// Compares the package with the model, on random grammars and inputs.
import completer { Completer }
import random
import ./model { fewest_to_add, kinds }
import ./samples { random_sample }

test "tokens are refused and inputs completed as the model says" (seed: u64) {
  set_time_limit(120s)
  var rng = random.new(seed)
  sample = random_sample(edit rng)
  var completer = Completer.new(sample.grammar), input = List<Text>()
  for _ in 0..8 {
    completion = completer.completion().map(token => token.kind)
    expect fewest_to_add(sample.rules, input + completion) == 0
    expect fewest_to_add(sample.rules, input) == completion.size
    expect completer.is_complete() == completion.is_empty()

    possible = kinds.filter(kind => fewest_to_add(sample.rules, input + [kind]) is not none)
    expect completer.expected() == possible

    // The checks of the next pass show that these refusals changed nothing.
    for kind in kinds {
      if not possible.has(kind) { expect completer.push(kind, kind) fails :unexpected(_, _) }
    }

    next = rng.choice(possible) else break
    completer.push(next, next)
    input.push(next)
  }
}
