import random
import ../completer { Completer }
import ../tests/samples { random_sample }

test "a recognizer agrees with the proved parser" (seed: u64) {
  set_time_limit(120s)
  var rng = random.new(seed)
  grammar = random_sample(edit rng).grammar
  shared = grammar.tables.value
  var proved = Completer.new(grammar), quick = Recognizer.new(shared)
  for _ in 0..30 {
    expect quick.shortfall() == proved.completion().size
    for number, kind in grammar.kinds() {
      expect quick.accepts(shared, number) == proved.expected().has(kind.name)
      expect quick.accepts(shared, number) == (quick.after(shared, number) is not none)
    }

    name = rng.choice(proved.expected()) else break
    proved.push(name, name)
    number = grammar.kind_number(name) else panic("it's a kind")
    quick = quick.after(shared, number) else panic("it was expected")
  }
}
