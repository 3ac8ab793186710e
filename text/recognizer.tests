import random
import ../completer { Completer }
import ../tests/samples { random_sample }

test "a recognizer agrees with the proved parser" (seed: u64) {
  set_time_limit(120s)
  var rng = random.new(seed)
  grammar = random_sample(edit rng).grammar
  book = Rulebook.new(grammar.tables)
  var proved = Completer.new(grammar), quick = Recognizer.new(book)
  for _ in 0..30 {
    expect quick.shortfall() == proved.completion().size
    for number, kind in grammar.kinds() {
      expect (quick.after(book, number) is not none) == proved.expected().has(kind.name)
    }

    // Asking about any set of kinds at once is the same as asking about each.
    for picks in 0..1 << grammar.kinds().size {
      kinds = List
        .filled_by(grammar.kinds().size, kind => Size(kind))
        .filter(kind => (picks >> kind) % 2 == 1)
      singly = kinds.filter_map(kind => Candidate {
        kind,
        shortfall: try quick.after(book, kind)?.shortfall(),
      })

      expect quick.candidates(book, KindSet.of(kinds)).sorted_by(next => next.kind) == singly

      var ahead = copy quick
      expect ahead.skip_to(book, KindSet.of(kinds)) == not singly.is_empty()
      expect kinds.all(kind => ahead.after(book, kind) == quick.after(book, kind))
    }

    name = rng.choice(proved.expected()) else break
    proved.push(name, name)
    number = grammar.kind_number(name) else panic("it's a kind")
    quick = quick.after(book, number) else panic("it was expected")
  }
}
