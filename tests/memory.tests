// Memory stays in proportion to what the caller gives. A test fails if it goes over its limit.
import completer { Completer, Grammar, GrammarError, Snapshot, TextCompleter, TextGrammar }
import tasks
import ./languages { fed, json }

fn is_accepted_within(bytes: Int, rules: Str) -> Bool {
  tasks.isolated(limits: tasks.Limits { memory: bytes }, () => {
    _ = Grammar.new(rules) catch _ { return false }
    true
  })
}

test "a + inside many others doesn't fill the memory" {
  expect is_accepted_within(32 << 20, "s = " + `("a" `.repeat(4000) + ` "b")+`.repeat(4000))
  expect not is_accepted_within(32 << 20, `s = "a"` + "+".repeat(8000))
}

test "a grammar takes memory in proportion to its text, however it's nested" {
  opening = each("(", `("a" `, `("a" | "b" `, `"a"? "b" (`)
  closing = each(")", ` "c")`) + each("", "?", "*", "+", "++")
  rules = "s = " + opening.repeat(2000) + `"x"` + closing.repeat(2000)
  expect is_accepted_within(1000 * rules.size, rules) succeeds
}

test "a long name on a rule with many options doesn't fill the memory" {
  expect is_accepted_within(32 << 20, "s".repeat(100_000) + " =" + ` "a"? "b"`.repeat(10_000))
}

test "a long quote that's invented many times doesn't fill the memory" {
  rules = `s = "a"` + " t".repeat(20_000) + "  t = \"{"x".repeat(100_000)}\""
  count = tasks.isolated(limits: tasks.Limits { memory: 32 << 20 }, () => {
    Completer.new(Grammar.new(rules)).snapshot().node_count()
  })

  expect count == 40_002
}

test "copies that are kept for undo don't each have a long token's text" {
  count = tasks.isolated(limits: tasks.Limits { memory: 32 << 20 }, () => {
    var completer = Completer.new(Grammar.new(`s = "a"*`)), past = List<Completer>()
    completer.push("a", "x".repeat(5_000_000))
    for _ in 0..250 {
      past.push(completer)
      completer.push("a", "a")
    }

    past.size
  })

  expect count == 250
}

// Each sort of text that a caller chooses.
type Word = rule_name | kind_name | placeholder | quote | typed

// Returns a short text for the word, or 10 KB if it's the long one.
fn Word.spelled(self, long: Word) -> Text {
  @name.pad_end(if self == long { 10_000 } else { 0 }, '_')
}

// Uses each word thousands of times: in the rules, in a tree, or in the states that are kept.
fn history_with(long: Word) -> List<(Completer, Snapshot)> {
  rule = Word.rule_name.spelled(long)
  kind = Word.kind_name.spelled(long)
  quote = Word.quote.spelled(long)
  body = ` (pair | "a"+ "b"? "c")`.repeat(2000)
  rules = "s = {kind}* (\"go\" {rule})?  {rule} ={body}  pair = {kind} \"{quote}\""
  var completer = Completer.new(Grammar.new(rules, [(kind, Word.placeholder.spelled(long))]))
  var history = List<(Completer, Snapshot)>()
  for position in 0..=60 {
    completer.push(if position < 60 { kind } else { "go" }, Word.typed.spelled(long))
    history.push((completer, completer.snapshot()))
  }

  history
}

test "a long word isn't copied for each of its uses" {
  long = each(Word.all)
  limits = tasks.Limits { memory: 12 << 20 }
  expect tasks.isolated(limits, () => history_with(long).size) == 61
}

// Each token of this grammar makes 256 nodes final, so a test soon has a large tree.
fn bulky() -> Completer {
  Completer.new(Grammar.new(`s = ("a"` + " e".repeat(255) + ")*  e = ()"))
}

test "keeping every snapshot of a long input doesn't fill the memory" {
  count = tasks.isolated(limits: tasks.Limits { memory: 128 << 20 }, () => {
    var completer = bulky(), shown = List<Snapshot>()
    for _ in 0..6000 {
      completer.push("a", "a")
      shown.push(completer.snapshot())
    }

    shown.last()?.final_count()
  })

  expect count == 6000 * 256
}

test "a push, a copy and a snapshot take little memory, however much is final" {
  var start = bulky()
  for _ in 0..each(0, 100, 1000, 10_000) { start.push("a", "a") }

  // Whatever a call duplicates is kept, so it counts toward the limit.
  count = tasks.isolated(limits: tasks.Limits { memory: 300 * (32 << 10) }, () => {
    var completer = copy start, history = List<(Completer, Snapshot)>()
    for _ in 0..300 {
      completer.push("a", "a")
      history.push((completer, completer.snapshot()))
    }

    history.size
  })

  expect count == 300
}

test "thousands of rules that each have their own keyword don't fill the memory" {
  choices = List.filled_by(8000, i => "c{i}").join(" | ")
  commands = List.filled_by(8000, i => "\nc{i} = \"k{i}\" \"x\"?").join("")
  expect is_accepted_within(32 << 20, "s = {choices}{commands}") succeeds
}

test "a grammar with very many kinds takes little memory, or is refused before it takes more" {
  // Each piece is written 10,000 times, with its own number for N.
  piece =
    each(` "kN"?`, ` "kN"*`, ` "kN"+`, ` ("kN" | "a")`, ` | tN  tN = "kN"`, ` "kN" tN  tN = "a"`)

  rules = `s = "a"` + List.filled_by(10_000, i => piece.replace("N", "{i}")).join("")
  expect is_accepted_within(1000 * rules.size, rules) succeeds
}

test "a long open piece isn't duplicated by a copy, a chunk, a refusal or an ending" {
  start = fed(json(), `["` + "x".repeat(2_000_000))
  count = tasks.isolated(limits: tasks.Limits { memory: 1 << 20 }, () => {
    var input = copy start, past = List<TextCompleter>()
    for _ in 0..300 {
      past.push(input)
      input.feed("x")
      expect input.feed(`"]?`) fails :unexpected(_)
      expect input.finish() fails :cut_short(1)
      expect input.ending() == `"]`
    }

    past.size
  })

  expect count == 300
}

test "a pattern with too many states is refused before it takes more than its limit allows" {
  tail =
    each("[ab]".repeat(40), "[ab]".repeat(20) + "[ab]?".repeat(300), "[abdfhjlnprt]".repeat(40))
  tasks.isolated(limits: tasks.Limits { memory: 17 * 300_000 }, () => {
    expect TextGrammar.new(
      `s = "x"`,
      skipped: ["[ab]*a" + tail],
      max_table_size: 300_000,
    ) fails GrammarError { problem: :table_too_large(_), .. }
  })
}

test "skipped text takes little more than its own size, and only until a token ends" {
  rules = TextGrammar.new(`s = "a"*`, skipped: [each(" ", " +")])
  chunk = " ".repeat(1000)
  tasks.isolated(limits: tasks.Limits { memory: 1_000_000 }, () => {
    var input = TextCompleter.new(rules)
    for _ in 0..4 {
      for _ in 0..500 { input.feed(chunk) }
      expect input.take_back(2000) succeeds
      input.feed("a")
    }
  })
}
