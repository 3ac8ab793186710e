// A grammar together with the patterns that split raw text into its tokens.
import ./grammar { Grammar, default_max_nodes, default_max_table_size }
import ./grammar/errors { GrammarError, Problem }
import ./grammar/kinds { Kind }
import ./grammar/quoting { quoted_kind }
import ./text/automaton { Automaton, start }
import ./text/characters { Code, code_of }
import ./text/gaps { gap }
import ./text/parting { find_clash }
import ./text/patterns { Outcome, Patterns }
import ./text/rulebook { Rulebook }

// A copy shares everything with the original, so one grammar can serve many inputs.
pub type TextGrammar {
  internal readonly grammar: Grammar,
  internal readonly machine: Frozen<Automaton>,
  internal readonly book: Frozen<Rulebook>,
  spellings: Frozen<List<Spelling>>,
}

// The first character of a kind's placeholder, and the state after its last.
type Spelling { first: Code, state: Size }

// Each of `patterns` is a kind of token with its pattern, in the notation that README.md describes,
// and any other kind matches just its name. `skipped` has the patterns for what may come between
// tokens. The other parameters are those of `Grammar.new`.
pub fn TextGrammar.new(
  rules: Str,
  placeholders: [(Str, Str)] = [],
  patterns: [(Str, Str)] = [],
  skipped: [Str] = [],
  max_nodes_per_token: Size = default_max_nodes,
  max_table_size: Size = default_max_table_size,
) -> TextGrammar fails GrammarError {
  grammar = Grammar.new(rules, placeholders, max_nodes_per_token, max_table_size)
  all = read_patterns(grammar, patterns, skipped)
  room = max_table_size - grammar.tables.guides.size * grammar.kinds().size
  machine = Automaton.new(all, room) catch _ { fail error(:table_too_large(max_table_size)) }

  var spellings = List<Spelling>()
  for number, kind in grammar.kinds() { spellings.push(read_placeholder(machine, number, kind)) }

  if find_clash(grammar.tables, machine) is some(clash) {
    piece = clash.piece.kind().map(kind => copy grammar.kind(kind).name)
    fail error(:inseparable(piece, grammar.kind(clash.next_kind).name))
  }

  TextGrammar {
    grammar,
    machine: Frozen.of(machine),
    book: Frozen.of(Rulebook.new(grammar.tables)),
    spellings: Frozen.of(spellings),
  }
}

// They're added in the order in which they win a tie.
fn read_patterns(grammar: Grammar, patterns: [(Str, Str)], skipped: [Str]) -> Patterns {
  var by_kind = Map<Size, Str>()
  for (name, pattern) in patterns {
    kind = grammar.kind_number(name) else fail error(
      :bad_pattern(pattern, "the grammar has no kind of token called {quoted_kind(name)}")
    )
    if by_kind.has(kind) {
      fail error(:bad_pattern(pattern, "{quoted_kind(name)} already has one"))
    }

    by_kind[kind] = pattern
  }

  var all = Patterns.new()
  for number, kind in grammar.kinds() {
    if not by_kind.has(number) { all.add_literal(kind.name, :token(number)) }
  }

  for kind, pattern in by_kind { add_pattern(edit all, pattern, :token(kind)) }
  for pattern in skipped { add_pattern(edit all, pattern, :skipped) }
  all
}

fn add_pattern(edit all: Patterns, pattern: Str, outcome: Outcome) {
  all.add(pattern, outcome) catch malformed { fail error(:bad_pattern(pattern, malformed.why)) }
}

fn read_placeholder(machine: Automaton, number: Size, kind: Kind) -> Spelling {
  if kind.placeholder.value.chars.first() is some(first)
      and machine.walk(start, kind.placeholder.value) is some(state)
      and machine.state(state).outcome == :token(number) {
    return Spelling { first: code_of(first), state }
  }

  fail error(:bad_placeholder(kind.name))
}

fn error(take problem: Problem) -> GrammarError { GrammarError { problem, position: none } }

// Returns the skipped text to put before a kind's placeholder. `state` is that of the piece before,
// or the start if there's none, and it becomes that of the placeholder.
internal fn TextGrammar.gap_before(self, kind: Size, edit state: Size) -> Text {
  spelling = @spellings.get(kind) else panic("each kind has a placeholder")
  before = replace(edit state, spelling.state)
  if before == start { return "" }
  gap(@machine, before, spelling.first) else panic("a grammar with a clash is refused")
}
