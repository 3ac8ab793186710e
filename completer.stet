// Parses a text while it's still arriving, and supplies the shortest ending that makes it valid.

pub module

must only panic explicitly

import ./counts { add_counts }
import ./grammar
import ./grammar/bnf { Step }
import ./grammar/derivations { Derivation, can_complete, completes, is_valid, leads, text_of }
import ./grammar/errors
import ./grammar/kinds
import ./grammar/quoting { quoted_kind }
import ./parser { Parser }
import ./snapshot
import ./text_completer
import ./text_grammar
import ./tree/builder { Builder }
import ./tree/entries { Entry, spelled, tokens_in }
import ./tree/shared_list { SharedList }
import ./tree/spans

pub type Grammar = grammar.Grammar
pub type GrammarError = errors.GrammarError
pub type GrammarProblem = errors.Problem
pub type Snapshot = snapshot.Snapshot
pub type Node = snapshot.Node
pub type Label = snapshot.Label
pub type Span = spans.Span
pub type Token = kinds.Token
pub type TextGrammar = text_grammar.TextGrammar
pub type TextCompleter = text_completer.TextCompleter
pub type TextRefusal = text_completer.TextRefusal
pub type TakeBackRefusal = text_completer.TakeBackRefusal

// Why a token, or the end of the input, was refused. A list has the kinds that could have come.
pub type Refusal = unknown_kind(Text) | unexpected(Text, List<Text>) | incomplete(List<Text>)

Refusal is Shown {
  fn text(self) -> Text {
    match self {
      :unknown_kind(kind) => "the grammar has no kind of token called {quoted_kind(kind)}"
      :unexpected(kind, expected) => "expected {one_of(expected)}, and not {quoted_kind(kind)}"
      :incomplete(expected) => "expected {one_of(expected)}, and not the end"
    }
  }
}

fn one_of(names: [Text]) -> Text {
  if names.is_empty() { "the end" } else { names.map(name => quoted_kind(name)).join(" or ") }
}

// One text that's arriving. A copy goes its own way, so keep one to undo tokens or to try some.
pub type Completer {
  internal readonly grammar: Grammar,
  parser: Parser,
  builder: Builder,
  internal readonly finals: SharedList<Entry>,
  pub readonly is_finished: Bool = false,

  // The tokens that have been accepted.
  internal readonly typed: ProofOnly<List<Token>> = proof_only([]),
}
  claim identical(@parser.tables, @grammar.tables) and @parser.made_no_guess()
  claim if @is_finished { is_valid(@grammar.tables.bnf, @parser.input()) }
  // The tree keeps up with the parser, and its final nodes have just the tokens that were typed.
  claim @builder.is_ready(@grammar) and @builder.entries == @finals.items
  claim @builder.pending == if @is_finished { [] } else { @parser.pending[..] }
  claim tokens_in(@grammar, @finals.items) == @typed and @typed.size == @parser.input().size
  // Each step makes at most one node, and the grammar limits the steps for each token.
  claim @builder.node_count()
    <= if @is_finished { @parser.full_size() } else { @parser.history.size }
  claim @parser.full_size() <= (@typed.size + 1) * @grammar.tables.max_nodes
  claim every method { @continues(old self) }

pub fn Completer.new(grammar: Grammar) -> Completer {
  claim never panics except [add_counts]
  claim terminates
  claim identical(result.grammar, grammar)
  claim result.typed == [] and result.input() == [] and not result.is_finished

  var parser = Parser.new(grammar.tables), builder = Builder.new()
  var finals = SharedList<Entry>.new()
  finals.append(builder.follow(grammar, parser.skip_empty_rules()))
  Completer { grammar, parser, builder, finals }
}

// Adds the next token. If no valid text could have it next, this fails and changes nothing.
pub fn Completer.push(edit self, kind: Str, text: Str) fails Refusal {
  claim never panics except [add_counts]
  claim terminates
  claim if fails { identical(self, old self) }
  claim succeeds == (old self).can_take(kind)
  claim if succeeds {
    @typed == old @typed + [Token { kind, text }] and not @is_finished
  }

  claim if succeeds {
    @grammar.kind_number(kind) is some(number) and @input() == (old self).input() + [number]
  }

  number = @grammar.kind_number(kind) else fail :unknown_kind(kind)
  if @is_finished { fail :unexpected(kind, []) }
  steps = @parser.advance(number) else fail :unexpected(kind, @expected())
  all_steps = steps + @parser.skip_empty_rules()
  proof parser.leads_between(old @parser, all_steps, @parser)
  prove text_of(all_steps) == [number]
  prove spelled(@grammar, [number], text) == [Token { kind, text }]
  @finals.append(@builder.follow(@grammar, all_steps, text))
  @typed = proof_only(@typed + [Token { kind, text }])
}

// Says that the input is over, which makes every node final, and refuses any later token. If the
// input isn't valid as it stands, this fails and changes nothing.
pub fn Completer.finish(edit self) fails Refusal {
  claim never panics except [add_counts]
  claim terminates
  claim @typed == old @typed and @input() == (old self).input()
  claim succeeds == is_valid(@grammar.tables.bnf, @input())
  claim if succeeds { @is_finished } else { identical(self, old self) }

  if not @is_complete() { fail :incomplete(@expected()) }
  @finals.append(@builder.follow(@grammar, @missing_steps()))
  @is_finished = true
}

// Returns the steps that the tree still lacks.
fn Completer.missing_steps(self) -> List<Step> {
  claim leads(@grammar.tables.bnf, @builder.pending, result, [])

  if @is_finished { [] } else { @parser.shortest_ending() }
}

// Returns the kinds of token that `push` would accept now.
pub fn Completer.expected(self) -> List<Text> {
  claim never panics
  claim terminates
  claim result == @grammar.kinds().map(kind => kind.name).filter(name => @can_take(name))

  var names = List<Text>()
  for number, kind in @grammar.kinds() {
    if not @is_finished and @parser.accepts(number) { names.push(kind.name) }
  }

  names
}

// Whether the input is valid as it stands. More tokens may still be accepted.
pub fn Completer.is_complete(self) -> Bool {
  claim never panics
  claim terminates
  claim result == is_valid(@grammar.tables.bnf, @input())

  @parser.is_complete()
}

// Returns the fewest tokens that make the input valid, each with its kind's placeholder as its
// text.
pub fn Completer.completion(self) -> List<Token> {
  claim never panics
  claim terminates

  // The input followed by the result is a valid text.
  claim any parse: Derivation {
    @is_completed_by(parse) and result == @placeholders(text_of(parse.steps)[@input().size..])
  }

  // No valid text that starts with the input is shorter.
  claim every other: Derivation {
    if @is_completed_by(other) { text_of(other.steps).size >= @input().size + result.size }
  }

  // A snapshot uses the same ending.
  claim result == @placeholders(text_of(@parser.shortest_ending()))

  steps = @parser.shortest_ending()
  var tokens = List<Token>()
  for at, step in steps {
    invariant tokens == @placeholders(text_of(steps[..at]))

    :token(number) = step else continue
    kind = @grammar.kinds()[number]
    tokens.push(Token { kind: kind.name, text: kind.placeholder.value })
  }

  // This is the parse that the first claim speaks of.
  prove @is_completed_by(Derivation { steps: @parser.history + steps })
  tokens
}

// Returns the numbers of the completion's kinds.
internal fn Completer.completion_kinds(self) -> List<Size> {
  claim result == text_of(@parser.shortest_ending())

  steps = @parser.shortest_ending()
  var numbers = List<Size>()
  for at, step in steps {
    invariant numbers == text_of(steps[..at])

    if step is :token(number) { numbers.push(number) }
  }

  numbers
}

// Returns the tree of the input followed by its completion. Later tokens don't affect it. The time
// that it takes depends on how much is unfinished, and not on how much is final.
pub fn Completer.snapshot(self) -> Snapshot {
  claim never panics except [add_counts]
  claim terminates
  claim identical(result.grammar, @grammar) and result.finals.items == @finals.items
  claim tokens_in(@grammar, result.finals.items) == @typed
  claim tokens_in(@grammar, result.others) == @completion()
  claim result.open_token is none
  claim if @is_finished { result.final_count() == result.node_count() }
  claim result.node_count() <= (@typed.size + 1) * @grammar.tables.max_nodes

  var trial = copy @builder
  others = trial.follow(@grammar, @missing_steps())
  snapshot.assemble(@grammar, @finals, others)
}

// The claims above are written in terms of these definitions, which are never compiled.

// The numbers of the kinds of token that have been accepted.
spec fn Completer.input(self) -> [Size] { @parser.input() }

// Whether this is a parse of a whole text that starts with the input.
spec fn Completer.is_completed_by(self, parse: Derivation) -> Bool {
  completes(@grammar.tables.bnf, parse.steps, @input())
}

// Whether more input may come, and some valid text has this kind of token next.
spec fn Completer.can_take(self, kind: Str) -> Bool {
  number = @grammar.kind_number(kind) else return false
  not @is_finished and can_complete(@grammar.tables.bnf, @input() + [number])
}

spec fn Completer.placeholders(self, numbers: [Size]) -> [Token] {
  spelled(@grammar, numbers, none)
}

// Whether this has all the final nodes that an earlier state had.
internal spec fn Completer.continues(self, earlier: Completer) -> Bool {
  identical(@grammar, earlier.grammar) and earlier.finals.items.is_prefix_of(@finals.items)
}
