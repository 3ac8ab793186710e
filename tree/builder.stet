// Turns a parser's steps into a tree's nodes. A node is put out when it ends, after all of its
// descendants, so nothing that has been put out ever has to change.
part proofs/builder

import ../counts { add_counts }
import ../grammar { Grammar }
import ../grammar/bnf { Step, Symbol, has_alternative, start_rule }
import ../grammar/derivations { after_all, leads, text_of }
import ./entries {
  Entry, alternative_matches, are_nodes, is_forest, is_node, is_parse_tree, matches, root_symbols,
  start_of, still_matches, spelled, symbol_of, tokens_in,
}

// A rule that has begun. `remaining` counts the symbols in it that haven't.
type OpenRule { rule: Size, first: Size, remaining: Size }

pub type Builder {
  open_rules: List<OpenRule> = [],
  entry_count: Size = 0,

  // All that has been put out, and the parser's stack after the steps so far.
  pub readonly entries: ProofOnly<List<Entry>> = proof_only([]),
  pub readonly pending: ProofOnly<List<Symbol>> = proof_only([:rule(start_rule)]),
}
  claim @entry_count == @entries.size

pub fn Builder.new() -> Builder { Builder {} }

// Whether the builder is between two steps, and has the start of a parse tree.
pub spec fn Builder.is_ready(self, grammar: Grammar) -> Bool {
  @fits(grammar, []) and @open_rules.last()?.remaining != 0
}

// The number of nodes that have begun, whether or not they've ended.
pub spec fn Builder.node_count(self) -> Int { @entry_count + @open_rules.size }

// Returns the nodes that these steps bring to an end. A token gets the typed text if there is one,
// and otherwise its placeholder.
pub fn Builder.follow(
  edit self,
  grammar: Grammar,
  steps: [Step],
  typed: Str? = none,
) -> List<Entry> {
  spec end = after_all(grammar.tables.bnf, old @pending, steps)

  proved require @is_ready(grammar),
    leads(grammar.tables.bnf, @pending, steps, after_all(grammar.tables.bnf, @pending, steps))

  claim @is_ready(grammar) and @pending == end and @entries == old @entries + result
  claim @node_count() <= (old self).node_count() + steps.size
  claim if steps == [] { result == [] }
  claim if end == [] { is_parse_tree(grammar, @entries) }
  claim tokens_in(grammar, result) == spelled(grammar, text_of(steps), typed)

  var ended = List<Entry>()
  for at, step in steps {
    invariant @is_ready(grammar) and leads(grammar.tables.bnf, @pending, steps[at..], end)
    invariant @entries == old @entries + ended and @node_count() <= (old self).node_count() + at
    invariant tokens_in(grammar, ended) == spelled(grammar, text_of(steps[..at]), typed)

    @take_symbol(grammar)
    match step {
      :token(kind) => {
        text = typed.map(given => Frozen.of(Text(given))) else grammar.kinds()[kind].placeholder
        @put_out(grammar, :token(kind, text), edit ended)
      }
      :expand(rule, alternative) => @begin(grammar, rule, alternative)
    }

    @end_rules(grammar, edit ended)
  }

  ended
}

fn Builder.take_symbol(edit self, grammar: Grammar) {
  proved require @is_ready(grammar), @pending.size > 0

  spec top = old @pending.size - 1
  claim @fits(grammar, [(old @pending)[top]]) and @pending == (old @pending)[..top]
  claim @entries == old @entries and @node_count() == (old self).node_count()

  if edit @open_rules.last() is some(parent) { parent.remaining -= 1 }
  @pending = proof_only(@pending[..top])
}

// A helper's symbols join the rule that it's part of, which keeps a long repetition flat.
fn Builder.begin(edit self, grammar: Grammar, rule: Size, alternative: Size) {
  proved require @fits(grammar, [:rule(rule)]),
    has_alternative(grammar.tables.bnf, rule, alternative)

  claim @fits(grammar, []) and @entries == old @entries
  claim @node_count() <= (old self).node_count() + 1
  claim @pending == old @pending + grammar.tables.bnf.rules[rule][alternative]

  symbols = grammar.tables.bnf.rules[rule][alternative]
  if grammar.has_node(rule) {
    proof alternative_matches(grammar, rule, alternative)
    @open_rules.push(OpenRule { rule, first: @entry_count, remaining: symbols.size })
  } else {
    proof helper_fits(self, grammar, rule, alternative)
    edit parent = @open_rules[@open_rules.size - 1]
    parent.remaining = add_counts(parent.remaining, symbols.size)
  }

  @pending = proof_only(@pending + symbols)
}

fn Builder.end_rules(edit self, grammar: Grammar, edit ended: List<Entry>) {
  proved require @fits(grammar, [])

  claim @is_ready(grammar) and @pending == old @pending
  claim @node_count() == (old self).node_count()
  claim (old ended).is_prefix_of(ended) and @entries == old @entries + ended[old ended.size..]
  claim tokens_in(grammar, ended) == tokens_in(grammar, old ended)

  while @open_rules.last() is some(open) and open.remaining == 0 {
    invariant @fits(grammar, []) and @pending == old @pending

    _ = @open_rules.pop()
    @put_out(grammar, :rule(open.rule, open.first), edit ended)
  }
}

fn Builder.put_out(edit self, grammar: Grammar, take entry: Entry, edit ended: List<Entry>) {
  proved require @can_put_out(grammar, entry)

  claim @fits(grammar, []) and @pending == old @pending and @open_rules == old @open_rules
  claim @entries == old @entries + [old entry] and ended == old ended + [old entry]

  @entries = proof_only(@entries + [entry])
  @entry_count = add_counts(@entry_count, 1)
  ended.push(entry)
}
