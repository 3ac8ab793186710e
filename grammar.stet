// A grammar that's ready to use: its tables, and the names that their numbers stand for.
import ./grammar/bnf { Defect, start_rule }
import ./grammar/errors { GrammarError, error_at }
import ./grammar/kinds { Kind, Kinds }
import ./grammar/notation { Definition, Origin }
import ./grammar/tables { Tables }

// A copy shares everything with the original, so one grammar can serve many completers.
pub type Grammar { internal readonly tables: Frozen<Tables>, names: Frozen<Names> }
  claim @names.kinds.all.size == @tables.bnf.kind_count
  claim @names.origins.size == @tables.bnf.rules.size

type Names { kinds: Kinds, origins: List<Origin> }

internal const default_max_nodes = 100_000
internal const default_max_table_size = 50_000_000

// `rules` is in the notation that README.md describes, and a whole text matches the first of them.
// Each placeholder is a kind of token, with the text to use when such a token has to be invented.
// A few rules can describe a tree that no memory could hold, so a grammar is refused if a rule's
// tree can have more than `max_nodes_per_token` nodes when it has at most one token of the input.
// Its tables have an entry for each rule and each kind, and `max_table_size` limits those.
pub fn Grammar.new(
  rules: Str,
  placeholders: [(Str, Str)] = [],
  max_nodes_per_token: Size = default_max_nodes,
  max_table_size: Size = default_max_table_size,
) -> Grammar fails GrammarError {
  claim terminates
  claim if succeeds { result.tables.max_nodes == max_nodes_per_token }
  claim if succeeds {
    result.tables.guides.size * result.kinds().size <= max_table_size
  }

  definition = notation.read(rules, placeholders)
  if i128(definition.bnf.rules.size) * definition.bnf.kind_count > max_table_size {
    fail error_at(rules, definition.origins[start_rule].offset, :table_too_large(max_table_size))
  }

  tables = Tables.new(definition.bnf, max_nodes_per_token) catch defect {
    fail explain(defect, definition, rules)
  }

  names = Names { kinds: definition.kinds, origins: definition.origins }
  Grammar { tables: Frozen.of(tables), names: Frozen.of(names) }
}

fn explain(defect: Defect, definition: Definition, rules: Str) -> GrammarError {
  proved require defect.is_in(definition.bnf)

  origin = definition.origins[defect.rule]
  name = origin.name.value
  error_at(rules, origin.offset, match defect.flaw {
    :endless => :endless(name)
    :too_long => :too_long(name)
    :too_large(limit) => :too_large(name, limit)
    :left_recursive => :left_recursive(name)
    :ambiguous_empty => :ambiguous_empty(name)
    :conflict(kind) => :conflict(name, definition.kinds.all[kind].name)
  })
}

internal fn Grammar.kinds(self) -> [Kind] { @names.kinds.all }

internal fn Grammar.kind(self, number: Size) -> read Kind {
  @kinds().get(number) else panic("a kind's number comes from its grammar")
}

internal fn Grammar.kind_number(self, name: Str) -> Size? {
  claim every number, kind in @kinds() { (result == number) == (kind.name == name) }

  @names.kinds.number_of(name)
}

internal fn Grammar.origin(self, rule: Size) -> read Origin {
  proved require rule < @tables.bnf.rules.size

  @names.origins[rule]
}

// The root has a node, and so does each other rule that the grammar's author named.
internal fn Grammar.has_node(self, rule: Size) -> Bool {
  proved require rule < @tables.bnf.rules.size

  claim never panics

  rule == start_rule or not @origin(rule).is_helper
}
