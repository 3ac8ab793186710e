// Turns a parser's steps into a tree's nodes. A node is put out when it ends, after all of its
// descendants, so nothing that has been put out ever has to change.
import ../grammar { Grammar }
import ../grammar/bnf { Step }

// A token has its kind and its text. A rule has its number, and the position of its first
// descendant, which is its own position if it has none.
pub type Entry = token(Size, Text) | rule(Size, Size)

// A rule that has begun. `remaining` counts the symbols in it that haven't.
type OpenRule { rule: Size, first: Size, remaining: Int }

pub type Builder { open_rules: List<OpenRule> = [], entry_count: Size = 0 }

pub fn Builder.new() -> Builder { Builder {} }

// Returns the nodes that these steps bring to an end. `text_of` gives a token's text from its kind.
pub fn Builder.follow(
  edit self,
  grammar: Grammar,
  steps: [Step],
  text_of: fn(Size) -> Text,
) -> List<Entry> {
  var entries = List<Entry>()
  for step in steps {
    if edit @open_rules.last() is some(parent) { parent.remaining -= 1 }
    match step {
      :token(kind) => entries.push(:token(kind, text_of(kind)))
      :expand(rule, alternative) => @begin(grammar, rule, alternative, @entry_count + entries.size)
    }

    while @open_rules.last() is some(open) and open.remaining == 0 {
      entries.push(:rule(open.rule, open.first))
      _ = @open_rules.pop()
    }
  }

  @entry_count += entries.size
  entries
}

// A helper's symbols join the rule that it's part of, which keeps a long repetition flat.
fn Builder.begin(edit self, grammar: Grammar, rule: Size, alternative: Size, first: Size) {
  symbol_count = grammar.tables.bnf.rules[rule][alternative].size
  if grammar.origin(rule).is_helper {
    edit parent = @open_rules.last() else panic("a helper is part of a rule")
    parent.remaining += symbol_count
  } else {
    @open_rules.push(OpenRule { rule, first, remaining: symbol_count })
  }
}
