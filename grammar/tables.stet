// A grammar together with what a parser looks up about it.
import ./bnf { Bnf, Defect, Symbol, has_symbols }
import ./lookahead { Guide, guides_for }
import ./soundness { are_sound, are_within, check_guides, cover, least_length, starts }

pub type Tables {
  pub readonly bnf: Bnf,
  pub readonly guides: List<Guide>,
  pub readonly max_nodes: Size,
}
  claim cover(@bnf, @guides) and are_sound(@bnf, @guides)
  claim are_within(@guides, @max_nodes)

pub fn Tables.new(take grammar: Bnf, max_nodes: Size) -> Tables fails Defect {
  claim if fails defect { defect.is_in(old grammar) }

  guides = guides_for(grammar, max_nodes)
  if not check_guides(grammar, guides, max_nodes) { panic("the analysis of a grammar is sound") }
  Tables { bnf: grammar, guides, max_nodes }
}

pub fn Tables.is_optional(self, symbol: Symbol) -> Bool {
  proved require has_symbols(@bnf, [symbol])

  symbol is :rule(rule) and @guides[rule].length == 0
}

// Whether some text that matches these symbols starts with this kind of token.
pub fn Tables.can_start(self, symbols: [Symbol], kind: Size) -> Bool {
  proved require has_symbols(@bnf, symbols), kind < @bnf.kind_count

  claim result == starts(@guides, symbols, kind)

  for symbol in reverse symbols {
    match symbol {
      :token(wanted) => return wanted == kind
      :rule(rule) => if @guides[rule].predicted[kind] is not none { return true }
    }

    if not @is_optional(symbol) { return false }
  }

  false
}

// Whether these symbols can match nothing at all.
pub fn Tables.can_skip(self, symbols: [Symbol]) -> Bool {
  proved require has_symbols(@bnf, symbols)

  claim result == (least_length(@guides, symbols) == 0)

  // A symbol that's required is usually near the top of a stack.
  symbols.find_last_where(symbol => not @is_optional(symbol)) is none
}

// Returns the alternative that the next token starts, or else the shortest.
pub fn Tables.choose(self, rule: Size, next: Size?) -> Size {
  proved require rule < @guides.size, if next is some(kind) { kind < @bnf.kind_count }

  guide = @guides[rule]
  kind = next else return guide.shortest
  guide.predicted[kind] else guide.shortest
}
