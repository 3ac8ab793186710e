// Follows kinds of token as the parser does, but only to say what may come next. Its versions share
// their stack, so trying some tokens and giving them up costs the same however deep the input is.
import ../grammar/bnf { Symbol, start_rule }
import ../grammar/lookahead { Guide }
import ../grammar/tables { Tables }
import ../tree/builder { add_counts }

// What the rest of the text has to match. Rules that are always empty are left out, since any
// number of those can be in a row, and each look ahead would have to pass them all.
pub type Recognizer { top: Frozen<Cell>? }

type Cell { symbol: Symbol, below: Recognizer, shortfall: Size }

pub fn Recognizer.new(tables: Tables) -> Recognizer {
  Recognizer { top: none }.under(tables, :rule(start_rule))
}

// Returns the fewest tokens that end the text.
pub fn Recognizer.shortfall(self) -> Size { @top?.shortfall else 0 }

pub fn Recognizer.accepts(self, tables: Tables, kind: Size) -> Bool {
  @started_by(tables, kind) is not none
}

// Returns what's left to match after a token of this kind, or none if it can't come next.
pub fn Recognizer.after(self, tables: Tables, kind: Size) -> Recognizer? {
  var cell = try @started_by(tables, kind)
  while cell.symbol is :rule(rule) {
    var expanded = cell.below
    for symbol in try prediction(tables, rule, kind) { expanded = expanded.under(tables, symbol) }
    cell = try expanded.started_by(tables, kind)
  }

  cell.below
}

// Returns the symbol that a token of this kind would start, once any optional ones are passed over.
fn Recognizer.started_by(self, tables: Tables, kind: Size) -> Frozen<Cell>? {
  var cell = try @top
  while cell.symbol is :rule(rule) {
    if prediction(tables, rule, kind) is not none { return cell }
    if guide(tables, rule).length > 0 { return none }
    cell = try cell.below.top
  }

  if cell.symbol == :token(kind) { cell } else { none }
}

fn Recognizer.under(take self, tables: Tables, symbol: Symbol) -> Recognizer {
  if symbol is :rule(rule) and guide(tables, rule).is_always_empty { return self }

  length = if symbol is :rule(rule) { guide(tables, rule).length } else { 1 }
  shortfall = add_counts(@shortfall(), length)
  Recognizer { top: Frozen.of(Cell { symbol, below: self, shortfall }) }
}

fn prediction(tables: Tables, rule: Size, kind: Size) -> [Symbol]? {
  predicted = guide(tables, rule).predicted
  if kind >= predicted.size { panic("a kind's number comes from its grammar") }
  tables.bnf.rules[rule][try predicted[kind]]
}

fn guide(tables: Tables, rule: Size) -> read Guide {
  tables.guides.get(rule) else panic("a rule's number comes from its grammar")
}
