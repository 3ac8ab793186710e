// Follows kinds of token as the parser does, but only to say what may come next. Its versions share
// their stack, so trying some tokens and giving them up costs the same however deep the input is.
import ../counts { add_counts }
import ../grammar/bnf { Alternative, Symbol, start_rule }
import ../grammar/lookahead { Guide }
import ../grammar/tables { Tables }
import ./kind_sets { KindSet }

// What the rest of the text has to match. Rules that are always empty are left out, since any
// number of those can be in a row, and each look ahead would have to pass them all.
pub type Recognizer { top: Frozen<Cell>? }

type Cell { symbol: Symbol, below: Recognizer, shortfall: Size }

// A kind of token that can come next, and the fewest tokens that end the text after it.
pub data Candidate { kind: Size, shortfall: Size }

// Returns the kinds that each rule can start with. With these, one pass over the stack serves for
// all the kinds that an open piece could become.
pub fn find_starters(tables: Tables) -> List<KindSet> {
  tables.guides.map(rule => {
    var kinds = List<Size>()
    for kind, alternative in rule.predicted {
      if alternative is not none { kinds.push(kind) }
    }

    KindSet.of(kinds)
  })
}

pub fn Recognizer.new(tables: Tables) -> Recognizer {
  Recognizer { top: none }.under(tables, :rule(start_rule))
}

// Returns the fewest tokens that end the text.
pub fn Recognizer.shortfall(self) -> Size { @top?.shortfall else 0 }

// Drops the optional symbols that a token of any of these kinds would pass over. If none of them
// can come next, it stops partway and returns false.
pub fn Recognizer.skip_to(edit self, tables: Tables, starters: [KindSet], kinds: KindSet) -> Bool {
  while @top?.symbol is some(:rule(rule)) {
    if starters_of(starters, rule).overlaps(kinds) { return true }
    if guide(tables, rule).length > 0 { return false }
    @top = @top?.below.top
  }

  @top?.symbol is some(:token(kind)) and kinds.has(kind)
}

// Returns those of these kinds that can come next. One token decides each choice, so no kind can be
// found twice.
pub fn Recognizer.candidates(
  self,
  tables: Tables,
  starters: [KindSet],
  kinds: KindSet,
) -> List<Candidate> {
  // Each pending symbol is one that the token could start, with the shortfall after that symbol.
  var found = List<Candidate>(), pending = List<(Symbol, Size)>(), next = @top
  total = kinds.count()
  while found.size < total and next is some(cell) {
    pending.push((cell.symbol, cell.below.shortfall()))
    while pending.pop() is some((symbol, shortfall)) {
      match symbol {
        :token(kind) => if kinds.has(kind) { found.push(Candidate { kind, shortfall }) }
        :rule(rule) => if starters_of(starters, rule).overlaps(kinds) {
          for alternative in alternatives_to_try(tables, starters, rule, kinds) {
            add_leading(edit pending, tables, symbols_of(tables, rule, alternative), shortfall)
          }
        }
      }
    }

    if length_of(tables, cell.symbol) > 0 { break }
    next = cell.below.top
  }

  found
}

// Returns a rule's alternatives, or just those that the kinds start if that's less to go through.
fn alternatives_to_try(
  tables: Tables,
  starters: [KindSet],
  rule: Size,
  kinds: KindSet,
) -> List<Size> {
  count = alternatives_of(tables, rule).size
  if count <= kinds.count() {
    return List.filled_by(count, alternative => Size(alternative))
  }

  begun = starters_of(starters, rule).shared_with(kinds)
  var alternatives = begun.filter_map(kind => prediction(tables, rule, kind))
  alternatives.sort()
  alternatives.dedup()
  alternatives
}

// Adds the symbols that can come first in an alternative, given the shortfall after all of it.
fn add_leading(
  edit pending: List<(Symbol, Size)>,
  tables: Tables,
  symbols: [Symbol],
  take shortfall: Size,
) {
  earlier_count = pending.size
  for symbol in symbols {
    // The symbols are last to first, so one that's required hides those so far.
    length = length_of(tables, symbol)
    if length > 0 { pending.truncate(earlier_count) }
    pending.push((symbol, shortfall))
    shortfall = add_counts(shortfall, length)
  }
}

// Returns what's left to match after a token of this kind, or none if it can't come next.
pub fn Recognizer.after(self, tables: Tables, kind: Size) -> Recognizer? {
  var cell = try @started_by(tables, kind)
  while cell.symbol is :rule(rule) {
    var expanded = cell.below
    for symbol in symbols_of(tables, rule, try prediction(tables, rule, kind)) {
      expanded = expanded.under(tables, symbol)
    }

    cell = try expanded.started_by(tables, kind)
  }

  cell.below
}

// Returns the symbol that a token of this kind would start, once any optional ones are passed over.
fn Recognizer.started_by(self, tables: Tables, kind: Size) -> Frozen<Cell>? {
  var cell = try @top
  while cell.symbol is :rule(rule) {
    if prediction(tables, rule, kind) is not none { return cell }
    if guide(tables, rule).length > 0 { return none }
    cell = try cell.below.top
  }

  if cell.symbol == :token(kind) { cell } else { none }
}

fn Recognizer.under(take self, tables: Tables, symbol: Symbol) -> Recognizer {
  if symbol is :rule(rule) and guide(tables, rule).is_always_empty { return self }

  shortfall = add_counts(@shortfall(), length_of(tables, symbol))
  Recognizer { top: Frozen.of(Cell { symbol, below: self, shortfall }) }
}

fn length_of(tables: Tables, symbol: Symbol) -> Size {
  if symbol is :rule(rule) { guide(tables, rule).length } else { 1 }
}

fn prediction(tables: Tables, rule: Size, kind: Size) -> Size? {
  predicted = guide(tables, rule).predicted
  if kind >= predicted.size { panic("a kind's number comes from its grammar") }
  predicted[kind]
}

fn alternatives_of(tables: Tables, rule: Size) -> [Alternative] {
  tables.bnf.rules.get(rule) else panic("a rule's number comes from its grammar")
}

fn symbols_of(tables: Tables, rule: Size, alternative: Size) -> [Symbol] {
  alternatives_of(tables, rule).get(alternative)
    else panic("a guide predicts its rule's alternatives")
}

fn starters_of(starters: [KindSet], rule: Size) -> read KindSet {
  starters.get(rule) else panic("a rule's number comes from its grammar")
}

fn guide(tables: Tables, rule: Size) -> read Guide {
  tables.guides.get(rule) else panic("a rule's number comes from its grammar")
}
