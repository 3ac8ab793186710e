// Follows kinds of token as the parser does, but only to say what may come next. Its versions share
// their stack, so trying some tokens and giving them up costs the same however deep the input is.
import ../counts { add_counts }
import ../grammar/bnf { Symbol, start_rule }
import ./kind_sets { KindSet }
import ./rulebook { Rulebook }

// What the rest of the text has to match. Rules that are always empty are left out, since any
// number of those can be in a row, and each look ahead would have to pass them all.
pub type Recognizer { top: Frozen<Cell>? }

// The shortfall is the fewest tokens that match the symbol and all that's below it.
type Cell { symbol: Symbol, below: Recognizer, shortfall: Size }

// A kind of token that can come next, and the fewest tokens that end the text after it.
pub data Candidate { kind: Size, shortfall: Size }

pub fn Recognizer.new(book: Rulebook) -> Recognizer {
  Recognizer { top: none }.with_top(book, :rule(start_rule))
}

fn Recognizer.with_top(take self, book: Rulebook, symbol: Symbol) -> Recognizer {
  if symbol is :rule(number) and book.rule(number).guide.is_always_empty { return self }

  shortfall = add_counts(@shortfall(), book.length(symbol))
  Recognizer { top: Frozen.of(Cell { symbol, below: self, shortfall }) }
}

// Returns the fewest tokens that end the text.
pub fn Recognizer.shortfall(self) -> Size { @top?.shortfall else 0 }

// Returns the next cell that a token could get to. It can only pass over a symbol that needs no
// tokens.
fn Cell.next_in_reach(self) -> read Frozen<Cell>? {
  if @shortfall > @below.shortfall() { return none }
  try @below.top
}

// Drops the optional symbols that a token of any of these kinds would pass over. If none of them
// can come next, it stops partway and returns false.
pub fn Recognizer.skip_to(edit self, book: Rulebook, kinds: KindSet) -> Bool {
  while @top?.symbol is some(symbol) {
    if book.starts_with_any(symbol, kinds) { return true }
    @top = @top?.next_in_reach() else return false
  }

  false
}

// Returns what's left to match after a token of this kind, or none if it can't come next.
pub fn Recognizer.after(self, book: Rulebook, kind: Size) -> Recognizer? {
  var cell = try @started_by(book, kind)
  while cell.symbol is :rule(number) {
    rule = book.rule(number)
    var expanded = cell.below
    for symbol in rule.symbols(try rule.prediction(kind)) {
      expanded = expanded.with_top(book, symbol)
    }

    cell = try expanded.started_by(book, kind)
  }

  cell.below
}

// Returns the cell whose symbol a token of this kind would start.
fn Recognizer.started_by(self, book: Rulebook, kind: Size) -> Frozen<Cell>? {
  var cell: read Frozen<Cell> = try @top
  while not book.starts_with(cell.symbol, kind) { cell = try cell.next_in_reach() }
  cell
}

// Returns those of these kinds that can come next. One token decides each choice, so no kind can be
// found twice.
pub fn Recognizer.candidates(self, book: Rulebook, kinds: KindSet) -> List<Candidate> {
  // Each pending symbol is one that the token could start, with the shortfall after that symbol.
  var found = List<Candidate>(), pending = List<(Symbol, Size)>()
  var next: read Frozen<Cell>? = @top
  total = kinds.count()
  while found.size < total and next is some(cell) {
    pending.push((cell.symbol, cell.below.shortfall()))
    while pending.pop() is some((symbol, shortfall)) {
      match symbol {
        :token(kind) => if kinds.has(kind) { found.push(Candidate { kind, shortfall }) }
        :rule(number) => {
          rule = book.rule(number)
          if not rule.starters.overlaps(kinds) { continue }

          for alternative in rule.alternatives_to_try(kinds) {
            add_leading(edit pending, book, rule.symbols(alternative), shortfall)
          }
        }
      }
    }

    next = cell.next_in_reach()
  }

  found
}

// Adds the symbols that can come first in an alternative, given the shortfall after all of it.
fn add_leading(
  edit pending: List<(Symbol, Size)>,
  book: Rulebook,
  symbols: [Symbol],
  take shortfall: Size,
) {
  earlier_count = pending.size
  for symbol in symbols {
    // The symbols are last to first, so one that's required hides those so far.
    length = book.length(symbol)
    if length > 0 { pending.truncate(earlier_count) }
    pending.push((symbol, shortfall))
    shortfall = add_counts(shortfall, length)
  }
}
