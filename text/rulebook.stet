// What a recognizer looks up about a grammar's rules.
import ../grammar/bnf { Alternative, Symbol }
import ../grammar/lookahead { Guide }
import ../grammar/tables { Tables }
import ./kind_sets { KindSet }

// The parser's tables, and the kinds that each rule can start with. With those, one pass over a
// recognizer's stack serves for all the kinds that an open piece could become.
pub type Rulebook { tables: Frozen<Tables>, starters: List<KindSet> }
  claim @starters.size == @tables.guides.size

// All that's known about one rule.
pub data Rule { alternatives: [Alternative], guide: read Guide, starters: read KindSet }

pub fn Rulebook.new(take tables: Frozen<Tables>) -> Rulebook {
  starters = tables.guides.map(guide => starters_of(guide))
  Rulebook { tables, starters }
}

fn starters_of(guide: Guide) -> KindSet {
  var kinds = List<Size>()
  for kind, alternative in guide.predicted {
    if alternative is not none { kinds.push(kind) }
  }

  KindSet.of(kinds)
}

pub fn Rulebook.rule(self, number: Size) -> Rule {
  if number >= @starters.size { panic("a rule's number comes from its grammar") }

  Rule {
    alternatives: @tables.bnf.rules[number],
    guide: @tables.guides[number],
    starters: @starters[number],
  }
}

// Returns the fewest tokens that match a symbol.
pub fn Rulebook.length(self, symbol: Symbol) -> Size {
  if symbol is :rule(number) { @rule(number).guide.length } else { 1 }
}

pub fn Rulebook.starts_with(self, symbol: Symbol, kind: Size) -> Bool {
  match symbol {
    :token(wanted) => wanted == kind
    :rule(number) => @rule(number).prediction(kind) is not none
  }
}

pub fn Rulebook.starts_with_any(self, symbol: Symbol, kinds: KindSet) -> Bool {
  match symbol {
    :token(wanted) => kinds.has(wanted)
    :rule(number) => @rule(number).starters.overlaps(kinds)
  }
}

// Returns the number of the alternative that this kind starts, if it starts one.
pub fn Rule.prediction(self, kind: Size) -> Size? {
  if kind >= @guide.predicted.size { panic("a kind's number comes from its grammar") }
  @guide.predicted[kind]
}

pub fn Rule.symbols(self, alternative: Size) -> [Symbol] {
  @alternatives.get(alternative) else panic("a guide predicts its rule's alternatives")
}

// Returns the numbers of all the alternatives, or of just those that the kinds start if that's less
// to go through.
pub fn Rule.alternatives_to_try(self, kinds: KindSet) -> List<Size> {
  if @alternatives.size <= kinds.count() {
    return List.filled_by(@alternatives.size, alternative => Size(alternative))
  }

  var begun = @starters.shared_with(kinds).filter_map(kind => @prediction(kind))
  begun.sort()
  begun.dedup()
  begun
}
