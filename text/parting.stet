// Looks for a piece that can't be parted from a token that may follow it. If there's none, any
// valid sequence of kinds can be written out as text, so the rules alone decide how a text can end.
import ../grammar/tables { Tables }
import ./automaton { Automaton, start }
import ./gaps { gap }
import ./patterns { Outcome }

pub data Clash { piece: Outcome, next_kind: Size }

pub fn find_clash(tables: Tables, machine: Automaton) -> Clash? {
  for code in machine.alphabet {
    begun = machine.step(start, code) else continue
    kinds = machine.state(begun).prospects.filter_map(prospect => prospect.outcome.kind())
    before = pieces_before(tables, kinds)
    for number, state in machine.states {
      piece = state.outcome else continue
      if not before.has(piece) or gap(machine, number, code) is not none { continue }

      next_kind = kinds.first_where(kind => pieces_before(tables, [kind]).has(piece))
        else panic("one of the kinds follows the piece")
      return Clash { piece, next_kind }
    }
  }

  none
}

// Returns what can come straight before any of these kinds in a valid text.
fn pieces_before(tables: Tables, kinds: [Size]) -> Set<Outcome> {
  if kinds.any(kind => kind >= tables.bnf.kind_count) { panic("each pattern is for a kind") }

  wanted = Set.of(kinds)
  starts_rule = tables.guides.map(guide => kinds.any(kind => guide.predicted[kind] is not none))
  var found = Set<Outcome>()
  for rule, alternatives in tables.bnf.rules {
    follows_rule = kinds.any(kind => tables.guides[rule].followers[kind])
    for symbols in alternatives {
      // The symbols are last to first.
      var is_next = follows_rule
      for symbol in symbols {
        match symbol {
          :token(kind) => {
            if is_next { found.add(:token(kind)) }
            is_next = wanted.has(kind)
            if is_next { found.add(:skipped) }
          }
          :rule(inner) => is_next = starts_rule[inner] or (is_next and tables.is_optional(symbol))
        }
      }
    }
  }

  found
}
