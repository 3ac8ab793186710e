// Looks for a piece that can't be parted from a token that may follow it. If there's none, any
// valid sequence of kinds can be written out as text, so the rules alone decide how a text can end.
import ../grammar/tables { Tables }
import ./automaton { Automaton, Move }
import ./characters { Code, code_count }
import ./gaps { gap, never_parted }
import ./kind_sets { KindSet }
import ./patterns { Outcome }

pub data Clash { piece: Outcome, next_kind: Size }

// Of several clashes, this returns the one whose token starts with the lowest character.
//
// It would take too long to look for a gap between each state and each character. But if all
// skipped text can be parted from a character, then so can any token that skipped text can follow.
// And if it can't, there's a clash, so only the lowest such character needs those searches.
pub fn find_clash(tables: Tables, machine: Automaton) -> Clash? {
  used = used_kinds(tables)
  var firsts = machine.firsts.filter(first => machine.state(first.target).kinds.overlaps(used))
  unparted = lowest_unparted(machine, firsts)
  matches = whole_matches(machine)
  sealed = matches.filter(whole => is_sealed(machine, whole))
  if sealed.is_empty() { firsts.retain(first => first.code == unparted) }

  var lowest: (Move, Outcome)? = none
  for begun, alike in firsts.group_by(first => first.target) {
    lower = alike.filter(first => first.code < (lowest?.0.code else code_count))
    if lower.is_empty() { break }

    before = pieces_before(tables, kinds_of(machine, begun))
    for first in lower {
      suspects = if first.code == unparted { matches[..] } else { sealed[..] }
      stuck = suspects.first_where(whole => {
        before.has(whole.piece) and gap(machine, whole.state, first.code) is none
      })

      if stuck is some(whole) {
        lowest = (first, whole.piece)
        break
      }
    }
  }

  (first, piece) = try lowest
  next_kind = kinds_of(machine, first.target)
      .first_where(kind => pieces_before(tables, [kind]).has(piece))
    else panic("one of the kinds follows the piece")
  Clash { piece, next_kind }
}

// A state in which a piece can end.
type Match { state: Size, piece: Outcome }

fn whole_matches(machine: Automaton) -> List<Match> {
  var found = List<Match>()
  for number, state in machine.states {
    if state.outcome is some(piece) { found.push(Match { state: number, piece }) }
  }

  found
}

// Whether this is a token that no skipped text can follow.
fn is_sealed(machine: Automaton, whole: Match) -> Bool {
  whole.piece != :skipped
    and machine.skipped_firsts.all(first => machine.step(whole.state, first.code) is not none)
}

// Returns the lowest of these characters that some skipped text can't be parted from.
fn lowest_unparted(machine: Automaton, take firsts: List<Move>) -> Code? {
  var lowest: Code? = none
  for number, state in machine.states {
    if state.outcome != :skipped { continue }

    code = never_parted(machine, number, copy firsts).first()?.code else continue
    firsts.retain(first => first.code < code)
    lowest = code
  }

  lowest
}

fn used_kinds(tables: Tables) -> KindSet {
  var kinds = List<Size>()
  for alternatives in tables.bnf.rules {
    for symbols in alternatives {
      for symbol in symbols {
        if symbol is :token(kind) { kinds.push(kind) }
      }
    }
  }

  KindSet.of(kinds)
}

fn kinds_of(machine: Automaton, state: Size) -> List<Size> {
  machine.state(state).prospects.filter_map(prospect => prospect.outcome.kind())
}

// Returns what can come straight before any of these kinds in a valid text.
fn pieces_before(tables: Tables, kinds: [Size]) -> Set<Outcome> {
  if kinds.any(kind => kind >= tables.bnf.kind_count) { panic("each pattern is for a kind") }

  wanted = Set.of(kinds)
  starts_rule = tables.guides.map(guide => kinds.any(kind => guide.predicted[kind] is not none))
  var found = Set<Outcome>()
  for rule, alternatives in tables.bnf.rules {
    follows_rule = kinds.any(kind => tables.guides[rule].followers[kind])
    for symbols in alternatives {
      // The symbols are last to first.
      var is_next = follows_rule
      for symbol in symbols {
        match symbol {
          :token(kind) => {
            if is_next { found.add(:token(kind)) }
            is_next = wanted.has(kind)
            if is_next { found.add(:skipped) }
          }
          :rule(inner) => is_next = starts_rule[inner] or (is_next and tables.is_optional(symbol))
        }
      }
    }
  }

  found
}
