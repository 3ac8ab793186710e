// Looks for a piece that can't be parted from a token that may follow it. If there's none, any
// valid sequence of kinds can be written out as text, so the rules alone decide how a text can end.
import ../grammar/tables { Tables }
import ./automaton { Automaton, Move }
import ./characters { code_count }
import ./gaps { gap, never_parted }
import ./kind_sets { KindSet }
import ./patterns { Outcome }

pub data Clash { piece: Outcome, next_kind: Size }

// A state in which a piece can end.
type Match { state: Size, piece: Outcome }

// A piece, and the first character of a token that may follow it, which no gap parts.
type Collision { piece: Outcome, first: Move }

// Of several clashes, this returns the one whose token starts with the lowest character.
//
// It would take too long to look for a gap between each piece and each character, so this relies on
// two facts. A character that some skipped text runs into is sure to have a clash, so no higher one
// matters. Any lower one can be parted from all skipped text, and so from any piece that skipped
// text can follow.
pub fn find_clash(tables: Tables, machine: Automaton) -> Clash? {
  firsts = token_firsts(tables, machine)
  sure = lowest_unparted_from_skipped(machine, firsts)
  matches = whole_matches(machine)
  suspects = matches.filter(whole => shuts_out_skipped(machine, whole))

  collision = lowest_collision(tables, machine, suspects, below(firsts, sure))
    else try lowest_collision(tables, machine, matches, [try sure])
  Clash { piece: collision.piece, next_kind: next_kind(tables, machine, collision) }
}

// Returns the characters that can start a kind of token that the rules use, in order.
fn token_firsts(tables: Tables, machine: Automaton) -> List<Move> {
  used = used_kinds(tables)
  machine.firsts.filter(first => machine.state(first.target).kinds.overlaps(used))
}

// Returns the characters that are lower than the limit, if there is one. They're in order.
fn below(firsts: [Move], limit: Move?) -> [Move] {
  from firsts

  firsts.first_items(firsts.partition_point(first => first.code < (limit?.code else code_count)))
}

// Returns the lowest of these characters that some skipped text runs into, whatever is put between.
fn lowest_unparted_from_skipped(machine: Automaton, firsts: [Move]) -> Move? {
  var lowest: Move? = none
  for number, state in machine.states {
    if state.outcome != :skipped { continue }
    lowest = never_parted(machine, number, copy below(firsts, lowest)).first() else continue
  }

  lowest
}

fn whole_matches(machine: Automaton) -> List<Match> {
  var found = List<Match>()
  for number, state in machine.states {
    if state.outcome is some(piece) { found.push(Match { state: number, piece }) }
  }

  found
}

// Whether this is a token that no skipped text can follow, since it would take the first character.
fn shuts_out_skipped(machine: Automaton, whole: Match) -> Bool {
  whole.piece != :skipped
    and machine.skipped_firsts.all(first => machine.step(whole.state, first.code) is not none)
}

// Returns the collision of these pieces that has the lowest of these characters.
fn lowest_collision(
  tables: Tables,
  machine: Automaton,
  matches: [Match],
  firsts: [Move],
) -> Collision? {
  if matches.is_empty() { return none }

  // Characters that lead to one state start the same kinds, so the same pieces can come before
  // them.
  var lowest: Collision? = none
  for state, group in firsts.group_by(first => first.target) {
    contenders = below(group, lowest?.first)
    if contenders.is_empty() { continue }

    before = pieces_before(tables, machine.state(state).ranked_kinds())
    neighbors = matches.filter(whole => before.has(whole.piece))
    lowest = first_collision(machine, neighbors, contenders) else continue
  }

  lowest
}

// The order of the matches decides which piece an `inseparable` error names.
fn first_collision(machine: Automaton, matches: [Match], firsts: [Move]) -> Collision? {
  for first in firsts {
    for whole in matches {
      if gap(machine, whole.state, first.code) is none {
        return Collision { piece: whole.piece, first }
      }
    }
  }

  none
}

// Returns the first of the kinds that the character starts, and that may follow the piece.
fn next_kind(tables: Tables, machine: Automaton, collision: Collision) -> Size {
  kinds = machine.state(collision.first.target).ranked_kinds()
  kinds.first_where(kind => pieces_before(tables, [kind]).has(collision.piece))
    else panic("one of the kinds follows the piece")
}

fn used_kinds(tables: Tables) -> KindSet {
  var kinds = List<Size>()
  for alternatives in tables.bnf.rules {
    for symbols in alternatives {
      for symbol in symbols {
        if symbol is :token(kind) { kinds.push(kind) }
      }
    }
  }

  KindSet.of(kinds)
}

// Returns what can come straight before any of these kinds in a valid text.
fn pieces_before(tables: Tables, kinds: [Size]) -> Set<Outcome> {
  if kinds.any(kind => kind >= tables.bnf.kind_count) { panic("each pattern is for a kind") }

  wanted = Set.of(kinds)
  starts_rule = tables.guides.map(guide => kinds.any(kind => guide.predicted[kind] is not none))
  var found = Set<Outcome>()
  for rule, alternatives in tables.bnf.rules {
    follows_rule = kinds.any(kind => tables.guides[rule].followers[kind])
    for symbols in alternatives {
      // The symbols are last to first.
      var is_next = follows_rule
      for symbol in symbols {
        match symbol {
          :token(kind) => {
            if is_next { found.add(:token(kind)) }
            is_next = wanted.has(kind)
            if is_next { found.add(:skipped) }
          }
          :rule(inner) => is_next = starts_rule[inner] or (is_next and tables.is_optional(symbol))
        }
      }
    }
  }

  found
}
