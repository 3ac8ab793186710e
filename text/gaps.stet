// Finds the skipped text that keeps a piece from running into the next token.
import ./automaton { Automaton, Move, start }
import ./characters { Code, char_of, code_count, code_of }

// Some of a gap: its last character, with the state after that, and the attempt that it extends.
type Attempt { last: Move, earlier: Size? }

// Returns what has to go between a piece that's a whole match, in this state, and a token that
// starts with `next`. That's nothing if it can be, or else a space, or else the shortest skipped
// text and then the lowest. It's none if nothing parts them.
pub fn gap(machine: Automaton, state: Size, next: Code) -> Text? {
  if machine.step(state, next) is none { return "" }
  if after_space(machine, state) is some(spaced)
      and is_skipped(machine, spaced)
      and machine.step(spaced, next) is none {
    return " "
  }

  find_gap(machine, state, end => machine.step(end, next) is none)
}

// Returns those of these first characters that no gap parts a piece from. It takes just one search.
pub fn never_parted(machine: Automaton, state: Size, take firsts: List<Move>) -> List<Move> {
  _ = remove_untaken(machine, state, edit firsts)
  if firsts.is_empty() { return firsts }

  _ = find_gap(machine, state, end => {
    _ = remove_untaken(machine, end, edit firsts)
    firsts.is_empty()
  })

  firsts
}

// A gap may carry on a skipped piece, but it has to leave a token as it is.
fn after_space(machine: Automaton, state: Size) -> Size? {
  longer = machine.step(state, code_of(' ')) else return machine.step(start, code_of(' '))
  if is_skipped(machine, state) { longer } else { none }
}

// Returns the shortest skipped text, and then the lowest, that can follow a piece and that ends in
// a state that serves. It reaches each state once, and starts a piece with each character once.
fn find_gap(machine: Automaton, piece: Size, serves: fn(Size) -> Bool) -> Text? {
  var attempts = List<Attempt>(), seen = Set<Size>(), unopened = copy machine.skipped_firsts
  var state = piece, earlier: Size? = none
  loop {
    is_token = earlier is none and not is_skipped(machine, state)
    var moves = List<Move>()
    if is_token or is_skipped(machine, state) {
      moves = remove_untaken(machine, state, edit unopened)
    }

    if not is_token {
      for edge in machine.state(state).edges {
        moves.push(Move { code: edge.run.first, target: edge.target })
      }
    }

    moves.sort_by(move => move.code)
    for move in moves {
      if not machine.can_be_skipped(move.target) or not seen.add(move.target) { continue }

      attempts.push(Attempt { last: move, earlier })
      if is_skipped(machine, move.target) and serves(move.target) { return last_text(attempts) }
    }

    next = if earlier is some(at) { at + 1 } else { 0 }
    state = (try attempts.get(next)).last.target
    earlier = next
  }
}

fn last_text(attempts: [Attempt]) -> Text {
  var codes = List<Code>(), next = attempts.last()
  while next is some(attempt) {
    codes.push(attempt.last.code)
    next = attempts.get(attempt.earlier else break)
  }

  var text = ""
  for code in reverse codes { text.push_char(char_of(code)) }
  text
}

// Removes and returns the moves whose characters a piece in this state wouldn't take. They're in
// order, so it goes through them a run at a time.
fn remove_untaken(machine: Automaton, state: Size, edit moves: List<Move>) -> List<Move> {
  edges = machine.state(state).edges
  var removed = List<Move>(), at = 0
  while moves.get(at)?.code is some(code) {
    ahead = edges.get(edges.partition_point(edge => edge.run.end <= code))?.run
    if ahead is some(taken) and taken.first <= code {
      at = moves.partition_point(move => move.code < taken.end)
    } else {
      end = moves.partition_point(move => move.code < (ahead?.first else code_count))
      removed.extend(moves.slice(at, end) else panic("the moves are in order"))
      moves.remove_range(at, end)
    }
  }

  removed
}

fn is_skipped(machine: Automaton, state: Size) -> Bool { machine.state(state).outcome == :skipped }
