// Finds the skipped text that keeps a piece from running into the next token.
import ./automaton { Automaton, Move, State, start }
import ./characters { Code, char_of, code_count, code_of }

// Returns what has to go between a piece that's a whole match, in this state, and a token that
// starts with `next`. That's nothing if it can be, or else a space, or else the shortest skipped
// text and then the lowest. It's none if nothing parts them.
pub fn gap(machine: Automaton, state: Size, next: Code) -> Text? {
  if machine.step(state, next) is none { return "" }
  if after_space(machine, state) is some(spaced)
      and is_skipped(machine, spaced)
      and machine.step(spaced, next) is none {
    return " "
  }

  var search = Search.new(machine, state)
  while search.next_end(machine) is some(end) {
    if machine.step(end, next) is none { return search.last_gap() }
  }

  none
}

// Returns those of these first characters that no gap parts a piece from. It takes just one search.
pub fn never_parted(machine: Automaton, state: Size, take firsts: List<Move>) -> List<Move> {
  keep_taken(machine.state(state), edit firsts)
  if firsts.is_empty() { return firsts }

  var search = Search.new(machine, state)
  while not firsts.is_empty() and search.next_end(machine) is some(end) {
    keep_taken(machine.state(end), edit firsts)
  }

  firsts
}

// A gap may carry on a skipped piece, but it has to leave a token as it is.
fn after_space(machine: Automaton, state: Size) -> Size? {
  longer = machine.step(state, code_of(' ')) else return machine.step(start, code_of(' '))
  if is_skipped(machine, state) { longer } else { none }
}

// Goes through the skipped texts that can follow a piece, the shortest first and then the lowest.
// It reaches each state once, and starts a piece with each character once.
type Search {
  // The attempts that have reached a new state. They're also a queue, in which the first
  // `extended_count` have had their turn.
  reached: List<Attempt> = [],
  extended_count: Size = 0,
  seen: Set<Size> = Set(),

  // The attempt whose turn it is, or none for the piece itself, and the moves that are still to be
  // tried after it, with the lowest last.
  source: Size? = none,
  untried: List<Move> = [],

  // The characters that can start skipped text, and haven't yet.
  unopened: List<Move>,
}

// Some of a gap: its last character, with the state after that, and the position in `reached` of
// the attempt that it extends.
type Attempt { last: Move, earlier: Size? }

fn Search.new(machine: Automaton, piece: Size) -> Search {
  var search = Search { unopened: machine.skipped_firsts }
  state = machine.state(piece)

  // A gap may carry on a skipped piece, but it has to leave a token as it is.
  if state.outcome == :skipped { search.add_extensions(state) }
  search.add_openings(state)
  search.sort_untried()
  search
}

// Finds the next gap, and returns the state that it ends in.
fn Search.next_end(edit self, machine: Automaton) -> Size? {
  loop {
    while @untried.pop() is some(move) {
      if not machine.can_be_skipped(move.target) or not @seen.add(move.target) { continue }

      @reached.push(Attempt { last: move, earlier: @source })
      if is_skipped(machine, move.target) { return move.target }
    }

    state = machine.state((try @reached.get(@extended_count)).last.target)
    @source = @extended_count
    @extended_count += 1
    @add_extensions(state)
    if state.outcome == :skipped { @add_openings(state) }
    @sort_untried()
  }
}

// Returns the text of the gap that was found last.
fn Search.last_gap(self) -> Text {
  var codes = List<Code>(), next = @reached.last()
  while next is some(attempt) {
    codes.push(attempt.last.code)
    next = @reached.get(attempt.earlier else break)
  }

  var text = ""
  for code in reverse codes { text.push_char(char_of(code)) }
  text
}

// Adds the ways to carry on a piece in this state, with the lowest character of each.
fn Search.add_extensions(edit self, state: State) {
  for edge in state.edges {
    @untried.push(Move { code: edge.run.first, target: edge.target })
  }
}

// Adds the unopened characters that would end a piece in this state, and start another.
fn Search.add_openings(edit self, state: State) {
  var at = 0
  while next_untaken(state, @unopened, at) is some((first, end)) {
    @untried.extend(@unopened[first..end])
    @unopened.remove_range(first, end)
    at = first
  }
}

fn Search.sort_untried(edit self) {
  @untried.sort_by(move => move.code)
  @untried.reverse()
}

// Keeps just the moves whose characters a piece in this state would take.
fn keep_taken(state: State, edit moves: List<Move>) {
  var at = 0
  while next_untaken(state, moves, at) is some((first, end)) {
    moves.remove_range(first, end)
    at = first
  }
}

// Returns the bounds of the next stretch of moves whose characters a piece in this state wouldn't
// take. The moves are in order, so it passes the others a run at a time.
fn next_untaken(state: State, moves: [Move], take at: Size) -> (Size, Size)? {
  claim if result is some((first, end)) { first <= end <= moves.size }

  while moves.get(at)?.code is some(code) {
    ahead = state.edges.get(state.edges.partition_point(edge => edge.run.end <= code))?.run
    if ahead is some(taken) and taken.first <= code {
      at = moves.partition_point(move => move.code < taken.end)
    } else {
      count = moves[at..].partition_point(move => move.code < (ahead?.first else code_count))
      return (at, at + count)
    }
  }

  none
}

fn is_skipped(machine: Automaton, state: Size) -> Bool { machine.state(state).outcome == :skipped }
