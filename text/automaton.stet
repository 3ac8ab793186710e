// Matches all of a grammar's patterns at once, a character at a time. A state stands for all that
// matters about a piece's text so far, and a match can be reached from each of them.
import graph { Graph }
import ../counts { add_counts }
import ./characters { Code, Run, char_of, code_of }
import ./kind_sets { KindSet }
import ./patterns { Outcome, Patterns }

// The state before a piece's first character. No character leads back to it. The others are
// numbered in order of the first text that reaches them, where a shorter text comes first, and then
// a lower.
pub const start: Size = 0

pub type Automaton {
  pub readonly states: List<State>,

  // The ways to start a piece, in order, with the lowest character of each run that no state tells
  // apart. The second list has those that can start skipped text.
  pub readonly firsts: List<Move> = [],
  pub readonly skipped_firsts: List<Move> = [],
}

// The edges are in order of their characters. There's an outcome if the text is a whole match.
pub data State {
  edges: List<Edge>,
  outcome: Outcome?,

  // Skipped text comes first, and then the kinds in order of the first state that matches each.
  prospects: List<Prospect> = [],

  // The kinds of token among the prospects, as a set that's quick to compare.
  kinds: KindSet = KindSet.of([]),
}

// Returns the kinds that a piece could become, starting with the one that has the shortest text,
// and then the lowest. This order decides which kind an `inseparable` error names.
pub fn State.ranked_kinds(self) -> List<Size> {
  @prospects.filter_map(prospect => prospect.outcome.kind())
}

pub data Edge { run: Run, target: Size }
pub data Move { code: Code, target: Size }

// An outcome that a piece could still have, and the fewest characters that it needs for that.
pub data Prospect { outcome: Outcome, distance: Size }

pub data TooLarge {}

// A short pattern can need more states than any memory holds, so each thing is paid for as it's
// made. The unit is an entry of the rules' tables, which takes about 17 bytes.
type Budget { left: Size }

const state_cost = 16
const edge_cost = 3
const prospect_cost = 3

fn Budget.spend(edit self, cost: Size) fails TooLarge {
  if cost > @left { fail TooLarge {} }
  @left -= cost
}

// This is the subset construction. If several patterns match, the one that was added first wins.
pub fn Automaton.new(all: Patterns, max_size: Size) -> Automaton fails TooLarge {
  var budget = Budget { left: max_size }, states = List<State>()

  // These are the points that each state stands for. Only the start's include those that just pass,
  // which keeps any other state from being taken for it.
  var subsets = Set<List<Size>>()
  subsets.put(all.reached(all.starts))
  while states.size < subsets.size {
    points = copy subsets.key_at(states.size)
    var edges = List<Edge>()
    for run in runs_of(all, points) {
      next = after(all, points, run.first)
      if next.is_empty() { continue }

      budget.spend(edge_cost)
      edges.push(Edge { run, target: subsets.position(next) else subsets.size })
      if subsets.add(next) { budget.spend(state_cost + next.size) }
    }

    states.push(State { edges, outcome: first_outcome(all, points) })
  }

  var machine = Automaton { states }
  machine.find_prospects(edit budget)
  machine.find_firsts(all)
  machine
}

fn Automaton.find_firsts(edit self, all: Patterns) {
  every_point = List.filled_by(all.points.size, number => Size(number))
  for run in runs_of(all, every_point) {
    target = @step(start, run.first) else continue
    @firsts.push(Move { code: run.first, target })
  }

  @skipped_firsts = @firsts.filter(first => @can_be_skipped(first.target))
}

// Searches backward from the states that have each outcome, breadth first.
fn Automaton.find_prospects(edit self, edit budget: Budget) fails TooLarge {
  sources =
    Graph.of_lists(@states.map(state => state.edges.map(edge => Int(edge.target)))).reversed()
  var goals = Map<Outcome, Deque<(Size, Size)>>()
  goals[:skipped] = Deque()  // It goes first, for `can_be_skipped`.
  for number, state in @states {
    if state.outcome is some(outcome) {
      goals.get_or_insert(outcome, Deque()).push_back((number, 0))
    }
  }

  for outcome, matches in goals {
    var queue = copy matches
    while queue.pop_front() is some((number, distance)) {
      edit prospects = @state(number).prospects
      if prospects.last()?.outcome == outcome { continue }

      budget.spend(prospect_cost)
      prospects.push(Prospect { outcome, distance })
      for source in sources.successors(number) {
        queue.push_back((source, add_counts(distance, 1)))
      }
    }
  }

  for edit state in @states { state.kinds = KindSet.of(state.ranked_kinds()) }
}

// Cuts the characters into runs, wherever any of these points starts or stops taking them.
fn runs_of(all: Patterns, points: [Size]) -> List<Run> {
  var bounds = List<Code>()
  for number in points {
    :takes(set) = all.point(number).action else continue
    for run in set.runs { bounds.extend([run.first, run.end]) }
  }

  bounds.sort()
  bounds.dedup()

  var runs = List<Run>()
  for at in 1..bounds.size { runs.push(Run { first: bounds[at - 1], end: bounds[at] }) }
  runs
}

// Returns the points that these lead to by one character, in order, without those that just pass.
fn after(all: Patterns, points: [Size], code: Code) -> List<Size> {
  var next = List<Size>()
  for number in points {
    point = all.point(number)
    if point.action is :takes(set) and set.has(code) { next.extend(point.next) }
  }

  all.reached(next).filter(number => all.point(number).action is not :passes).sorted()
}

fn first_outcome(all: Patterns, points: [Size]) -> Outcome? {
  for number in points {
    if all.point(number).action is :ends(outcome) { return outcome }
  }

  none
}

pub fn Automaton.state(self, number: Size) -> edit State {
  @states.get(number) else panic("a state's number comes from an edge")
}

pub fn Automaton.can_be_skipped(self, state: Size) -> Bool {
  @state(state).prospects.first()?.outcome == :skipped
}

// Returns the state after one more character, or none if the piece could then never match.
pub fn Automaton.step(self, state: Size, code: Code) -> Size? {
  edges = @state(state).edges
  edge = try edges.get(edges.partition_point(earlier => earlier.run.end <= code))
  if edge.run.first <= code { edge.target } else { none }
}

pub fn Automaton.walk(self, take state: Size, text: Str) -> Size? {
  for c in text.chars { state = try @step(state, code_of(c)) }
  state
}

// Returns the fewest characters, and then the lowest, that give a piece one of these outcomes, or
// none if it can't have any of them.
pub fn Automaton.shortest_rest(self, take state: Size, goals: Set<Outcome>) -> Text? {
  var rest = ""
  var left = try @distance(state, goals)
  while left > 0 {
    left -= 1
    edge = @state(state).edges.first_where(next => @distance(next.target, goals) == left)
      else panic("some edge leads nearer to a goal")
    rest.push_char(char_of(edge.run.first))
    state = edge.target
  }

  rest
}

fn Automaton.distance(self, state: Size, goals: Set<Outcome>) -> Size? {
  @state(state).prospects
    .filter_map(prospect => if goals.has(prospect.outcome) { prospect.distance } else { none })
    .min()
}
