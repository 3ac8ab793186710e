// Finds the skipped text that keeps a piece from running into the next token.
import ./automaton { Automaton, start }
import ./characters { Code, char_of, code_of }

// Some of a gap, and the state of the last piece once that has been read.
type Attempt { text: Text, state: Size }

// Returns what has to go between a piece that's a whole match, in this state, and a token that
// starts with `next`. That's nothing if it can be, or else a space, or else the shortest skipped
// text and then the lowest. It's none if nothing parts them.
pub fn gap(machine: Automaton, state: Size, next: Code) -> Text? {
  if machine.step(state, next) is none { return "" }

  empty = Attempt { text: "", state }
  if empty.step(machine, code_of(' ')) is some(spaced) and is_parted(machine, spaced, next) {
    return " "
  }

  var attempts = Deque<Attempt>(), seen = Set<Size>()
  attempts.push_back(empty)
  while attempts.pop_front() is some(attempt) {
    for code in machine.alphabet {
      target = attempt.step(machine, code) else continue
      if not machine.can_be_skipped(target) or not seen.add(target) { continue }

      text = "{attempt.text}{char_of(code)}"
      if is_parted(machine, target, next) { return text }
      attempts.push_back(Attempt { text, state: target })
    }
  }

  none
}

// A gap may carry on a skipped piece, but it has to leave a token as it is.
fn Attempt.step(self, machine: Automaton, code: Code) -> Size? {
  is_skipped = machine.state(@state).outcome == :skipped
  is_after_token = @text.is_empty() and not is_skipped
  if machine.step(@state, code) is some(longer) {
    return if is_after_token { none } else { longer }
  }

  if is_skipped or is_after_token { machine.step(start, code) } else { none }
}

fn is_parted(machine: Automaton, state: Size, next: Code) -> Bool {
  machine.state(state).outcome == :skipped and machine.step(state, next) is none
}
