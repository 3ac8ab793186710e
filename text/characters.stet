// Sets of characters.

// Characters are numbered in order of code point, but without the gap of the surrogates, so that
// any range of these numbers has only real characters.
pub type Code = Int

const first_surrogate = 0xD800
const surrogate_count = 0x800
pub const code_count = 0x110000 - surrogate_count

pub fn code_of(c: Char) -> Code {
  claim 0 <= result < code_count

  if Int(c) < first_surrogate { Int(c) } else { Int(c) - surrogate_count }
}

pub fn char_of(code: Code) -> Char {
  point = if code < first_surrogate { i128(code) } else { i128(code) + surrogate_count }
  if u32.of(point) is some(number) and Char.of(number) is some(c) { return c }
  panic("each code stands for a character")
}

// The codes from `first` up to, but not including, `end`.
pub data Run { first: Code, end: Code }

pub fn run(first: Char, last: Char) -> Run { Run { first: code_of(first), end: code_of(last) + 1 } }

// The runs are in order, and apart.
pub type CharSet { pub readonly runs: List<Run> }

pub fn CharSet.of(parts: [Run]) -> CharSet {
  var runs = List<Run>()
  for next in parts.sorted_by(each_run => each_run.first) {
    if edit runs.last() is some(last) and next.first <= last.end {
      last.end = max(last.end, next.end)
    } else {
      runs.push(next)
    }
  }

  CharSet { runs }
}

pub fn CharSet.has(self, code: Code) -> Bool {
  at = @runs.partition_point(earlier => earlier.end <= code)
  @runs.get(at) is some(found) and found.first <= code
}

pub fn CharSet.complement(self) -> CharSet {
  var runs = List<Run>(), first = 0
  for taken in @runs {
    if first < taken.first { runs.push(Run { first, end: taken.first }) }
    first = taken.end
  }

  if first < code_count { runs.push(Run { first, end: code_count }) }
  CharSet { runs }
}
