// Reads the part of a pattern that matches one character: that character, an escape or a set.
import scan { Scanner }
import ./characters { CharSet, Run, run }

// What's wrong with a pattern.
pub data Malformed { why: Text }

pub fn malformed(why: Str) -> Malformed { Malformed { why } }

type Atom = single(Char) | class(CharSet)

fn Atom.set(self) -> CharSet {
  match self {
    :single(c) => CharSet.of([run(c, c)])
    :class(set) => set
  }
}

// Reads the atom that starts with `first`, which has just been taken from the input.
pub fn read_atom(edit input: Scanner, first: Char) -> CharSet fails Malformed {
  // These mean more in other regular expressions, so taking them as they are would surprise.
  is_count = first == '{' and input.peek() is some('0'..='9' | ',')
  if is_count or first is '.' | '^' | '$' {
    fail malformed("{first} has no special meaning here, so write \\{first} to match it")
  }

  if first == '[' { read_set(edit input) } else { read_member(edit input, first).set() }
}

// Reads what follows a [.
fn read_set(edit input: Scanner) -> CharSet fails Malformed {
  is_negated = input.eat("^")
  var runs = List<Run>()
  while not input.eat("]") {
    low = next_member(edit input)
    if input.rest.starts_with("-]") or not input.eat("-") {
      runs.extend(low.set().runs)
      continue
    }

    high = next_member(edit input)
    if low is :single(first) and high is :single(last) and first <= last {
      runs.push(run(first, last))
    } else {
      fail malformed("a range has to go from one character up to another")
    }
  }

  listed = CharSet.of(runs)
  set = if is_negated { listed.complement() } else { listed }

  // The automaton relies on this: whatever has begun to match a pattern can go on to match it.
  if runs.is_empty() or set.runs.is_empty() { fail malformed("a set has no characters") }
  set
}

fn next_member(edit input: Scanner) -> Atom fails Malformed {
  first = input.next() else fail malformed("a [ has no ]")
  if first == '[' and input.peek() == ':' {
    fail malformed(`there are no POSIX classes like [:alpha:], so write \[ to match a bracket`)
  }

  read_member(edit input, first)
}

fn read_member(edit input: Scanner, first: Char) -> Atom fails Malformed {
  if first != '\\' { return :single(first) }

  escaped = input.next() else fail malformed("it ends with a backslash")
  match escaped {
    'n' => :single('\n')
    'r' => :single('\r')
    't' => :single('\t')
    'v' => :single(Char(u8(11)))
    'f' => :single(Char(u8(12)))
    'x' => :single(read_hex(edit input, 2))
    'u' => :single(read_hex(edit input, 4))
    'd' | 'D' => class(escaped, [run('0', '9')])
    's' | 'S' => class(escaped, [run('\t', '\r'), run(' ', ' ')])
    'w' | 'W' => class(escaped, [run('0', '9'), run('A', 'Z'), run('_', '_'), run('a', 'z')])
    '0'..='9' | 'A'..='Z' | 'a'..='z' => fail malformed("there's no escape \\{escaped}")
    else => :single(escaped)
  }
}

// A capital letter stands for all that the small one doesn't.
fn class(letter: Char, runs: [Run]) -> Atom {
  set = CharSet.of(runs)
  :class(if letter is 'A'..='Z' { set.complement() } else { set })
}

fn read_hex(edit input: Scanner, digit_count: Size) -> Char fails Malformed {
  if input.rest.slice(0, digit_count) is some(digits)
      and digits.parse_digits(16) is some(number)
      and u32.of(number) is some(point)
      and Char.of(point) is some(c) {
    _ = input.eat(digits)
    return c
  }

  fail malformed("expected a character's code point, in {digit_count} hex digits")
}
