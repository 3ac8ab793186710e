// Reads patterns into one graph, in which a text matches a pattern if it spells a path from that
// pattern's start to its end. This is Thompson's construction.
import graph
import scan { Scanner }
import ./atoms { Malformed, malformed, read_atom }
import ./characters { CharSet, run }

// What a piece of text is read as: a token of a kind, or skipped text.
pub type Outcome = token(Size) | skipped

pub fn Outcome.kind(self) -> Size? {
  if self is :token(kind) { kind } else { none }
}

pub type Action = takes(CharSet) | passes | ends(Outcome)

// A path does this point's action, and then goes on to any of the next points.
pub data Point { action: Action, next: List<Size> = [] }

// A pattern's points come after those of the patterns that were added before it.
pub type Patterns { pub readonly points: List<Point> = [], pub readonly starts: List<Size> = [] }

// A part of a pattern, which paths enter at one point and leave from one.
type Fragment { first: Size, last: Size }

// A pattern, or a parenthesis in it, that's being read. The next item comes after `tail`.
type Group { whole: Fragment, tail: Size }

pub fn Patterns.new() -> Patterns { Patterns {} }

pub fn Patterns.point(self, number: Size) -> edit Point {
  @points.get(number) else panic("a point's number comes from add_point")
}

// Returns the points that paths get to from these without taking a character.
pub fn Patterns.reached(self, starts: [Size]) -> List<Size> {
  graph
    .reachable(starts, number => {
      point = @point(number)
      if point.action is :passes { copy point.next } else { List<Size>() }
    })
    .into_list()
}

// Adds a pattern that matches just this text.
pub fn Patterns.add_literal(edit self, text: Str, outcome: Outcome) {
  var tail = @add_point(:passes)
  @starts.push(tail)
  for c in text.chars {
    next = @add_point(:takes(CharSet.of([run(c, c)])))
    @link(replace(edit tail, next), next)
  }

  end = @add_point(:ends(outcome))
  @link(tail, end)
}

// This keeps its own stack of groups, so that no depth of parentheses can overflow the real one.
pub fn Patterns.add(edit self, pattern: Str, outcome: Outcome) fails Malformed {
  var input = scan.new(pattern), group = @open_group(:ends(outcome)), outer_groups = List<Group>()
  while input.next() is some(c) {
    match c {
      '(' => outer_groups.push(replace(edit group, @open_group(:passes)))
      '|' => @end_alternative(edit group)
      ')' => {
        outer = outer_groups.pop() else fail malformed("a ) has no (")
        @end_alternative(edit group)
        inner = replace(edit group, outer)
        @append(edit group, inner.whole, edit input)
      }
      // This also refuses a+?, which isn't (a+)? in other regular expressions.
      '?' | '*' | '+' => fail malformed("a {c} has to follow a character, a set or a group")
      else => {
        point = @add_point(:takes(read_atom(edit input, c)))
        @append(edit group, Fragment { first: point, last: point }, edit input)
      }
    }
  }

  if not outer_groups.is_empty() { fail malformed("a ( has no )") }
  @end_alternative(edit group)
  if @reached([group.whole.first]).has(group.whole.last) { fail malformed("it matches empty text") }
  @starts.push(group.whole.first)
}

fn Patterns.open_group(edit self, take at_end: Action) -> Group {
  first = @add_point(:passes)
  Group { whole: Fragment { first, last: @add_point(at_end) }, tail: first }
}

fn Patterns.end_alternative(edit self, edit group: Group) {
  @link(group.tail, group.whole.last)
  group.tail = group.whole.first
}

// Adds an item to a group, and reads the ?, * or + after it, if there is one.
fn Patterns.append(edit self, edit group: Group, item: Fragment, edit input: Scanner) {
  is_starred = input.eat("*")
  is_optional = is_starred or input.eat("?")
  can_repeat = is_starred or (not is_optional and input.eat("+"))

  after = @add_point(:passes)
  @link(group.tail, item.first)
  @link(item.last, after)
  if is_optional { @link(group.tail, after) }
  if can_repeat { @link(item.last, item.first) }
  group.tail = after
}

fn Patterns.add_point(edit self, take action: Action) -> Size {
  @points.push(Point { action })
  @points.size - 1
}

fn Patterns.link(edit self, source: Size, target: Size) { @point(source).next.push(target) }
