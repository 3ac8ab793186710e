// Where the tokens of a raw text are. It's kept apart from the entries, so that an input of whole
// tokens pays nothing for it.
import ./shared_list { SharedList }

// The bytes from `start` up to, but not including, `end`.
pub data Span { start: Size, end: Size }

// A token's id in its tree, and its span.
pub data Placed { id: Size, span: Span }

pub type Spans { pub readonly tokens: SharedList<Placed> }

pub fn Spans.new() -> Spans { Spans { tokens: SharedList.new() } }

// Tokens have to be added in order.
pub fn Spans.add(edit self, id: Size, span: Span) { @tokens.push(Placed { id, span }) }

// Returns the span of the tokens with the ids from `first` to `last`, or none if there are none.
pub fn Spans.between(self, first: Size, last: Size) -> Span? {
  low = @count_below(first)
  high = @count_below(last + 1)
  if low >= high { return none }
  Span { start: @tokens.at(low).span.start, end: @tokens.at(high - 1).span.end }
}

fn Spans.count_below(self, id: Int) -> Size {
  @tokens.count().partition_point(at => @tokens.at(at).id < id)
}
