// Where the tokens of a raw text are. It's kept apart from the entries, so that an input of whole
// tokens pays nothing for it.
import ./shared_list { SharedList }

// The bytes from `start` up to, but not including, `end`.
pub data Span { start: Size, end: Size }

// A token's id in its tree, and its span.
pub data Placed { id: Size, span: Span }

pub type Spans { pub readonly tokens: SharedList<Placed> }
  claim every j, later in @tokens.items {
    j <= later.id and every i in 0..j { @tokens.items[i].id < later.id }
  }

pub spec fn Spans.are_below(self, count: Int) -> Bool {
  every token in @tokens.items { token.id < count }
}

// Whether these are the earlier spans, and then only those of tokens with ids from `count` on.
pub spec fn Spans.extend(self, earlier: Spans, count: Int) -> Bool {
  earlier.tokens.items.is_prefix_of(@tokens.items)
    and every i in earlier.tokens.items.size..@tokens.items.size { @tokens.items[i].id >= count }
}

pub fn Spans.new() -> Spans { Spans { tokens: SharedList.new() } }

pub fn Spans.add(edit self, id: Size, span: Span) {
  proved require @are_below(id), id < 1 << 56

  claim @tokens.items == old @tokens.items + [Placed { id, span }]

  @tokens.push(Placed { id, span })
}

// Returns the span of the tokens with the ids from `first` to `last`, or none if there are none.
pub fn Spans.between(self, first: Size, last: Size) -> Span? {
  low = @count_below(first)
  high = @count_below(last + 1)
  if low >= high { return none }
  Span { start: @tokens.at(low).span.start, end: @tokens.at(high - 1).span.end }
}

fn Spans.count_below(self, id: Int) -> Size {
  claim result <= @tokens.items.size
  claim every at, token in @tokens.items { (at < result) == (token.id < id) }

  @tokens.count().partition_point(at => @tokens.at(at).id < id)
}

pub proof fn span_is_kept(earlier: Spans, later: Spans, count: Int, first: Size, last: Size) {
  require later.extend(earlier, count), first <= last < count
  claim later.between(first, last) == earlier.between(first, last)
}
