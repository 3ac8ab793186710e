// Keeps the end of an input that may still be needed, and finds its parts by their offsets in the
// whole input.
import ../counts { add_counts }
import ../tree/shared_list { SharedList }
import ../tree/spans { Span }

// The bytes from `start` to the end of the input. Copies share them.
pub type RecentText { start: Size, bytes: SharedList<u8> }
  claim @start + @bytes.items.size <= 1 << 56

pub fn RecentText.new() -> RecentText { RecentText { start: 0, bytes: SharedList.new() } }

pub fn RecentText.end(self) -> Size { @start + @bytes.count() }

// Returns the input from this offset on.
pub fn RecentText.text_from(self, offset: Size) -> Text {
  claim result.size == @end() - offset

  to_text(@bytes_from(offset))
}

// Returns the text of a span that ends in the next chunk, which hasn't been added yet.
pub fn RecentText.text_of(self, span: Span, chunk: Str) -> Text {
  var bytes = if span.start < @end() { @bytes_from(span.start) } else { List<u8>() }
  bytes.extend(@part_of(chunk, Span { start: max(span.start, @end()), end: span.end }))
  to_text(bytes)
}

// Adds the next chunk. If there's a new start, which has to be in that chunk, it drops all before
// it.
pub fn RecentText.add(edit self, chunk: Str, new_start: Size?) {
  claim @end() == (old self).end() + chunk.size

  end = add_counts(@end(), chunk.size)
  kept = @part_of(chunk, Span { start: new_start else @end(), end })
  if new_start is some(start) { self = RecentText { start, bytes: SharedList.new() } }
  for byte in kept { @bytes.push(byte) }
}

pub fn RecentText.remove_last(edit self, char_count: Size) {
  for _ in 0..char_count {
    // In UTF-8, these are the bytes that come after a character's first.
    while @bytes.pop() is some(0x80..=0xbf) {}
  }
}

fn RecentText.bytes_from(self, offset: Size) -> List<u8> {
  claim result.size == @end() - offset

  @bytes.list_from(offset - @start) else panic("text is only dropped once it's no longer needed")
}

// Returns the bytes of a span that's wholly in the next chunk.
fn RecentText.part_of(self, chunk: Str, span: Span) -> [u8] {
  from chunk

  chunk.bytes.slice(span.start - @end(), span.end - @end()) else panic("the span is in the chunk")
}

fn to_text(take bytes: List<u8>) -> Text {
  claim result.size == old bytes.size

  bytes.into_text() else panic("a piece has whole characters")
}
