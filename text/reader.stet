// Splits text into pieces as it arrives, and stops at the first character that no valid text has.
import ../text_grammar { TextGrammar }
import ../tree/builder { add_counts }
import ../tree/shared_list { SharedList }
import ./automaton { start }
import ./characters { code_of }
import ./patterns { Outcome }
import ./recognizer { Recognizer }

// A token, and the offset of its first byte.
pub data Lexeme { kind: Size, text: Text, offset: Size }

pub data Impossible { offset: Size }

// A copy costs the same however deep the input and however long the open piece are.
pub type Reader {
  pub readonly rules: TextGrammar,

  // It has had the tokens before the open piece.
  recognizer: Recognizer,

  // The open piece is empty, and in the start state, if there's none.
  pub readonly piece_offset: Size = 0,
  piece: SharedList<u8>,
  state: Size = start,
}

pub fn Reader.new(rules: TextGrammar) -> Reader {
  Reader { rules, recognizer: Recognizer.new(rules.grammar.tables), piece: SharedList.new() }
}

// Returns how many bytes have been read.
pub fn Reader.size(self) -> Size { add_counts(@piece_offset, @piece.count()) }

// Returns the tokens that the chunk ends. A failure leaves the reader partway, so use a copy.
pub fn Reader.read(edit self, chunk: Str) -> List<Lexeme> fails Impossible {
  // `fresh` is the chunk's part of the open piece.
  var ended = List<Lexeme>(), fresh = "", offset = @size()
  for c in chunk.chars {
    next = @rules.machine.step(@state, code_of(c)) else {
      if not @end_piece(edit fresh, edit ended) { fail Impossible { offset } }
      @rules.machine.step(start, code_of(c)) else fail Impossible { offset }
    }

    state = @rules.machine.state(next)
    if next != @state and not state.prospects.any(prospect => @allows(prospect.outcome)) {
      fail Impossible { offset }
    }

    is_last = state.edges.is_empty()
    @state = next
    fresh.push_char(c)
    if is_last and not @end_piece(edit fresh, edit ended) { fail Impossible { offset } }
    offset = add_counts(offset, c.utf8_size())
  }

  @piece.append(fresh.into_bytes())
  ended
}

// Ends the open piece where it stands, and returns it if it's a token. This is none if it can't
// end.
pub fn Reader.close(edit self) -> List<Lexeme>? {
  var ended = List<Lexeme>(), fresh = ""
  if @end_piece(edit fresh, edit ended) { ended } else { none }
}

// Returns false if there's an open piece, and it isn't a whole match of something that may come
// next.
fn Reader.end_piece(edit self, edit fresh: Text, edit ended: List<Lexeme>) -> Bool {
  if @state == start { return true }

  outcome = @rules.machine.state(@state).outcome else return false
  if outcome is :token(kind) {
    @recognizer = @recognizer.after(@rules.grammar.tables, kind) else return false
    ended.push(Lexeme { kind, text: @piece_text() + fresh, offset: @piece_offset })
  }

  @piece_offset = add_counts(@size(), fresh.size)
  @state = start
  fresh.clear()

  // Most pieces are within one chunk, and a new list would allocate.
  if @piece.count() > 0 { @piece = SharedList.new() }
  true
}

pub fn Reader.piece_text(self) -> Text {
  @piece.list().into_text() else panic("a piece has whole characters")
}

fn Reader.allows(self, outcome: Outcome) -> Bool {
  if outcome is :token(kind) { @recognizer.accepts(@rules.grammar.tables, kind) } else { true }
}

// Returns the kinds that the open token could have, in order. If there's no open piece, or it could
// be skipped, they're those of the next token.
pub fn Reader.expected(self) -> List<Size> {
  state = if @rules.machine.can_be_skipped(@state) { start } else { @state }
  prospects = @rules.machine.state(state).prospects.filter(prospect => @allows(prospect.outcome))
  prospects.filter_map(prospect => prospect.outcome.kind()).sorted()
}

// How an open piece is completed: the text to add, the state after that, and the piece's kind if
// it's then a token.
pub data Rest { text: Text, state: Size, kind: Size? }

// Returns the rest that gives the whole text the fewest tokens, then the shortest, then the lowest.
pub fn Reader.rest(self) -> Rest {
  if @state == start { return Rest { text: "", state: start, kind: none } }

  machine = @rules.machine.value
  options = machine.state(@state).prospects.filter_map(prospect => {
    kind = prospect.outcome.kind()
    count = (try @shortfall_after(kind)) + if kind is none { 0 } else { 1 }
    (prospect.outcome, count)
  })

  fewest = options.map(((_, count)) => count).min()
  goals = options.filter(((_, count)) => count == fewest).map(((outcome, _)) => outcome)
  text = machine.shortest_rest(@state, Set.of(goals))
  state = machine.walk(@state, text) else panic("a rest extends its piece")
  Rest { text, state, kind: machine.state(state).outcome?.kind() }
}

// Returns the fewest tokens that end the text after a token of this kind, or with none, after
// skipped text. It's none if that can't come next.
pub fn Reader.shortfall_after(self, kind: Size?) -> Size? {
  number = kind else return @recognizer.shortfall()
  @recognizer.after(@rules.grammar.tables, number)?.shortfall()
}
