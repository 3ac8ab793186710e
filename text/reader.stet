// Splits text into pieces as it arrives, and stops at the first character that no valid text has.
import ../counts { add_counts }
import ../text_grammar { TextGrammar }
import ../tree/spans { Span }
import ./automaton { start }
import ./characters { code_of }
import ./patterns { Outcome }
import ./recognizer { Candidate, Recognizer }

// A token that has been read.
pub data Lexeme { kind: Size, span: Span }

pub data Impossible { offset: Size }

// It holds none of the text, so trying a chunk on a copy costs the same however deep the input and
// however long the open piece are.
pub type Reader {
  pub readonly rules: TextGrammar,

  // It has had the tokens before the open piece. Once that can only be a token, it has also dropped
  // the optional symbols that the token has to pass over, so that each is passed just once.
  recognizer: Recognizer,

  // The open piece ends where the input does. If there's none, it's empty and in the start state.
  pub readonly piece: Span = Span { start: 0, end: 0 },
  state: Size = start,
  pub readonly char_count: Size = 0,

  // How many characters had been read when the last token ended. The final nodes depend on those.
  final_char_count: Size = 0,
  mark: Mark,
}

// A place to read again from. No token has ended since.
type Mark {
  recognizer: Recognizer,
  piece: Span,
  state: Size,
  char_count: Size,
  earlier: Frozen<Mark>? = none,
}

// There's a mark after the character that ended the last token, and then after each this many
// bytes.
const mark_spacing = 512

pub fn Reader.new(rules: TextGrammar) -> Reader {
  recognizer = Recognizer.new(rules.book)
  mark = Mark { recognizer, piece: Span { start: 0, end: 0 }, state: start, char_count: 0 }
  Reader { rules, recognizer, mark }
}

// Returns the tokens that the chunk ends. A failure leaves the reader partway, so use a copy.
pub fn Reader.read(edit self, chunk: Str) -> List<Lexeme> fails Impossible {
  claim if succeeds { @piece.end == old @piece.end + chunk.size }

  var ended = List<Lexeme>()
  for c in chunk.chars {
    invariant @piece.end + _rest.size == old @piece.end + chunk.size

    offset = @piece.end
    token_count = ended.size
    if not @read_char(c, edit ended) { fail Impossible { offset } }

    @char_count = add_counts(@char_count, 1)
    if ended.size > token_count {
      @final_char_count = @char_count
      @set_mark(none)
    } else if @piece.end - @mark.piece.end >= mark_spacing {
      @set_mark(Frozen.of(@mark))
    }
  }

  ended
}

fn Reader.set_mark(edit self, take earlier: Frozen<Mark>?) {
  @mark = Mark {
    recognizer: @recognizer,
    piece: @piece,
    state: @state,
    char_count: @char_count,
    earlier,
  }
}

// Returns how many of the last characters no final node depends on.
pub fn Reader.loose_count(self) -> Size {
  Size.of(@char_count - @final_char_count) else panic("no final character is taken back")
}

// Goes back to the last mark that has at most this many characters before it.
pub fn Reader.rewind(edit self, char_count: Size) {
  while @mark.char_count > char_count {
    @mark = @mark.earlier?.value else panic("no final character is taken back")
  }

  @recognizer = @mark.recognizer
  @piece = @mark.piece
  @state = @mark.state
  @char_count = @mark.char_count
}

fn Reader.read_char(edit self, c: Char, edit ended: List<Lexeme>) -> Bool {
  next = @rules.machine.step(@state, code_of(c)) else {
    if not @end_piece(edit ended) { return false }
    @rules.machine.step(start, code_of(c)) else return false
  }

  state = @rules.machine.state(next)
  if next != @state and not @rules.machine.can_be_skipped(next) {
    if not @recognizer.skip_to(@rules.book, state.kinds) { return false }
  }

  can_go_on = not state.edges.is_empty()
  @state = next
  @piece.end = add_counts(@piece.end, c.utf8_size())
  can_go_on or @end_piece(edit ended)
}

// Ends the open piece, if there is one. It returns false if that isn't a whole match of something
// that may come next.
pub fn Reader.end_piece(edit self, edit ended: List<Lexeme>) -> Bool {
  if @state == start { return true }

  outcome = @rules.machine.state(@state).outcome else return false
  if outcome is :token(kind) {
    @recognizer = @recognizer.after(@rules.book, kind) else return false
    ended.push(Lexeme { kind, span: @piece })
  }

  @piece.start = @piece.end
  @state = start
  true
}

fn Reader.candidates(self, state: Size) -> List<Candidate> {
  @recognizer.candidates(@rules.book, @rules.machine.state(state).kinds)
}

// Returns the kinds that the open token could have, in order. If there's no open piece, or it could
// be skipped, they're those of the next token.
pub fn Reader.expected(self) -> List<Size> {
  state = if @rules.machine.can_be_skipped(@state) { start } else { @state }
  @candidates(state).map(next => next.kind).sorted()
}

// How an open piece is completed: the text to add, the state after that, and the piece's kind if
// it's then a token.
pub data Rest { text: Text, state: Size, kind: Size? }

// Returns the rest that gives the whole text the fewest tokens, then the shortest, then the lowest.
pub fn Reader.rest(self) -> Rest {
  if @state == start { return Rest { text: "", state: start, kind: none } }

  machine = @rules.machine.value
  var options = @candidates(@state).map(next => (Outcome.token(next.kind), next.shortfall + 1))
  if machine.can_be_skipped(@state) { options.push((:skipped, @recognizer.shortfall())) }

  fewest = options.map(((_, count)) => count).min()
  goals = options.filter(((_, count)) => count == fewest).map(((outcome, _)) => outcome)
  text = machine.shortest_rest(@state, Set.of(goals)) else panic("an open piece can be completed")
  state = machine.walk(@state, text) else panic("a rest extends its piece")
  Rest { text, state, kind: machine.state(state).outcome?.kind() }
}

// Returns the fewest tokens that end the text after a token of this kind, or with none, after
// skipped text. It's none if that can't come next.
pub fn Reader.shortfall_after(self, kind: Size?) -> Size? {
  number = kind else return @recognizer.shortfall()
  @recognizer.after(@rules.book, number)?.shortfall()
}
