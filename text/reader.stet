// Splits text into pieces as it arrives, and stops at the first character that no valid text has.
import ../counts { add_counts }
import ../text_grammar { TextGrammar }
import ../tree/spans { Span }
import ./automaton { start }
import ./characters { code_of }
import ./patterns { Outcome }
import ./recognizer { Candidate, Recognizer }

// A token that has been read.
pub data Lexeme { kind: Size, span: Span }

pub data Impossible { offset: Size }

// It holds none of the text, so trying a chunk on a copy costs the same however deep the input and
// however long the open piece are.
pub type Reader {
  pub readonly rules: TextGrammar,
  place: Place,

  // How many characters had been read when the last token ended. The final nodes depend on those.
  final_char_count: Size = 0,
  mark: Mark,
}

// How far the reader has got. All that going back has to restore belongs in here.
type Place {
  // It has had the tokens before the open piece. Once that can only be a token, it has also dropped
  // the optional symbols that the token has to pass over, so that each is passed just once.
  recognizer: Recognizer,

  // The open piece ends where the input does. If there's none, it's empty and in the start state.
  piece: Span = Span { start: 0, end: 0 },
  state: Size = start,
  char_count: Size = 0,
}

// A place to read again from. No token has ended since.
type Mark { place: Place, earlier: Frozen<Mark>? = none }

// There's a mark after the character that ended the last token, and then after each this many
// bytes.
const mark_spacing = 512

pub fn Reader.new(rules: TextGrammar) -> Reader {
  place = Place { recognizer: Recognizer.new(rules.book) }
  Reader { rules, place, mark: Mark { place } }
}

pub fn Reader.piece(self) -> Span { @place.piece }

pub fn Reader.char_count(self) -> Size { @place.char_count }

// Returns the tokens that the chunk ends. A failure leaves the reader partway, so use a copy.
pub fn Reader.read(edit self, chunk: Str) -> List<Lexeme> fails Impossible {
  claim if succeeds { @place.piece.end == old @place.piece.end + chunk.size }

  var ended = List<Lexeme>()
  for c in chunk.chars {
    invariant @place.piece.end + _rest.size == old @place.piece.end + chunk.size

    offset = @place.piece.end
    token_count = ended.size
    if not @read_char(c, edit ended) { fail Impossible { offset } }

    @place.char_count = add_counts(@place.char_count, 1)
    if ended.size > token_count {
      @final_char_count = @place.char_count
      @mark = Mark { place: @place }
    } else if @place.piece.end - @mark.place.piece.end >= mark_spacing {
      @mark = Mark { place: @place, earlier: Frozen.of(@mark) }
    }
  }

  ended
}

// Returns how many of the last characters no final node depends on.
pub fn Reader.loose_count(self) -> Size {
  Size.of(@place.char_count - @final_char_count) else panic("no final character is taken back")
}

// Goes back to the last mark that has at most this many characters before it.
pub fn Reader.rewind(edit self, char_count: Size) {
  while @mark.place.char_count > char_count {
    @mark = @mark.earlier?.value else panic("no final character is taken back")
  }

  @place = @mark.place
}

fn Reader.read_char(edit self, c: Char, edit ended: List<Lexeme>) -> Bool {
  next = @rules.machine.step(@place.state, code_of(c)) else {
    if not @end_piece(edit ended) { return false }
    @rules.machine.step(start, code_of(c)) else return false
  }

  state = @rules.machine.state(next)
  if next != @place.state and not @rules.machine.can_be_skipped(next) {
    if not @place.recognizer.skip_to(@rules.book, state.kinds) { return false }
  }

  can_go_on = not state.edges.is_empty()
  @place.state = next
  @place.piece.end = add_counts(@place.piece.end, c.utf8_size())
  can_go_on or @end_piece(edit ended)
}

// Ends the open piece, if there is one. It returns false if that isn't a whole match of something
// that may come next.
pub fn Reader.end_piece(edit self, edit ended: List<Lexeme>) -> Bool {
  if @place.state == start { return true }

  outcome = @rules.machine.state(@place.state).outcome else return false
  if outcome is :token(kind) {
    @place.recognizer = @place.recognizer.after(@rules.book, kind) else return false
    ended.push(Lexeme { kind, span: @place.piece })
  }

  @place.piece.start = @place.piece.end
  @place.state = start
  true
}

fn Reader.candidates(self, state: Size) -> List<Candidate> {
  @place.recognizer.candidates(@rules.book, @rules.machine.state(state).kinds)
}

// Returns the kinds that the open token could have, in order. If there's no open piece, or it could
// be skipped, they're those of the next token.
pub fn Reader.expected(self) -> List<Size> {
  state = if @rules.machine.can_be_skipped(@place.state) { start } else { @place.state }
  @candidates(state).map(next => next.kind).sorted()
}

// Returns the fewest tokens that end the text after those that have ended.
pub fn Reader.shortfall(self) -> Size { @place.recognizer.shortfall() }

// How the open piece is completed.
pub data Rest {
  // The text to add, and the piece's span and state after that.
  text: Text,
  piece: Span,
  state: Size,

  // What the piece is then read as. It's only none if no piece is open.
  outcome: Outcome?,

  // The fewest tokens that end the text after the piece.
  shortfall: Size,
}

// An outcome that the open piece may have here, and the fewest tokens that end the text after it.
type Choice { outcome: Outcome, shortfall: Size }

fn Choice.token_count(self) -> Int {
  if @outcome is :token(_) { @shortfall + 1 } else { @shortfall }
}

// Returns the rest that gives the whole text the fewest tokens, then the shortest, then the lowest.
pub fn Reader.rest(self) -> Rest {
  open = @place.state
  if open == start {
    return Rest { text: "", piece: @piece(), state: start, outcome: none, shortfall: @shortfall() }
  }

  machine = @rules.machine.value
  var choices =
    @candidates(open).map(next => Choice { outcome: :token(next.kind), shortfall: next.shortfall })
  if machine.can_be_skipped(open) {
    choices.push(Choice { outcome: :skipped, shortfall: @shortfall() })
  }

  fewest = choices.map(choice => choice.token_count()).min()
  choices.retain(choice => choice.token_count() == fewest)
  goals = Set.of(choices.map(choice => choice.outcome))
  text = machine.shortest_rest(open, goals) else panic("an open piece can be completed")
  state = machine.walk(open, text) else panic("a rest extends its piece")
  chosen = choices.first_where(choice => choice.outcome == machine.state(state).outcome)
    else panic("a rest leads to one of its goals")
  piece = Span { ..@piece(), end: add_counts(@piece().end, text.size) }
  Rest { text, piece, state, outcome: chosen.outcome, shortfall: chosen.shortfall }
}
