// Takes raw text, in chunks that may stop inside a token, and passes its tokens on to a Completer.
import ./completer { Completer, Refusal, Snapshot, Token }
import ./text/ending { ending_spans, ending_text }
import ./text/reader { Lexeme, Reader, Rest }
import ./text/recent { RecentText }
import ./text_grammar { TextGrammar }
import ./tree/spans { Spans }

// Why a chunk, or the end of the input, was refused. `unexpected` has the offset of the first
// impossible character, and `cut_short` that of a piece that can't end where the input does.
// `incomplete` has the kinds that could have come.
pub type TextRefusal = unexpected(Size) | cut_short(Size) | incomplete(List<Text>)

pub TextRefusal is Shown {
  fn text(self) -> Text {
    match self {
      :unexpected(offset) => "the text can't go on as it does at byte {offset}"
      :cut_short(offset) => "the text ends partway through what starts at byte {offset}"
      :incomplete(expected) => "{Refusal.incomplete(expected)}"
    }
  }
}

// Why characters can't be taken back. `too_few` has the number that the input has, and `final` the
// most that could go without undoing a final node.
pub type TakeBackRefusal = finished | too_few(Size) | final(Size)

pub TakeBackRefusal is Shown {
  fn text(self) -> Text {
    match self {
      :finished => "nothing can be taken back from a finished input"
      :too_few(count) => "the input has only {characters(count)}"
      :final(count) => "taking back more than {characters(count)} would undo a final node"
    }
  }
}

fn characters(count: Size) -> Text { count.with_noun("character", "characters") }

// One raw text that's arriving. A copy goes its own way, so keep one to undo chunks or to try some.
pub type TextCompleter {
  reader: Reader,

  // The text after the last token that has ended: any skipped pieces, and then the open piece.
  recent: RecentText,

  // It has the tokens that have ended, so the open piece makes nothing final.
  internal readonly tokens: Completer,
  internal readonly spans: Spans,
  pub readonly is_finished: Bool = false,
}
  claim @is_finished == @tokens.is_finished and @recent.end() == @reader.piece().end
  claim @spans.are_below(@tokens.finals.items.size)
  claim every method { @continues(old self) }

// Whether this has all the final nodes that an earlier state had, with the same spans.
internal spec fn TextCompleter.continues(self, earlier: TextCompleter) -> Bool {
  @tokens.continues(earlier.tokens)
    and @spans.extend(earlier.spans, earlier.tokens.finals.items.size)
}

pub fn TextCompleter.new(rules: TextGrammar) -> TextCompleter {
  TextCompleter {
    reader: Reader.new(rules),
    recent: RecentText.new(),
    tokens: Completer.new(rules.grammar),
    spans: Spans.new(),
  }
}

// Adds a chunk. If no valid text could go on with all of it, this fails and changes nothing.
pub fn TextCompleter.feed(edit self, chunk: Str) fails TextRefusal {
  claim if fails { identical(self, old self) }
  claim if old @is_finished { fails }

  if @is_finished { fail :unexpected(@reader.piece().end) }

  var trial = copy @reader
  ended = trial.read(chunk) catch impossible { fail :unexpected(impossible.offset) }
  @accept(chunk, ended, trial)
}

// Removes the last characters, as if they had never been fed. If the input is finished or has too
// few, or a final node depends on any of them, this fails and changes nothing.
pub fn TextCompleter.take_back(edit self, count: Size) fails TakeBackRefusal {
  claim if fails { identical(self, old self) }
  claim if old @is_finished { fails } else if count == 0 { succeeds }

  if @is_finished { fail :finished }
  if count > @reader.char_count() { fail :too_few(@reader.char_count()) }
  if count > @reader.loose_count() { fail :final(@reader.loose_count()) }

  @recent.remove_last(count)

  // The reader may go back further than it's asked to, and then has to catch up.
  @reader.rewind(@reader.char_count() - count)
  unread = @recent.text_from(@reader.piece().end)
  _ = @reader.read(unread) catch _ { panic("text that was accepted can be read again") }
}

// Ends the open piece, and says that the input is over, which makes every node final, and refuses
// any later chunk. If the input isn't valid as it stands, this fails and changes nothing.
pub fn TextCompleter.finish(edit self) fails TextRefusal {
  claim if succeeds { @is_finished } else { identical(self, old self) }

  var trial = copy @reader, ended = List<Lexeme>()
  if not trial.end_piece(edit ended) { fail :cut_short(@reader.piece().start) }
  if trial.shortfall() > 0 { fail :incomplete(@names(trial.expected())) }

  @accept("", ended, trial)
  @tokens.finish() catch _ { panic("the reader knows when the tokens are valid") }
  @is_finished = true
}

// Moves on to a reader that has had this chunk, and has ended these tokens.
fn TextCompleter.accept(edit self, chunk: Str, ended: [Lexeme], take next: Reader) {
  proved require next.piece().end == @recent.end() + chunk.size

  for token in ended { @add(token, @recent.text_of(token.span, chunk)) }
  @recent.add(chunk, new_start: ended.last()?.span.end)
  @reader = next
}

fn TextCompleter.add(edit self, token: Lexeme, text: Str) {
  first_new = @tokens.finals.count()
  push(edit @tokens, token.kind, text)
  for id in first_new..@tokens.finals.count() {
    if @tokens.finals.at(id) is :token(_, _) { @spans.add(id, token.span) }
  }
}

fn push(edit tokens: Completer, kind: Size, text: Str) {
  claim tokens.continues(old tokens) and tokens.is_finished == old tokens.is_finished

  tokens.push(tokens.grammar.kind(kind).name, text) catch _ {
    panic("the reader only gives tokens that can come next")
  }
}

// Returns the kinds that the open token could have, or the next token if none need be open.
pub fn TextCompleter.expected(self) -> List<Text> {
  if @is_finished { [] } else { @names(@reader.expected()) }
}

fn TextCompleter.names(self, kinds: [Size]) -> List<Text> {
  kinds.map(kind => copy @tokens.grammar.kind(kind).name)
}

// Whether the ending is empty. More text may still be accepted.
pub fn TextCompleter.is_complete(self) -> Bool {
  rest = @reader.rest()
  rest.text.is_empty() and rest.shortfall == 0
}

// Returns the ending's tokens that are wholly invented, which leaves out an open token.
pub fn TextCompleter.completion(self) -> List<Token> {
  some(:token(kind)) = @reader.rest().outcome else return @tokens.completion()
  @tokens_with(kind, "").completion()
}

// Returns the text to append: the open piece's rest, and then the completion's placeholders, with
// skipped text wherever a piece would run into the next token.
pub fn TextCompleter.ending(self) -> Text {
  rest = @reader.rest()
  kinds = if rest.outcome is some(:token(kind)) {
    @tokens_with(kind, "").completion_kinds()
  } else {
    @tokens.completion_kinds()
  }

  ending_text(@reader.rules, rest, kinds)
}

// Returns the tree of the input followed by its ending. Later chunks don't affect it. The time that
// it takes depends on how much is unfinished, which includes the open token's text.
pub fn TextCompleter.snapshot(self) -> Snapshot {
  claim identical(result.grammar, @tokens.grammar) and result.finals.items == @tokens.finals.items
  claim result.spans is some(all) and all.extend(@spans, @tokens.finals.items.size)

  rest = @reader.rest()
  shown = @tree(rest)
  spans = ending_spans(@reader.rules, rest, shown.invented_kinds())
  shown.with_spans(@spans, spans)
}

// Returns a snapshot without its spans.
fn TextCompleter.tree(self, rest: Rest) -> Snapshot {
  claim identical(result.grammar, @tokens.grammar) and result.finals.items == @tokens.finals.items

  some(:token(kind)) = rest.outcome else return @tokens.snapshot()

  typed = @recent.text_from(@reader.piece().start)
  @tokens_with(kind, typed + rest.text).snapshot().reopened(@tokens.finals, typed.size)
}

// Returns a copy of the tokens that have ended, with the open one after them.
fn TextCompleter.tokens_with(self, kind: Size, text: Str) -> Completer {
  claim result.continues(@tokens)

  var trial = copy @tokens
  push(edit trial, kind, text)
  trial
}
