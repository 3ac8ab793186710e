// Lays out an ending: the open piece's rest, and then a placeholder for each kind of token that's
// still needed, with skipped text wherever a piece would run into the next token.
import ../counts { add_counts }
import ../text_grammar { TextGrammar }
import ../tree/spans { Span }
import ./reader { Rest }

pub fn ending_text(rules: TextGrammar, rest: Rest, kinds: [Size]) -> Text {
  var text = copy rest.text
  for slot in Layout.new(rules, rest, kinds) {
    text.add(slot.gap)
    text.add(slot.placeholder)
  }

  text
}

// Returns the span of the open token, if there is one, and then that of each placeholder.
pub fn ending_spans(rules: TextGrammar, rest: Rest, kinds: [Size]) -> List<Span> {
  var spans = List<Span>()
  if rest.outcome is some(:token(_)) { spans.push(rest.piece) }
  for slot in Layout.new(rules, rest, kinds) { spans.push(slot.span) }
  spans
}

// A placeholder, the skipped text before it, and where it is.
type Slot { gap: Text, placeholder: Str, span: Span }

// The kinds that are still to be placed, and the state and the end of the piece before them. It
// doesn't join the text, since a snapshot has no need to copy a long placeholder for each use.
type Layout { rules: read TextGrammar, kinds: [Size], state: Size, end: Size }

fn Layout.new(rules: TextGrammar, rest: Rest, kinds: [Size]) -> Layout {
  Layout { rules, kinds, state: rest.state, end: rest.piece.end }
}

Layout is Iterator {
  fn next(edit self) -> Slot? {
    kind = try @kinds.first()
    @kinds = @kinds[1..]

    gap = @rules.gap_before(kind, edit @state)
    placeholder = @rules.grammar.kind(kind).placeholder.value[..]
    start = add_counts(@end, gap.size)
    @end = add_counts(start, placeholder.size)
    Slot { gap, placeholder, span: Span { start, end: @end } }
  }
}
