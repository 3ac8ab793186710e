// Compares raw text with its model, on random grammars, patterns and chunks.
import completer { Span, TextCompleter, TextGrammar }
import random
import ./helpers { Facts, facts }
import ./languages { fed, spaces }
import ./model { kinds }
import ./samples { random_sample }
import ./text_model { Language, Piece, extensions, skipped, winner }
import ./text_samples { random_chunk, random_text_sample }

// Returns a grammar that's accepted, and checks the verdict on each one that it tries.
fn accepted_language(edit rng: random.Rng) -> (Language, TextGrammar) {
  rules = random_sample(edit rng).rules
  loop {
    sample = random_text_sample(edit rng, rules)
    grammar = sample.built() catch e {
      expect e.problem is :inseparable(_, _) and not sample.language.can_always_part()
      continue
    }

    expect sample.language.can_always_part()
    return (sample.language, grammar)
  }
}

fn answers(input: TextCompleter) -> (List<Facts>, Text, List<Text>) {
  (facts(input.snapshot()), input.ending(), input.expected())
}

fn check_ending(language: Language, input: TextCompleter, text: Str) {
  var ending = language.rest(text) else panic("the model accepted the text")
  tokens = language.tokens(text + ending) else panic("a rest makes its piece whole")
  expect language.lacks(tokens) == input.completion().size

  for token in input.completion() {
    last = language.split(text + ending)?.open else panic("the text so far can be read")
    expect token.text == language.placeholders[token.kind]
    ending.add((language.gap(last, token.text) else panic("it can be parted")) + token.text)
  }

  expect input.ending() == ending and input.is_complete() == ending.is_empty()
  expect language.tokens(text + ending) is some(whole) and language.lacks(whole) == 0
}

fn check_expected(language: Language, input: TextCompleter, text: Str) {
  reading = language.split(text) else panic("the model accepted the text")
  outcomes = extensions(reading.left).filter_map(((_, left)) => winner(left))
  expect input.expected() == kinds.filter(kind => {
    (outcomes.has(kind) or outcomes.has(skipped))
      and language.lacks(reading.tokens + [Piece { kind, text: "", offset: 0 }]) is not none
  })
}

fn check_snapshot(language: Language, input: TextCompleter, text: Str) {
  now = input.snapshot()
  whole = language.tokens(text + input.ending()) else panic("the ending was checked")
  ended_count = language.split(text)?.tokens.size else panic("the model accepted the text")
  expect now.root().tokens().size == whole.size
  for at, node in now.root().tokens() {
    token = whole[at]
    typed = (text.size - token.offset).clamp(0, token.text.size)
    expect node.name() == token.kind
      and node.token_text() == token.text
      and node.typed_size() == typed
    expect node.span() == Span { start: token.offset, end: token.offset + token.text.size }
    expect node.label()
      == if at < ended_count { :final } else if typed > 0 { :growing } else { :invented }
  }

  for id in 0..now.node_count() {
    node = now.node(id) else panic("the ids have no gaps")
    spans = node.tokens().filter_map(token => token.span())
    expect node.span()?.start == spans.first()?.start and node.span()?.end == spans.last()?.end
    if node.label() != :final {
      expect (node.label() == :growing) == node.tokens().any(token => token.label() != :invented)
    }
  }
}

fn check_finish(language: Language, take input: TextCompleter, text: Str) {
  before = answers(input)
  if language.tokens(text) is some(tokens) and language.lacks(tokens) == 0 {
    expect input.finish() succeeds
    nodes = facts(input.snapshot())
    finals = before.0.filter(node => node.label == :final)
    expect nodes.all(node => node.label == :final) and nodes.first_items(finals.size) == finals
    expect nodes.filter_map(node => node.text) == tokens.map(token => token.text)
    expect input.ending() == ""
  } else {
    expect input.finish() fails _
    expect answers(input) == before
  }
}

fn first_impossible(language: Language, take text: Text, chunk: Str) -> Int? {
  for c in chunk.chars {
    if language.rest("{text}{c}") is none { return text.size }
    text.push_char(c)
  }

  none
}

fn refused_at(edit input: TextCompleter, chunk: Str) -> Int? {
  input.feed(chunk) catch :unexpected(offset) { return offset }
  none
}

test "raw text is read, refused and completed as the model says" (seed: u64) {
  set_time_limit(120s)
  var rng = random.new(seed)
  (language, grammar) = accepted_language(edit rng)
  var input = TextCompleter.new(grammar), text = "", is_new = true
  for _ in 0..60 {
    before = answers(input)
    if is_new {
      check_ending(language, input, text)
      check_expected(language, input, text)
      check_snapshot(language, input, text)
      check_finish(language, input, text)
      check_finish(language, fed(grammar, text + input.ending()), text + input.ending())
      expect answers(fed(grammar, text)) == before
    }

    chunk = random_chunk(edit rng)
    offset = refused_at(edit input, chunk)
    expect offset == first_impossible(language, text, chunk)
    is_new = offset is none
    if is_new { text.add(chunk) } else { expect answers(input) == before }

    finals = before.0.filter(node => node.label == :final)
    expect facts(input.snapshot()).first_items(finals.size) == finals
  }
}

fn without_last(take text: Text, count: Size) -> Text {
  for _ in 0..count { _ = text.pop() }
  text
}

// Tries every count on a copy, and returns the largest that can be taken back.
fn check_take_backs(
  language: Language,
  grammar: TextGrammar,
  input: TextCompleter,
  text: Str,
) -> Size {
  total = text.char_count()
  shorter = List.filled_by(total + 1, count => without_last(text, count))
  ended = language.split(text)?.tokens
  most = shorter.count(start => language.split(start)?.tokens == ended) - 1
  for count in 0..=total {
    var other = copy input
    fresh = fed(grammar, shorter[count])
    expect (count <= most) == (fresh.snapshot().final_count() == input.snapshot().final_count())
    expect other.take_back(total + 1) fails :too_few(total)
    if count <= most {
      expect other.take_back(count) succeeds
      expect answers(other) == answers(fresh)
    } else {
      expect other.take_back(count) fails :final(most)
      expect answers(other) == answers(input)
    }
  }

  most
}

test "characters are taken back as the model says, and the input goes on from there" (seed: u64) {
  set_time_limit(120s)
  var rng = random.new(seed)
  (language, grammar) = accepted_language(edit rng)
  var input = TextCompleter.new(grammar), text = ""
  for _ in 0..8 {
    for _ in 0..8 {
      chunk = random_chunk(edit rng)
      offset = refused_at(edit input, chunk)
      expect offset == first_impossible(language, text, chunk)
      if offset is none { text.add(chunk) }
    }

    count = rng.below(check_take_backs(language, grammar, input, text) + 1)
    input.take_back(count)
    text = without_last(text, count)
    check_ending(language, input, text)
    check_expected(language, input, text)
    check_snapshot(language, input, text)
    check_finish(language, input, text)
  }
}

// These texts are too long for the model, and long enough that a take-back reads only some again.
test "a take-back among long pieces gives what a fresh input does" (seed: u64) {
  set_time_limit(120s)
  var rng = random.new(seed)
  grammar = TextGrammar.new(
    "s = quote+",
    [("quote", "''")],
    [("quote", `'(é€😀|x)*'`)],
    [spaces, "<(aé)*>"],
  )
  var input = TextCompleter.new(grammar), text = ""
  for _ in 0..3 {
    var tail = ""
    for _ in 0..rng.below(5) {
      tail.add("<{"aé".repeat(rng.below(200))}>" + " ".repeat(rng.below(300)))
    }

    tail.add("'" + "é€😀x".repeat(rng.below(150)))

    // The input wanders back and forth in the tail, and then ends its token.
    chars = tail.char_list().map(c => "{c}")
    var at = 0
    for _ in 0..12 {
      next = rng.below(chars.size + 1)
      if next <= at { input.take_back(at - next) } else { input.feed(chars[at..next].join("")) }
      at = next
      typed = text + chars[..at].join("")
      expect answers(input) == answers(fed(grammar, typed))
      expect refused_at(edit input, "?") == typed.size
    }

    input.feed(chars[at..].join("") + "'")
    text.add(tail + "'")
  }
}
