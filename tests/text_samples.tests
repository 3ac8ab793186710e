// Draws random languages and chunks for raw text.
import completer { GrammarError, TextGrammar }
import random
import ./model { Pattern, kinds, notation }
import ./text_model { Language, Leftovers, alphabet, can_be_empty, extensions, skipped, winner }

// A language, and the patterns that the package is given for its tokens and its skipped text.
pub data TextSample { language: Language, given: Leftovers, blanks: Leftovers }

// Each kind has a placeholder that reads as that kind, but the pieces may not be partable.
pub fn random_text_sample(edit rng: random.Rng, rules: List<Pattern>) -> TextSample {
  loop {
    names = kinds.reversed().filter(_ => rng.below(3) > 0)
    given = names.map(name => (name, nonempty_pattern(edit rng, token_characters)))
    plain = kinds.filter(name => not names.has(name)).map(name => (name, Pattern.token(name)))
    blanks = List.filled_by(
      rng.below(3),
      _ => (Text(skipped), nonempty_pattern(edit rng, skipped_characters)),
    )
    var language = Language { rules, patterns: plain + given + blanks }
    for (text, left) in extensions(language.patterns) {
      if winner(left) is some(kind) and kind != skipped { language.placeholders[kind] = text }
    }

    if language.placeholders.size == kinds.size { return TextSample { language, given, blanks } }
  }
}

pub fn TextSample.built(self) -> TextGrammar fails GrammarError {
  patterns = @given.map(((kind, pattern)) => (kind, written(pattern)))
  blank_patterns = @blanks.map(((_, pattern)) => written(pattern))
  TextGrammar.new(
    notation(@language.rules),
    kinds.map(kind => (kind[..], @language.placeholders[kind][..])),
    patterns.map(((kind, pattern)) => (kind[..], pattern[..])),
    blank_patterns.map(pattern => pattern[..]),
  )
}

pub fn random_chunk(edit rng: random.Rng) -> Text {
  List.filled_by(1 + rng.below(5) / 3, _ => alphabet[rng.below(alphabet.size)]).join("")
}

// Tokens and skipped text share a few characters, so that they often overlap.
const token_characters: List<Text> = ["a", "a", "a", "b", "b", "b", "é", "é", " "]
const skipped_characters: List<Text> = [" ", " ", "\n", "\n", "\n", "a", "é"]

fn random_pattern(edit rng: random.Rng, characters: [Text], depth: Int) -> Pattern {
  if depth == 0 { return :token(characters[rng.below(characters.size)]) }

  parts = List.filled_by(2, _ => random_pattern(edit rng, characters, depth - 1))
  match rng.below(9) {
    0..=3 => :sequence(parts)
    4 => :choice(parts)
    5 => :optional(parts[0])
    6 => :star(parts[0])
    7 => :plus(parts[0])
    else => parts[0]
  }
}

fn nonempty_pattern(edit rng: random.Rng, characters: [Text]) -> Pattern {
  loop {
    pattern = random_pattern(edit rng, characters, 1 + rng.below(3))
    if not can_be_empty(pattern) { return pattern }
  }
}

fn written(pattern: Pattern) -> Text {
  match pattern {
    :token(c) => c
    :rule(_) => panic("a pattern for text has no rules")
    :sequence(parts) => parts.map(part => written(part)).join("")
    :choice([:token(a), :token(b)]) => "[{a}{b}]"
    :choice(parts) => "({parts.map(part => written(part)).join("|")})"
    :optional(part) => "{item(part)}?"
    :star(part) => "{item(part)}*"
    :plus(part) => "{item(part)}+"
  }
}

fn item(pattern: Pattern) -> Text {
  if pattern is :token(_) | :choice(_) { written(pattern) } else { "({written(pattern)})" }
}
