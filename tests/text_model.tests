// A slow model of raw text, written from the rules in README.md. It shares no code with the
// package. A pattern for text is a Pattern whose tokens are single characters.
import ./model { Pattern, fewest_to_add }
import ./predictive { kind_followers }

// These are all the characters that the patterns use, in order of code point.
pub const alphabet: List<Text> = ["\n", " ", "a", "b", "c", "d", "e", "é"]

// This stands in for a kind, as the name of skipped text.
pub const skipped = "-"

// The patterns have their kinds, and are in the order in which they win.
pub data Language {
  rules: List<Pattern>,
  patterns: Leftovers,
  placeholders: Map<Text, Text> = Map(),
}

// What the patterns have left to match after a piece's text, in each way that they can match it.
pub type Leftovers = List<(Text, Pattern)>

pub data Piece { kind: Text, text: Text, offset: Int }
pub data Reading { tokens: List<Piece> = [], open: Text = "", offset: Int = 0, left: Leftovers }

pub fn can_be_empty(pattern: Pattern) -> Bool {
  match pattern {
    :token(_) | :rule(_) => false
    :sequence(parts) => parts.all(part => can_be_empty(part))
    :choice(parts) => parts.any(part => can_be_empty(part))
    :optional(_) | :star(_) => true
    :plus(part) => can_be_empty(part)
  }
}

fn left_of(pattern: Pattern, c: Str) -> List<Pattern> {
  match pattern {
    :token(wanted) if wanted == c => [:sequence([])]
    :sequence(parts) if parts.size > 0 => {
      others = Pattern.sequence(copy parts[1..])
      begun = left_of(parts[0], c).map(left => joined(left, parts[1..]))
      if can_be_empty(parts[0]) { begun + left_of(others, c) } else { begun }
    }
    :choice(parts) => parts.flat_map(part => left_of(part, c))
    :optional(part) => left_of(part, c)
    :star(part) | :plus(part) => left_of(part, c).map(left => joined(left, [:star(part)]))
    else => []
  }
}

// Sequences are kept flat, so that a pattern has only so many things that can be left of it.
fn joined(first: Pattern, others: [Pattern]) -> Pattern {
  if first is :sequence(parts) { :sequence(parts + others) } else { :sequence([first] + others) }
}

fn after(leftovers: Leftovers, c: Str) -> Leftovers {
  var found = Leftovers()
  for (kind, pattern) in leftovers {
    for left in left_of(pattern, c) { found.push_unique((kind, left)) }
  }

  found
}

pub fn winner(leftovers: Leftovers) -> Text? {
  leftovers.first_where(((_, left)) => can_be_empty(left)).map(((kind, _)) => copy kind)
}

// Returns the texts that a piece can go on with, shortest and then lowest first. Of those that
// leave the same to match, it has only the first.
pub fn extensions(leftovers: Leftovers) -> List<(Text, Leftovers)> {
  var found: List<(Text, Leftovers)> = [("", leftovers)], at = 0
  while at < found.size {
    for c in alphabet {
      left = after(found[at].1, c)
      if not left.is_empty() and found.all(((_, seen)) => seen != left) {
        found.push((found[at].0 + c, left))
      }
    }

    at += 1
  }

  found
}

// This only splits the text, and doesn't look at the rules.
pub fn Language.split(self, text: Str) -> Reading? {
  var reading = Reading { left: @patterns }
  for c in text.chars {
    if after(reading.left, "{c}").is_empty() { reading = try @closed(reading) }
    reading.left = after(reading.left, "{c}")
    reading.open.push_char(c)
    if reading.left.is_empty() { return none }
    if alphabet.all(next => after(reading.left, next).is_empty()) { reading = try @closed(reading) }
  }

  reading
}

fn Language.closed(self, take reading: Reading) -> Reading? {
  if reading.open.is_empty() { return reading }
  kind = try winner(reading.left)
  if kind != skipped {
    reading.tokens.push(Piece { kind, text: reading.open, offset: reading.offset })
  }

  Reading { tokens: reading.tokens, offset: reading.offset + reading.open.size, left: @patterns }
}

pub fn Language.tokens(self, text: Str) -> List<Piece>? { (try @closed(try @split(text))).tokens }

pub fn Language.lacks(self, tokens: [Piece]) -> Int? {
  fewest_to_add(@rules, tokens.map(token => token.kind))
}

// Returns the open piece's rest, or none if no valid text starts with this one.
pub fn Language.rest(self, text: Str) -> Text? {
  reading = try @split(text)
  rests: List<Text> = if reading.open.is_empty() {
    [""]
  } else {
    extensions(reading.left).map(((rest, _)) => rest)
  }

  counted = rests.filter_map(rest => {
    tokens = try @tokens(text + rest)
    (copy rest, tokens.size + (try @lacks(tokens)))
  })

  counted.min_by(((_, count)) => count).map(((rest, _)) => copy rest)
}

// Returns what to put between a whole piece and a token, or none if nothing parts them.
pub fn Language.gap(self, piece: Str, token: Str) -> Text? {
  if @parts(piece, "", token) { return "" }
  if @parts(piece, " ", token) { return " " }

  own = try @tokens(piece)
  var gaps: List<Text> = [""], seen = List<Leftovers>(), at = 0
  while at < gaps.size {
    for c in alphabet {
      gap = gaps[at] + c
      if @parts(piece, gap, token) { return gap }

      reading = @split(piece + gap) else continue
      if reading.tokens == own and not seen.has(reading.left) {
        seen.push(reading.left)
        gaps.push(gap)
      }
    }

    at += 1
  }

  none
}

fn Language.parts(self, piece: Str, gap: Str, token: Str) -> Bool {
  own = @tokens(piece) else panic("the piece is whole")
  some([next]) = @tokens(token) else panic("the token is whole")
  @tokens(piece + gap + token) == own + [Piece { ..next, offset: piece.size + gap.size }]
}

pub fn Language.can_always_part(self) -> Bool {
  var followers = kind_followers(@rules), pieces = List<(Text, Text)>()
  followers[skipped] = Set.of(followers.keys())
  for c in alphabet {
    for (rest, left) in extensions(after(@patterns, c)) {
      if winner(left) is some(kind) { pieces.push((kind, c + rest)) }
    }
  }

  pieces.all(((kind, piece)) => pieces.all(((next, token)) => {
    followers.get(kind)?.has(next) != true or @gap(piece, token) is not none
  }))
}
