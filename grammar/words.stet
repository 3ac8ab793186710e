// Splits the text of a grammar's rules into words.
import scan
import ./errors { error_at }

pub type Repetition = optional | zero_or_more | one_or_more

// A definition is a name together with the = after it.
pub type Meaning =
  | definition(Text)
  | name(Text)
  | quoted(Text)
  | repetition(Repetition)
  | bar
  | open
  | close

pub data Word { meaning: Meaning, offset: Size }

const name_bytes = ascii_set_where(c => c is 'a'..='z' | 'A'..='Z' | '0'..='9' | '_')
const quote_stops = ascii_set("\"\\\n")

pub fn split(rules: Str) -> List<Word> {
  var input = scan.new(rules, scan.Comments { line: "#" }), words = List<Word>()
  while input.skip_to_token() is not none {
    offset = input.offset()
    words.push(Word { meaning: read_word(edit input), offset })
  }

  words
}

fn read_word(edit input: scan.Scanner) -> Meaning {
  start = input.offset()
  name = input.eat_while(name_bytes)
  if not name.is_empty() {
    return if input.eat_token("=") { :definition(name) } else { :name(name) }
  }

  match input.next() {
    '"' => :quoted(read_quoted(edit input, start))
    '?' => :repetition(:optional)
    '*' => :repetition(:zero_or_more)
    '+' => :repetition(:one_or_more)
    '|' => :bar
    '(' => :open
    ')' => :close
    else => fail error_at(input.text, start, :syntax("expected a name, a quote or one of |()?*+"))
  }
}

// Reads what follows the opening quote, which is at `start`.
fn read_quoted(edit input: scan.Scanner, start: Size) -> Text {
  var text: Text = input.eat_until_one_of(quote_stops)
  while input.eat("\\") {
    escaped = input.next()
    text.add(match escaped {
      '"' => "\""
      '\\' => "\\"
      'n' => "\n"
      'r' => "\r"
      't' => "\t"
      else => fail error_at(input.text, start, :syntax(`the only escapes are \" \\ \n \r and \t`))
    })

    text.add(input.eat_until_one_of(quote_stops))
  }

  if not input.eat("\"") {
    fail error_at(input.text, start, :syntax("this quote isn't closed"))
  }

  if text.is_empty() {
    fail error_at(input.text, start, :syntax("write () to match nothing"))
  }

  text
}
