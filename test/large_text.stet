// Runs large raw texts and patterns through the built package, and prints how long each took.
import completer { TextCompleter, TextGrammar }
import ./helpers { confirm, timed }

const count = 1_000_000

fn json() -> TextCompleter {
  rules = `
    value  = "null" | "true" | "false" | string | number | object | array
    object = "{" (member ("," member)*)? "}"
    member = string ":" value
    array  = "[" (value ("," value)*)? "]"
    `

  patterns: List<(Str, Str)> = [
    ("string", `"([^"\\]|\\["\\nt])*"`),
    ("number", `-?(0|[1-9][0-9]*)(\.[0-9]+)?`),
  ]
  TextCompleter.new(TextGrammar.new(rules, [("string", `""`), ("number", "0")], patterns, [
    `[ \n]+`,
  ]))
}

fn type_a_long_string() {
  var input = json()
  input.feed(`"`)
  for _ in 0..count { input.feed("é") }
  input.feed(`"`)
  confirm(input.snapshot().root().span()?.end == 2 * count + 2, "the string is whole")
}

// Neither the depth nor the open piece may slow down a chunk, a refusal or these questions.
fn refuse_deep_inside() {
  var input = json()
  for _ in 0..count { input.feed("[") }
  input.feed(`"`)
  for _ in 0..count {
    input.feed("x")
    confirm(not input.is_complete() and input.expected() == ["string"], "a string is open")
    input.feed(`"]]?`) catch _ { continue }
    panic("? is refused")
  }

  confirm(input.ending().size == count + 1, "each [ gets a ]")
}

// Like a real preview, this holds on to each snapshot while the next chunk arrives.
fn preview_a_long_array() {
  var input = json()
  input.feed("[1")
  var shown = input.snapshot()
  for _ in 0..count / 5 {
    input.feed("23,456,789,101,112,1")
    next = input.snapshot()
    confirm(next.final_count() == shown.final_count() + 15, "each chunk ends five numbers")
    shown = next
  }

  confirm(shown.root().span()?.end == 4 * count + 3, "the array ends with ]")
}

// Each token leaves an empty rule behind, which looking for "xy" mustn't have to pass.
fn recurse_on_the_right() {
  var input = TextCompleter.new(TextGrammar.new(`s = "xy" | list  list = "xz" list e | ()  e = ()`))
  for _ in 0..count { input.feed("xz") }
  input.finish()
  confirm(input.snapshot().final_count() == 3 * count + 2, "every list is final")
}

fn retype_after(text: Str, ending: Str) {
  var input = json()
  input.feed(text)
  for _ in 0..count / 10 {
    input.feed("t")
    input.take_back(1)
  }

  confirm(input.ending() == ending, "each t is taken back")
}

fn erase_a_long_string() {
  var input = json()
  input.feed(`"` + "é".repeat(count))
  for _ in 0..=count { input.take_back(1) }
  confirm(input.ending() == "null", "the string is gone")
}

// The skipped pieces are all kept, which mustn't slow down a take-back or a snapshot.
fn retype_after_many_comments() {
  var input = TextCompleter.new(TextGrammar.new(`s = "ab"`, skipped: [`#[^\n]*\n`]))
  for _ in 0..count { input.feed("# a note\n") }
  for _ in 0..count / 10 {
    input.feed("a")
    confirm(input.snapshot().root().span()?.start == 9 * count, "the token is after the comments")
    input.take_back(2)
    input.feed("\n")
  }

  input.take_back(9 * count - 1)
  confirm(input.ending() == "\nab", "the first comment is open")
}

fn build_many_keywords() {
  rules = "s = (name" + List.filled_by(5000, i => " | \"k{i}\"").join("") + ")* \".\""
  var input = TextCompleter.new(TextGrammar.new(rules, [("name", "x")], [("name", `\w+`)], [`\n`]))
  input.feed("k4999\nk")
  confirm(input.ending() == ".", "k is a name")
}

fn build_past_the_limit() {
  _ = TextGrammar.new(`s = "x"`, skipped: ["[ab]*a" + "[ab]".repeat(40)]) catch e {
    return confirm(e.problem is :table_too_large(_), "the table is too large")
  }

  panic("2^40 states are refused")
}

fn main() {
  timed("a string of a million characters, one at a time", () => type_a_long_string())
  timed("a million numbers, with a snapshot after each chunk", () => preview_a_long_array())
  timed("a million open rules", () => recurse_on_the_right())
  timed("5,000 keywords", () => build_many_keywords())
  timed("a pattern that's over the limit", () => build_past_the_limit())
  timed("a million refusals, a million levels deep", () => refuse_deep_inside())
  timed("100,000 take-backs after a million numbers", () => {
    retype_after("[" + "1,".repeat(count), "null]")
  })

  timed("the same, a million levels deep", () => retype_after("[".repeat(count), "]".repeat(count)))
  timed("the same, after a million spaces", () => retype_after(" ".repeat(count), "null"))
  timed("the same, after a million comments", () => retype_after_many_comments())
  timed("a million characters taken back, one at a time", () => erase_a_long_string())
}
