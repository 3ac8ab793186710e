// Previews some JSON as it arrives. After each token, it prints the text so far with its invented
// ending in «», and then any member of an object that has just become final.
import completer { Completer, Grammar, Node }

const rules = `
  value  = "null" | "true" | "false" | string | number | object | array
  object = "{" (member ("," member)*)? "}"
  member = string ":" value
  array  = "[" (value ("," value)*)? "]"
  `

// The spaces stand in for a lexer. The second comma is a mistake, which is refused.
const arriving = `{ "name" : "Ada" , , "scores" : [ 9 , 7 ] }`

fn kind_of(word: Str) -> Str {
  if word.starts_with(`"`) {
    "string"
  } else if word.to_float() is not none {
    "number"
  } else {
    word
  }
}

fn spelled(tokens: [Node]) -> Text { tokens.filter_map(token => token.token_text()).join("") }

fn preview(root: Node) -> Text {
  typed = spelled(root.tokens().filter(token => token.label() == :final))
  invented = spelled(root.tokens().filter(token => token.label() == :invented))
  if invented.is_empty() { typed } else { "{typed}«{invented}»" }
}

fn main() {
  grammar = Grammar.new(rules, [("string", `""`), ("number", "0")])
  var json = Completer.new(grammar), reported = 0
  for word in arriving.words() {
    json.push(kind_of(word), word) catch refusal {
      Console.print("  refused: {refusal}")
      continue
    }

    snapshot = json.snapshot()
    Console.print(preview(snapshot.root()))
    for id in reported..snapshot.final_count() {
      if snapshot.node(id) is some(node) and node.name() == "member" {
        Console.print("  final: {spelled(node.tokens())}")
      }
    }

    reported = snapshot.final_count()
  }

  json.finish()
}
