// Checks every snapshot of a random input against the grammar, and against the snapshots after it.
import completer { Completer, Node }
import random
import ./helpers { Facts, facts }
import ./model { Pattern, fewest_to_add, kinds }
import ./samples { random_sample }

// Rewrites a pattern to match the names of a node's children.
fn over_names(pattern: Pattern) -> Pattern {
  match pattern {
    :token(_) => pattern
    :rule(rule) => :token("r{rule}")
    :sequence(parts) => :sequence(parts.map(part => over_names(part)))
    :choice(parts) => :choice(parts.map(part => over_names(part)))
    :optional(part) => :optional(over_names(part))
    :star(part) => :star(over_names(part))
    :plus(part) => :plus(over_names(part))
  }
}

// Checks that each rule's children match it, and returns the tokens' texts. An input token's text
// starts with #, which no placeholder does.
fn checked_texts(rules: [Pattern], node: Node) -> List<Text> {
  children = node.children()
  texts: List<Text> = if node.token_text() is some(text) {
    [text]
  } else {
    rule = node.name()[1..].to_int() else panic("a rule's name has its number")
    names = children.map(child => Text(child.name()))
    expect fewest_to_add([over_names(rules[rule])], names) == 0
    children.flat_map(child => checked_texts(rules, child))
  }

  expect node.tokens().filter_map(token => token.token_text().map(text => Text(text))) == texts
  has_input = texts.any(text => text.starts_with("#"))
  match node.label() {
    :final =>
      expect children.all(child => child.label() == :final) and (has_input or texts.is_empty())
    :growing => expect has_input and node.token_text() is none
    :invented => expect not has_input
  }

  texts
}

// Returns the names and first input tokens of the rules around a token, from the root down.
fn path_to(node: Node, text: Str) -> List<Text> {
  inner = node.children().first_where(child => holds(child, text)) else return []
  [signature(node)] + path_to(inner, text)
}

fn growing_path(node: Node) -> List<Text> {
  if node.label() != :growing { return [] }
  [signature(node)] + node.children().flat_map(child => growing_path(child))
}

fn holds(node: Node, text: Str) -> Bool { node.tokens().any(token => token.token_text() == text) }

fn signature(node: Node) -> Text { "{node.name()} from {node.tokens()[0].token_text() else ""}" }

// A node is only left growing if some next token would go inside it.
fn can_all_grow(completer: Completer) -> Bool {
  growing = growing_path(completer.snapshot().root())
  growing.is_empty() or completer.expected().any(kind => {
    var trial = copy completer
    trial.push(kind, "#next")
    path_to(trial.snapshot().root(), "#next").first_items(growing.size) == growing
  })
}

test "each snapshot is the parse tree, and its final nodes never change" (seed: u64) {
  set_time_limit(120s)
  var rng = random.new(seed)
  sample = random_sample(edit rng)
  var completer = Completer.new(sample.grammar), input = List<Text>(), finals = List<Facts>()
  for position in 0..12 {
    now = completer.snapshot()
    nodes = facts(now)
    invented = completer.completion().map(token => token.kind.upper_ascii())
    expect now.root().name() == "r0" and checked_texts(sample.rules, now.root()) == input + invented
    expect can_all_grow(completer)

    expect nodes.first_items(finals.size) == finals
    finals = nodes.filter(node => node.label == :final)
    expect finals == nodes[..now.final_count()]
    if completer.is_finished { expect finals == nodes }

    for kind in kinds {
      if completer.expected().has(kind) { continue }
      expect completer.push(kind, "#refused") fails :unexpected(_, _)
      expect facts(completer.snapshot()) == nodes
    }

    if completer.is_complete() and rng.below(6) == 0 { completer.finish() }
    if rng.choice(completer.expected()) is some(kind) {
      completer.push(kind, "#{position}")
      input.push("#{position}")
      expect completer.snapshot().root().tokens()[input.size - 1].name() == kind
    }

    expect facts(now) == nodes
  }
}
