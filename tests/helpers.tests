// What tests of several modules have in common.
import completer { Grammar, Label, Snapshot, Span }

// Returns the text of the attempt's error, or else "accepted".
pub fn verdict<T, E: Shown>(attempt: fn() -> T fails E) -> Text {
  _ = attempt() catch e { return "{e}" }
  "accepted"
}

pub fn rules_verdict(rules: Str) -> Text { verdict(() => Grammar.new(rules)) }

// Returns rules, one to a line, in which r0's tree has 2^times copies of the leaf.
pub fn doubling(times: Int, leaf: Str) -> Text {
  List.filled_by(times, i => "r{i} = r{i + 1} r{i + 1}\n").join("") + "r{times} = {leaf}"
}

// All that a caller can see of a node, apart from its descendants, which are checked by their ids.
pub data Facts {
  name: Text,
  text: Text?,
  typed: Size?,
  label: Label,
  span: Span?,
  children: List<Size>,
}

pub fn facts(snapshot: Snapshot) -> List<Facts> {
  List.filled_by(snapshot.node_count(), id => {
    node = snapshot.node(id) else panic("the ids have no gaps")
    children = node.children().map(child => child.id)
    Facts {
      name: node.name(),
      text: node.token_text(),
      typed: node.typed_size(),
      label: node.label(),
      span: node.span(),
      children,
    }
  })
}
