// The whole tree of an input and its completion, at one moment.
import ./grammar { Grammar }
import ./tree/entries { Entry, is_parse_tree }
import ./tree/shared_list { SharedList }

// A final node is the same in every later snapshot. A growing one has some of the input, and more
// could join it. An invented one has none of the input, and may be gone from the next snapshot.
pub type Label = final | growing | invented

// The nodes are numbered from 0, each after its descendants. The final ones come first.
pub type Snapshot { grammar: Grammar, finals: SharedList<Entry>, others: List<Entry> }
  claim is_parse_tree(@grammar, @entries()) and @entries().size <= 1 << 56

internal spec fn Snapshot.entries(self) -> [Entry] { @finals.items + @others }

internal fn assemble(
  grammar: Grammar,
  finals: SharedList<Entry>,
  take others: List<Entry>,
) -> Snapshot {
  proved require is_parse_tree(grammar, finals.items + others)
  proved require finals.items.size + others.size <= 1 << 56

  Snapshot { grammar, finals, others }
}

pub fn Snapshot.node_count(self) -> Size { @finals.count() + @others.size }

// The nodes with an id below this are final, so a preview only has to redraw from the last
// snapshot's count on.
pub fn Snapshot.final_count(self) -> Size { @finals.count() }

pub fn Snapshot.root(self) -> Node { Node { snapshot: self, id: @node_count() - 1 } }

pub fn Snapshot.node(self, id: Int) -> Node? {
  if 0 <= id < @node_count() { Node { snapshot: self, id } } else { none }
}

fn Snapshot.entry(self, id: Size) -> read Entry {
  if id < @final_count() { @finals.at(id) } else { @others[id - @final_count()] }
}

// A node's descendants have the ids from this one up to its own.
internal fn Snapshot.first_within(self, id: Size) -> Size {
  if @entry(id) is :rule(_, first) { first } else { id }
}

// A token, or a match of a rule. It borrows its snapshot. A final node keeps its id for good.
pub type Node { snapshot: read Snapshot, pub readonly id: Size }

pub fn Node.label(self) -> Label {
  final_count = @snapshot.final_count()
  if @id < final_count { return :final }
  if @snapshot.first_within(@id) < final_count { :growing } else { :invented }
}

// Returns a rule's name, or a token's kind.
pub fn Node.name(self) -> Str {
  match @snapshot.entry(@id) {
    :token(kind, _) => @snapshot.grammar.kinds()[kind].name
    :rule(rule, _) => @snapshot.grammar.origin(rule).name
  }
}

// Returns a token's text, or none if this is a rule.
pub fn Node.token_text(self) -> Str? {
  if @snapshot.entry(@id) is :token(_, text) { text } else { none }
}

pub fn Node.children(self) -> List<Node> {
  var found = List<Node>(), end = @id
  while end > @snapshot.first_within(@id) {
    found.push(Node { ..self, id: end - 1 })
    end = @snapshot.first_within(end - 1)
  }

  found.reverse()
  found
}

// Returns every token at or below this node, in order.
pub fn Node.tokens(self) -> List<Node> {
  var found = List<Node>()
  for id in @snapshot.first_within(@id)..=@id {
    if @snapshot.entry(id) is :token(_, _) { found.push(Node { ..self, id }) }
  }

  found
}

// Writes the tree on one line, as in ~list('[' item('1') +']'), where ~ marks what's growing and +
// what's invented. It doesn't recurse, since the input decides how deep a tree is.
pub Node is Shown {
  fn text(self) -> Text {
    // A none stands for the end of a rule.
    var out = "", pending: List<Node?> = [self]
    while pending.pop() is some(next) {
      node = next else {
        out.add(")")
        continue
      }

      if not out.is_empty() and not out.ends_with("(") { out.add(" ") }
      out.add(mark(node.label()))
      if node.token_text() is some(text) {
        out.add("'{text}'")
      } else {
        out.add("{node.name()}(")
        pending.push(none)
        for child in reverse node.children() { pending.push(child) }
      }
    }

    out
  }
}

table mark(label: Label) -> Str {
  :final    => ""
  :growing  => "~"
  :invented => "+"
}
