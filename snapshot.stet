// The whole tree of an input and its completion, at one moment.
part proofs/snapshot

import ./grammar { Grammar }
import ./grammar/bnf { Symbol, start_rule }
import ./grammar/quoting { quoted_token }
import ./tree/entries {
  Entry, Root, are_nodes, is_forest, is_node, is_parse_tree, matches, root_symbols, roots, start_of,
  symbol_of, token_in, tokens_in,
}
import ./tree/shared_list { SharedList }
import ./tree/spans { Span, Spans }

// A final node is the same in every later snapshot. A growing one has some of the input, and more
// could join it. An invented one has none of the input, and may be gone from the next snapshot.
pub type Label = final | growing | invented

// The nodes are numbered from 0, each after its descendants. The final ones come first.
pub type Snapshot {
  internal readonly grammar: Grammar,
  internal readonly finals: SharedList<Entry>,
  internal readonly others: List<Entry>,

  // Only raw text has these.
  internal readonly open_token: OpenToken? = none,
  internal readonly spans: Spans? = none,
}
  claim is_parse_tree(@grammar, @entries()) and @entries().size <= 1 << 56

// A token of raw text that hasn't ended, and how many of its bytes were typed.
internal data OpenToken { id: Size, typed_size: Size }

internal spec fn Snapshot.entries(self) -> [Entry] { @finals.items + @others }

internal fn assemble(
  grammar: Grammar,
  finals: SharedList<Entry>,
  take others: List<Entry>,
) -> Snapshot {
  proved require is_parse_tree(grammar, finals.items + others)
  proved require finals.items.size + others.size <= 1 << 56

  Snapshot { grammar, finals, others }
}

// Returns the same tree with only the earlier nodes final. The one token since those becomes open.
internal fn Snapshot.reopened(take self, earlier: SharedList<Entry>, typed_size: Size) -> Snapshot {
  proved require earlier.items.is_prefix_of(@finals.items)

  claim identical(result.grammar, old @grammar) and result.entries() == (old self).entries()
  claim result.finals.items == earlier.items

  var others = List<Entry>(), open_token: OpenToken? = none
  for id in earlier.count()..@final_count() {
    others.push(@finals.at(id))
    if @finals.at(id) is :token(_, _) { open_token = OpenToken { id, typed_size } }
  }

  Snapshot { grammar: @grammar, finals: earlier, others: others + @others, open_token }
}

// Returns the kinds of the tokens that are wholly invented.
internal fn Snapshot.invented_kinds(self) -> List<Size> {
  var kinds = List<Size>()
  for at, entry in @others {
    if entry is :token(kind, _) and @open_token?.id != @final_count() + at { kinds.push(kind) }
  }

  kinds
}

// Adds the spans of the final tokens, and those of the other tokens, in order.
internal fn Snapshot.with_spans(take self, finals: Spans, others: [Span]) -> Snapshot {
  proved require finals.are_below(@finals.items.size)

  claim identical(result.grammar, old @grammar) and result.finals.items == old @finals.items
  claim result.spans is some(whole) and whole.extend(finals, old @finals.items.size)

  var all = copy finals, placed_count = 0
  for at, entry in @others {
    if entry is not :token(_, _) { continue }

    all.add(@final_count() + at, others.get(placed_count) else panic("each token has a span"))
    placed_count += 1
  }

  Snapshot { ..self, spans: all }
}

pub fn Snapshot.node_count(self) -> Size {
  claim never panics
  claim result == @entries().size

  @finals.count() + @others.size
}

// The nodes with an id below this are final, so a preview only has to redraw from the last
// snapshot's count on.
pub fn Snapshot.final_count(self) -> Size {
  claim never panics
  claim result == @finals.items.size

  @finals.count()
}

pub fn Snapshot.root(self) -> Node {
  claim never panics

  // It's a match of the first rule, and every other node is within it.
  claim result.id == @node_count() - 1 and @entries()[result.id] == :rule(start_rule, 0)

  Node { snapshot: self, id: @node_count() - 1 }
}

pub fn Snapshot.node(self, id: Int) -> Node? {
  claim never panics
  claim if result is some(node) { node.id == id } else { not 0 <= id < @entries().size }

  if 0 <= id < @node_count() { Node { snapshot: self, id } } else { none }
}

fn Snapshot.entry(self, id: Size) -> read Entry {
  proved require id < @entries().size

  claim result == @entries()[id] and is_node(@grammar, @entries()[..id], result)

  proof each_is_node(@grammar, @entries(), id)
  if id < @final_count() { @finals.at(id) } else { @others[id - @final_count()] }
}

// A node's descendants have the ids from this one up to its own.
fn Snapshot.first_within(self, id: Size) -> Size {
  proved require id < @entries().size

  claim result == start_of(@entries(), id)

  if @entry(id) is :rule(_, first) { first } else { id }
}

// A token, or a match of a rule. It borrows its snapshot. A final node keeps its id for good.
pub type Node { internal readonly snapshot: read Snapshot, pub readonly id: Size }
  claim @id < @snapshot.entries().size

pub fn Node.label(self) -> Label {
  claim never panics
  claim (result == :final) == (@id < @snapshot.final_count())

  final_count = @snapshot.final_count()
  if @id < final_count { return :final }

  first = @snapshot.first_within(@id)
  has_open_token = @snapshot.open_token is some(open) and first <= open.id <= @id
  if first < final_count or has_open_token { :growing } else { :invented }
}

// Returns a rule's name, or a token's kind.
pub fn Node.name(self) -> Str {
  claim never panics
  claim if @symbol() is :token(kind) { result == @snapshot.grammar.kinds().get(kind)?.name }
  claim if @symbol() is :rule(rule) {
    rule < @snapshot.grammar.tables.bnf.rules.size
      and result == @snapshot.grammar.origin(rule).name.value
  }

  match @snapshot.entry(@id) {
    :token(kind, _) => @snapshot.grammar.kinds()[kind].name
    :rule(rule, _) => @snapshot.grammar.origin(rule).name.value
  }
}

// Returns a token's text, or none if this is a rule.
pub fn Node.token_text(self) -> Str? {
  claim never panics
  claim (result is none) == (@symbol() is :rule(_))

  if @snapshot.entry(@id) is :token(_, text) { text.value } else { none }
}

// Returns how many bytes at the start of a token's text were typed, or none if this is a rule.
pub fn Node.typed_size(self) -> Size? {
  claim never panics

  text = try @token_text()
  if @label() == :final { return text.size }
  if @snapshot.open_token is some(open) and open.id == @id { open.typed_size } else { 0 }
}

// Returns where this node's tokens are in the input followed by its ending. It's none if the node
// has no tokens, or the input isn't raw text.
pub fn Node.span(self) -> Span? {
  claim never panics
  claim terminates

  @snapshot.spans?.between(@snapshot.first_within(@id), @id)
}

pub fn Node.children(self) -> List<Node> {
  spec all = @snapshot.entries()
  spec first = start_of(all, @id)
  claim never panics
  claim terminates
  claim @are_at(result, root_ids(all[..@id], first).reversed())
  claim every child in result { @holds(child) and child.id < @id }
  claim result.sum(child => child.size()) == @size() - 1

  // A rule's children match it.
  claim if all[@id] is :rule(rule, _) {
    matches(@snapshot.grammar, rule, result.reversed().map(child => child.symbol()))
  }

  var found = List<Node>(), end = @id
  while end > @snapshot.first_within(@id) {
    invariant found.sum(child => child.size()) == @id - end
    invariant first <= end <= @id and is_forest(all[..end], first)
    invariant found.map(child => child.as_root()) + roots(all[..end], first)
      == roots(all[..@id], first)
    invariant every child in found { @holds(child) and child.id < @id }

    found.push(Node { ..self, id: end - 1 })
    end = @snapshot.first_within(end - 1)
  }

  prove found.map(child => child.symbol()) == root_symbols(all[..@id], first)
  prove @are_at(found, root_ids(all[..@id], first))
  found.reverse()
  found
}

// Returns every token at or below this node, in order.
pub fn Node.tokens(self) -> List<Node> {
  spec all = @snapshot.entries()
  claim never panics
  claim terminates
  claim @are_at(result, token_ids(all[..@id + 1], start_of(all, @id)))
  claim every token in result { @holds(token) and all[token.id] is :token(_, _) }

  var found = List<Node>()
  for id in @snapshot.first_within(@id)..@id + 1 {
    if @snapshot.entry(id) is :token(_, _) { found.push(Node { ..self, id }) }
  }

  found
}

// Whether these are the nodes of this one's snapshot that have these ids.
spec fn Node.are_at(self, nodes: [Node], ids: [Int]) -> Bool {
  nodes.size == ids.size
    and every i, node in nodes { node.id == ids[i] and identical(node.snapshot, @snapshot) }
}

// The number of nodes at or below this one.
spec fn Node.size(self) -> Int {
  claim result >= 1

  @id + 1 - start_of(@snapshot.entries(), @id)
}

// Whether another node is at or below this one, with all of its descendants.
spec fn Node.holds(self, other: Node) -> Bool {
  all = @snapshot.entries()
  identical(other.snapshot, @snapshot)
    and start_of(all, @id) <= start_of(all, other.id)
    and other.id <= @id
}

spec fn Node.symbol(self) -> Symbol { symbol_of(@snapshot.entries()[@id]) }

spec fn Node.as_root(self) -> Root { Root { id: @id, symbol: @symbol() } }

spec fn root_ids(all: [Entry], first: Int) -> [Int] { roots(all, first).map(root => root.id) }

// Returns the ids of the tokens from `first` on.
internal spec fn token_ids(all: [Entry], first: Int) -> [Int] {
  claim every id in result {
    0 <= id and first <= id < all.size and all[id] is :token(_, _)
  }

  id = all.size - 1
  if id < max(first, 0) { return [] }
  earlier = token_ids(all[..id], first)
  if all[id] is :token(_, _) { earlier + [id] } else { earlier }
}

// Writes the tree on one line, as in ~list('[' item('1') +']'), where ~ marks what's growing and +
// what's invented. It doesn't recurse, since the input decides how deep a tree is.
pub Node is Shown {
  fn text(self) -> Text {
    claim never panics
    claim terminates

    // A none stands for the end of a rule.
    var out = "", pending: List<Node?> = [self]
    while pending.pop() is some(next) {
      decreases passes_left(pending)

      node = next else {
        out.add(")")
        continue
      }

      if not out.is_empty() and not out.ends_with("(") { out.add(" ") }
      out.add(mark(node.label()))
      if node.token_text() is some(text) {
        out.add(quoted_token(text))
      } else {
        out.add("{node.name()}(")
        pending.push(none)
        spec others = passes_left(pending)
        children = node.children()
        for at, child in reverse children {
          invariant passes_left(pending) == others + 2 * children[at..].sum(done => done.size())

          pending.push(child)
        }
      }
    }

    out
  }
}

table mark(label: Label) -> Str {
  :final    => ""
  :growing  => "~"
  :invented => "+"
}
