// Laws about several calls. This file is only here for its proofs, and users can't import it.
import ./completer { Completer, Node, TextCompleter, Token }
import ./snapshot { ids_lead_to_tokens }
import ./tree/entries { start_of }
import ./tree/spans { span_is_kept }

// A snapshot's tokens are those that were pushed, which are final, and then the completion, which
// is invented.
pub fn shows_input_then_completion(completer: Completer) -> ProofOnly<Bool> {
  claim result

  now = completer.snapshot()
  tokens = now.root().tokens()
  completion = completer.completion()
  spec whole = completer.typed + completion
  spec is_each_shown = every i in 0..min(tokens.size, whole.size) {
    tokens[i].name() == whole[i].kind
      and tokens[i].token_text() == whole[i].text
      and tokens[i].label() == if i < completer.typed.size { :final } else { :invented }
  }

  proof ids_lead_to_tokens(now.grammar, now.entries(), now.final_count())
  proof_only(tokens.size == whole.size and is_each_shown)
}

// All that's below a final node is final, and all that's below an invented node is invented. So no
// invented node holds a token that was typed, and no final node holds one that wasn't. No token
// is growing, except the open token of a raw text.
pub fn label_covers_descendants(node: Node) -> Bool {
  claim result

  label = node.label()
  if label == :growing {
    return node.token_text() is none or node.snapshot.open_token?.id == node.id
  }

  node.children().all(child => child.label() == label)
    and node.tokens().all(token => token.label() == label)
}

pub type Call = push(Token) | finish

// A node labeled final never changes, whatever comes next and whether or not it's accepted. Its
// children and tokens have the same ids, and are final too, so they don't change either.
pub fn stays_if_final(take completer: Completer, id: Int, calls: [Call]) -> Bool {
  claim result

  spec start = completer
  before = completer.snapshot()
  was = before.node(id) else return true
  if was.label() != :final { return true }

  for call in calls {
    invariant completer.continues(start)

    match call {
      :push(token) => completer.push(token.kind, token.text) catch _ {}
      :finish => completer.finish() catch _ {}
    }
  }

  after = completer.snapshot()
  now = after.node(id) else return false
  is_unchanged(was, now)
}

pub type TextCall = feed(Text) | take_back(Size) | finish

// The same goes for raw text, where a final node also keeps its span.
pub fn stays_if_final_in_text(take input: TextCompleter, id: Int, calls: [TextCall]) -> Bool {
  claim result

  spec start = input
  before = input.snapshot()
  was = before.node(id) else return true
  if was.label() != :final { return true }

  for call in calls {
    invariant input.continues(start)

    match call {
      :feed(chunk) => input.feed(chunk) catch _ {}
      :take_back(count) => input.take_back(count) catch _ {}
      :finish => input.finish() catch _ {}
    }
  }

  after = input.snapshot()
  now = after.node(id) else return false
  proof if before.spans is some(earlier) and after.spans is some(later) {
    span_is_kept(start.spans, earlier, before.final_count(), start_of(before.entries(), id), id)
    span_is_kept(start.spans, later, before.final_count(), start_of(before.entries(), id), id)
  }

  is_unchanged(was, now) and now.span() == was.span()
}

fn is_unchanged(was: Node, now: Node) -> Bool {
  spec before = was.snapshot
  spec after = now.snapshot
  spec id = was.id

  proved require now.id == was.id and was.id < was.snapshot.finals.items.size
  proved require identical(now.snapshot.grammar, was.snapshot.grammar)
  proved require was.snapshot.finals.items.is_prefix_of(now.snapshot.finals.items)

  claim result

  prove after.entries()[..id + 1] == before.entries()[..id + 1]
  prove after.entries()[id] == before.entries()[id]
  now.label() == :final
    and now.name() == was.name()
    and now.token_text() == was.token_text()
    and ids(now.children()) == ids(was.children())
    and ids(now.tokens()) == ids(was.tokens())
}

fn ids(nodes: [Node]) -> List<Size> { nodes.map(node => node.id) }
