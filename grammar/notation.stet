// Reads a grammar as its author wrote it, and turns it into plain numbered rules. Each group of
// choices and each repetition becomes a helper rule, which has no node in a tree.
import ./bnf { Alternative, Bnf, Symbol, start_rule }
import ./errors { GrammarError, error_at }
import ./kinds { Kinds }
import ./words { Repetition, Word }

// Where a rule was written. A helper shares the name of the rule that it's part of.
pub data Origin { name: Frozen<Text>, offset: Size, is_helper: Bool }

// `kinds` and `origins` are indexed by the numbers that `bnf` uses.
pub type Definition {
  pub readonly bnf: Bnf,
  pub readonly kinds: Kinds,
  pub readonly origins: List<Origin>,
}
  claim @kinds.all.size == @bnf.kind_count and @origins.size == @bnf.rules.size

type Reader {
  text: Str,
  kinds: Kinds,
  bare_names: Map<Text, Symbol> = Map(),
  rules: List<List<Alternative>> = [],
  origins: List<Origin> = [],
}
  claim @origins.size == @rules.size

// A rule's body, or a parenthesis in it, that's being read. An item is what a ?, * or + would
// apply to.
type Group { offset: Size, alternatives: List<Alternative> = [], items: List<Item> = [] }
type Item { offset: Size, symbols: List<Symbol> }

// The result has only the rules that the first one uses, so that the rest can't cause a conflict.
pub fn read(text: Str, placeholders: [(Str, Str)]) -> Definition {
  var reader = Reader { text, kinds: Kinds.new() }
  for (name, placeholder) in placeholders {
    if reader.bare_names.has(name) {
      fail GrammarError { problem: :defined_twice(name), position: none }
    }

    kind = reader.kinds.add(name, placeholder)
    reader.bare_names[name] = :token(kind)
  }

  all_words = words.split(text)
  if all_words.first()?.meaning is not some(:definition(_)) {
    offset = all_words.first()?.offset else 0
    fail error_at(text, offset, :syntax("expected a rule's name, and then ="))
  }

  reader.declare_rules(all_words)
  bodies = all_words[1..].split_where(word => word.meaning is :definition(_))
  for rule, body in bodies { reader.read_body(rule, body) }
  reader.check_spellings(all_words)

  without_unused_rules(reader)
}

fn Reader.declare_rules(edit self, all_words: [Word]) {
  claim if succeeds {
    @rules.size == old @rules.size + all_words.count(word => word.meaning is :definition(_))
  }

  for word in all_words {
    :definition(name) = word.meaning else continue
    if @bare_names.has(name) { fail error_at(@text, word.offset, :defined_twice(name)) }
    @bare_names[name] = :rule(@rules.size)
    @rules.push([])
    @origins.push(Origin { name: Frozen.of(name), offset: word.offset, is_helper: false })
  }
}

// A keyword "string" beside a kind called string would silently be that kind.
fn Reader.check_spellings(self, all_words: [Word]) {
  var bare_kinds = Set<Text>()
  for word in all_words {
    if word.meaning is :name(name) and @bare_names.get(name) is some(:token(_)) {
      bare_kinds.add(name)
    }
  }

  for word in all_words {
    if word.meaning is :quoted(name) and bare_kinds.has(name) {
      fail error_at(@text, word.offset, :written_both_ways(name))
    }
  }
}

// This keeps its own stack of groups, so that no depth of parentheses can overflow the real one.
fn Reader.read_body(edit self, rule: Size, body: [Word]) {
  proved require rule < @rules.size

  claim @rules.size >= old @rules.size

  var group = Group { offset: @origins[rule].offset }, outer_groups = List<Group>()
  for word in body {
    offset = word.offset
    match word.meaning {
      :definition(_) => panic("a body ends before the next definition")
      :name(name) => {
        symbol = @bare_names.get(name) else fail error_at(@text, offset, :undefined(name))
        group.items.push(Item { offset, symbols: [symbol] })
      }
      :quoted(name) => group.items.push(Item { offset, symbols: [:token(@kinds.add(name, name))] })
      :repetition(repetition) => {
        item = group.items.pop() else fail @syntax_error(offset, "there's nothing here to repeat")
        group.items.push(@repeated(rule, item, repetition))
      }
      :bar => @end_alternative(edit group, offset)
      :open => outer_groups.push(replace(edit group, Group { offset }))
      :close => {
        outer = outer_groups.pop() else fail @syntax_error(offset, "this ) has no (")
        item = @close_group(rule, replace(edit group, outer), offset)
        group.items.push(item)
      }
    }
  }

  if not outer_groups.is_empty() { fail @syntax_error(group.offset, "this ( has no )") }
  @end_alternative(edit group, body.last()?.offset else group.offset)
  @rules[rule] = group.alternatives
}

// A blank alternative is refused, since a stray | would otherwise make its rule optional.
fn Reader.end_alternative(self, edit group: Group, offset: Size) {
  if group.items.is_empty() { fail @syntax_error(offset, "write () to match nothing") }
  group.alternatives.push(group.items.reversed().flat_map(item => item.symbols))
  group.items.clear()
}

fn Reader.close_group(edit self, rule: Size, take group: Group, closed_at: Size) -> Item {
  proved require rule < @rules.size

  claim @rules.size >= old @rules.size

  offset = group.offset
  if group.alternatives.is_empty() and group.items.is_empty() {
    return Item { offset, symbols: [] }
  }

  @end_alternative(edit group, closed_at)
  if group.alternatives is [only] { return Item { offset, symbols: only } }
  Item { offset, symbols: [@add_helper(rule, offset, group.alternatives)] }
}

fn Reader.repeated(edit self, rule: Size, item: Item, repetition: Repetition) -> Item {
  proved require rule < @rules.size

  claim @rules.size >= old @rules.size

  // A repeating helper ends with itself, and it's about to be given the next number.
  itself: List<Symbol> = if repetition is :optional { [] } else { [:rule(@rules.size)] }
  once_more = itself + item.symbols
  helper = @add_helper(rule, item.offset, [once_more, []])

  // A + has its item twice. The first gets a helper too, or each + around it would copy it again.
  whole = if repetition is :one_or_more {
    @add_helper(rule, item.offset, [once_more])
  } else {
    helper
  }

  Item { ..item, symbols: [whole] }
}

fn Reader.add_helper(
  edit self,
  rule: Size,
  offset: Size,
  take choices: List<Alternative>,
) -> Symbol {
  proved require rule < @rules.size

  claim @rules.size >= old @rules.size

  helper: Symbol = :rule(@rules.size)
  @rules.push(choices)
  @origins.push(Origin { name: @origins[rule].name, offset, is_helper: true })
  helper
}

fn Reader.syntax_error(self, offset: Size, message: Str) -> GrammarError {
  error_at(@text, offset, :syntax(message))
}

fn without_unused_rules(reader: Reader) -> Definition {
  proved require reader.rules.size > 0

  // allow(slow-guard): there's only one start to check
  is_used = bnf.mentions(reader.rules).reached([start_rule])
  var rules = List<List<Alternative>>(), origins = List<Origin>(), new_numbers = List<Size>()
  for rule, alternatives in reader.rules {
    new_numbers.push(rules.size)
    if is_used[rule] {
      rules.push(alternatives)
      origins.push(reader.origins[rule])
    }
  }

  for edit alternatives in rules {
    for edit symbols in alternatives {
      for edit symbol in symbols {
        if symbol is :rule(rule) {
          symbol = :rule(new_numbers.get(rule) else panic("each rule that's mentioned was added"))
        }
      }
    }
  }

  used =
    Bnf.checked(reader.kinds.all.size, rules) else panic("a used rule only mentions used rules")
  Definition { bnf: used, kinds: reader.kinds, origins }
}
