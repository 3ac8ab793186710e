// The kinds of token in a grammar, which are numbered in the order that they were added.

pub data Kind { name: Text, placeholder: Frozen<Text> }
pub data Token { kind: Text, text: Text }

pub type Kinds { pub readonly all: List<Kind> = [], numbers: Map<Text, Size> = Map() }
  claim every name, number in @numbers { number < @all.size and @all[number].name == name }
  claim every number, kind in @all { @numbers.get(kind.name) == number }

pub fn Kinds.new() -> Kinds { Kinds {} }

pub fn Kinds.number_of(self, name: Str) -> Size? {
  claim if result is some(number) { number < @all.size }
  claim every number, kind in @all { (result == number) == (kind.name == name) }

  @numbers.get(name)
}

// Returns the number of a kind of token. It's added, with this placeholder, if it's new.
pub fn Kinds.add(edit self, name: Str, placeholder: Str) -> Size {
  if @number_of(name) is some(known) { return known }
  number = @all.size
  @all.push(Kind { name, placeholder: Frozen.of(placeholder) })
  @numbers[name] = number
  number
}
