fn contents(list: SharedList<Int>) -> List<Int> { List.filled_by(list.count(), i => list.at(i)) }

test "a copy and its original grow apart, on either side of a chunk's or a block's end" {
  shared_count = each(1, chunk_size, 3 * chunk_size, block_size, 2 * block_size) + each(-1..=2)
  common = List.filled_by(shared_count, i => i)
  var original = SharedList<Int>.new()
  for item in common { original.push(item) }

  var other = copy original
  for _ in 0..2 * chunk_size {
    original.push(-1)
    other.push(-2)
  }

  expect contents(original) == common + List.filled(2 * chunk_size, -1)
  expect contents(other) == common + List.filled(2 * chunk_size, -2)
  expect other.list_from(0) == contents(other)
}

fn counting_to(count: Size) -> SharedList<Int> {
  var list = SharedList<Int>.new()
  for item in 0..count { list.push(item) }
  list
}

test "the items are listed from any start" {
  count = each(1, chunk_size, block_size, block_size + 2 * chunk_size) + each(-1..=1)
  list = counting_to(count)
  for start in [0, 1, chunk_size - 1, chunk_size, block_size - 1, block_size + 1, count] {
    expect list.list_from(start) == if start <= count { copy contents(list)[start..] } else { none }
  }
}

test "a copy shrinks past a chunk's or a block's start and grows again, apart from its original" {
  kept_count = each(1, chunk_size, block_size) + each(-1..=1)
  original = counting_to(kept_count + 2 * chunk_size)
  var other = copy original
  for item in reverse kept_count..original.count() { expect other.pop() == item }
  other.append(List.filled(2 * chunk_size, -1))

  expect contents(other) == contents(counting_to(kept_count)) + List.filled(2 * chunk_size, -1)
  expect contents(original) == List.filled_by(kept_count + 2 * chunk_size, i => i)
}

test "an empty list has nothing to pop" {
  var list = counting_to(0)
  expect list.pop() is none
}
