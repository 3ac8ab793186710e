fn contents(list: SharedList<Int>) -> List<Int> { List.filled_by(list.count(), i => list.at(i)) }

test "a copy and its original grow apart, on either side of a chunk's or a block's end" {
  shared_count = each(1, chunk_size, 3 * chunk_size, block_size, 2 * block_size) + each(-1..=2)
  common = List.filled_by(shared_count, i => i)
  var original = SharedList<Int>.new()
  for item in common { original.push(item) }

  var other = copy original
  for _ in 0..2 * chunk_size {
    original.push(-1)
    other.push(-2)
  }

  expect contents(original) == common + List.filled(2 * chunk_size, -1)
  expect contents(other) == common + List.filled(2 * chunk_size, -2)
  expect other.list() == contents(other)
}
