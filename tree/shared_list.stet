// A list that only grows, and whose copies share nearly all of their items. It lets each snapshot
// own every final node without copying them all.

// A copy duplicates up to this many items. While it's alive, the original also has to duplicate its
// list of chunks when it next fills one, so smaller isn't always faster.
const chunk_size = 256

pub type SharedList<T: Owned + Copy> { chunks: Frozen<List<Frozen<List<T>>>>, tail: List<T> }
  claim @tail.size <= chunk_size and every chunk in @chunks { chunk.size == chunk_size }

pub fn SharedList.new() -> SharedList<T> { SharedList { chunks: Frozen.of([]), tail: [] } }

pub fn SharedList.count(self) -> Size { @chunks.size * chunk_size + @tail.size }

pub fn SharedList.at(self, index: Size) -> read T {
  chunk = index / chunk_size
  if chunk < @chunks.size {
    @chunks[chunk][index % chunk_size]
  } else {
    @tail[index - @chunks.size * chunk_size]
  }
}

pub fn SharedList.push(edit self, take item: T) {
  claim @starts_with(old self)
  claim @count() == (old self).count() + 1 and identical(@at((old self).count()), old item)

  if @tail.size == chunk_size {
    full = Frozen.of(replace(edit @tail, []))
    @chunks.edit_value(chunks => chunks.push(full))
  }

  @tail.push(item)
}

pub spec fn SharedList.starts_with(self, earlier: SharedList<T>) -> Bool {
  earlier.count() <= @count() and every i in 0..earlier.count() { identical(@at(i), earlier.at(i)) }
}
