// A list that only grows, and whose copies share nearly all of their items. It lets each snapshot
// own every final node without copying them all.

// A copy duplicates up to this many items. While it's alive, the original also has to duplicate its
// list of chunks when it next fills one, so smaller isn't always faster.
const chunk_size = 256

pub type SharedList<T: Owned + Copy> {
  chunks: Frozen<List<Frozen<List<T>>>>,
  tail: List<T>,
  pub readonly items: ProofOnly<List<T>> = proof_only([]),
}
  claim @tail.size <= chunk_size and every chunk in @chunks { chunk.size == chunk_size }
  claim @items.size == @chunks.size * chunk_size + @tail.size and @items.size <= 1 << 56
  claim every i in 0..@chunks.size * chunk_size {
    identical(@items[i], @chunks[i / chunk_size][i % chunk_size])
  }
  claim identical(@items[@chunks.size * chunk_size..], @tail)

pub fn SharedList.new() -> SharedList<T> { SharedList { chunks: Frozen.of([]), tail: [] } }

pub fn SharedList.count(self) -> Size { @chunks.size * chunk_size + @tail.size }

pub fn SharedList.at(self, index: Size) -> read T {
  proved require index < @items.size

  claim identical(result, @items[index])

  chunk = index / chunk_size
  if chunk < @chunks.size {
    @chunks[chunk][index % chunk_size]
  } else {
    @tail[index - @chunks.size * chunk_size]
  }
}

pub fn SharedList.push(edit self, take item: T) {
  proved require @items.size < 1 << 56

  claim identical(@items, old @items + [old item])

  if @tail.size == chunk_size {
    full = Frozen.of(replace(edit @tail, []))
    @chunks.edit_value(chunks => chunks.push(full))
  }

  @items = proof_only(@items + [item])
  @tail.push(item)
}

pub fn SharedList.append(edit self, take more: List<T>) {
  proved require @items.size + more.size <= 1 << 56

  claim identical(@items, old @items + old more)

  for item in take more { @push(item) }
}
