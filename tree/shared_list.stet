// A list that only changes at its end, and whose copies share nearly all of their items. It lets
// each snapshot own every final node without copying them all.

// Items are frozen a chunk at a time, and chunks a block at a time. A copy duplicates at most one
// chunk's worth of items. While it's alive, the original has to duplicate a list to add to it, so
// the list that grows without limit is that of the blocks, which is short and seldom added to.
const chunk_size = 256
const chunks_per_block = 256
const block_size = chunk_size * chunks_per_block

type Chunk<T: Owned> = Frozen<List<T>>
type Block<T: Owned> = Frozen<List<Chunk<T>>>

// The items are those of the blocks, then those of the chunks, and then the tail.
pub type SharedList<T: Owned + Copy> {
  blocks: Frozen<List<Block<T>>>,
  chunks: Block<T>,
  tail: List<T>,
  pub readonly items: ProofOnly<List<T>> = proof_only([]),
}
  claim every block in @blocks {
    block.size == chunks_per_block and every chunk in block { chunk.size == chunk_size }
  }
  claim @chunks.size <= chunks_per_block and every chunk in @chunks { chunk.size == chunk_size }
  claim @tail.size <= chunk_size and @items.size <= 1 << 56
  claim @items.size == @blocks.size * block_size + @chunks.size * chunk_size + @tail.size
  claim every i in 0..@blocks.size * block_size {
    identical(@items[i], @blocks[i / block_size][i % block_size / chunk_size][i % chunk_size])
  }
  claim every i in @blocks.size * block_size..@items.size - @tail.size {
    identical(@items[i], @chunks[i % block_size / chunk_size][i % chunk_size])
  }
  claim identical(@items[@items.size - @tail.size..], @tail)

pub fn SharedList.new() -> SharedList<T> {
  SharedList { blocks: Frozen.of([]), chunks: Frozen.of([]), tail: [] }
}

pub fn SharedList.count(self) -> Size {
  @blocks.size * block_size + @chunks.size * chunk_size + @tail.size
}

pub fn SharedList.at(self, index: Size) -> read T {
  proved require index < @items.size

  claim identical(result, @items[index])

  tail_start = @count() - @tail.size
  if index >= tail_start { return @tail[index - tail_start] }

  block = index / block_size
  chunk = index % block_size / chunk_size
  if block < @blocks.size {
    @blocks[block][chunk][index % chunk_size]
  } else {
    @chunks[chunk][index % chunk_size]
  }
}

// Returns the items from `start` on, without visiting the others, or none if that's out of range.
pub fn SharedList.list_from(self, start: Int) -> List<T>? {
  claim if result is some(listed) { listed.size == @items.size - start }

  if not 0 <= start <= @count() { return none }

  var found = List<T>()
  tail_start = @count() - @tail.size
  for number in start / chunk_size..tail_start / chunk_size {
    invariant found.size == max(number * chunk_size - start, 0)

    block = @blocks.get(number / chunks_per_block) else @chunks
    found.extend(block[number % chunks_per_block][max(start - number * chunk_size, 0)..])
  }

  found.extend(@tail[max(start - tail_start, 0)..])
  found
}

pub fn SharedList.push(edit self, take item: T) {
  proved require @items.size < 1 << 56

  claim identical(@items, old @items + [old item])

  if @chunks.size == chunks_per_block {
    full = replace(edit @chunks, Frozen.of([]))
    @blocks.edit_value(blocks => blocks.push(full))
  }

  if @tail.size == chunk_size {
    full = Frozen.of(replace(edit @tail, []))
    @chunks.edit_value(chunks => chunks.push(full))
  }

  @items = proof_only(@items + [item])
  @tail.push(item)
}

pub fn SharedList.append(edit self, take more: List<T>) {
  proved require @items.size + more.size <= 1 << 56

  claim identical(@items, old @items + old more)

  for item in take more { @push(item) }
}

pub fn SharedList.pop(edit self) -> T? {
  claim identical(result, (old @items).last())
  claim identical(@items, (old @items)[..max(old @items.size - 1, 0)])

  if @count() == 0 { return none }

  if @tail.is_empty() {
    if @chunks.is_empty() {
      @chunks = @blocks[@blocks.size - 1]
      @blocks.edit_value(blocks => blocks.truncate(blocks.size - 1))
    }

    @tail = @chunks[@chunks.size - 1].value
    @chunks.edit_value(chunks => chunks.truncate(chunks.size - 1))
  }

  @items = proof_only(@items[..@items.size - 1])
  @tail.pop()
}
