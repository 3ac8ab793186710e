// Sets of kinds of token that are quick to compare. Unlike a BitSet, one stores only the blocks of
// bits that it uses, since a grammar with many keywords has a great many sets of just one kind.

// The blocks are in order.
pub type KindSet { blocks: List<Block> }

// Bit n stands for the kind 64 * number + n.
type Block { number: Size, bits: u64 }

pub fn KindSet.of(kinds: [Size]) -> KindSet {
  var blocks = List<Block>()
  for kind in kinds.sorted() {
    if edit blocks.last() is some(last) and last.number == kind / 64 {
      last.bits |= bit(kind)
    } else {
      blocks.push(Block { number: kind / 64, bits: bit(kind) })
    }
  }

  KindSet { blocks }
}

pub fn KindSet.count(self) -> Int { @blocks.sum(block => block.bits.count_ones()) }

pub fn KindSet.has(self, kind: Size) -> Bool { (@bits_of(kind / 64) & bit(kind)) != 0 }

pub fn KindSet.overlaps(self, other: KindSet) -> Bool {
  if @blocks.size <= other.blocks.size { other.has_any(@blocks) } else { @has_any(other.blocks) }
}

// Returns the kinds that are in both, in order.
pub fn KindSet.shared_with(self, other: KindSet) -> List<Size> {
  if @blocks.size <= other.blocks.size { other.among(@blocks) } else { @among(other.blocks) }
}

fn KindSet.has_any(self, blocks: [Block]) -> Bool {
  blocks.any(block => (block.bits & @bits_of(block.number)) != 0)
}

fn KindSet.among(self, blocks: [Block]) -> List<Size> {
  var kinds = List<Size>()
  for block in blocks {
    var bits = block.bits & @bits_of(block.number)
    while bits != 0 {
      kinds.push(Size.of(64 * block.number + bits.trailing_zeros()) else panic("a bit is a kind"))
      bits &= bits - 1
    }
  }

  kinds
}

fn KindSet.bits_of(self, number: Size) -> u64 {
  at = @blocks.partition_point(earlier => earlier.number < number)
  if @blocks.get(at) is some(block) and block.number == number { block.bits } else { 0 }
}

fn bit(kind: Size) -> u64 { u64(1) << (kind % 64) }
