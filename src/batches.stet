// Recorded feature rows, held in blocks.
import ./blocks { Block }
import ./slots { Key }
import ./trees { FeatureCount }

pub type Batch {
  pub readonly width: FeatureCount,
  pub readonly row_count: Size = 0,
  pub readonly blocks: List<Block> = [],
}

// `keys` has one row after another.
pub fn Batch.new(width: FeatureCount, keys: [Key]) -> Batch {
  require keys.size % width == 0

  Batch {
    width,
    row_count: keys.size / width,
    blocks: keys.chunks(blocks.capacity(width) * width).map(part => Block(width, part)),
  }
}

pub fn Batch.push(edit self, take block: Block) {
  require block.width == @width

  @row_count += block.row_count
  @blocks.push(block)
}

// The keys of at most `count` rows, one row after another. They're evenly spaced, since a
// recording's start may not be like the rest.
pub fn Batch.sample(self, count: Size) -> List<Key> {
  kept = min(count, @row_count)
  var keys = List<Key>(), at = 0, first_row = 0
  for index in 0..kept {
    row = index * @row_count / kept
    while row >= first_row + @blocks[at].row_count {
      first_row += @blocks[at].row_count
      at += 1
    }

    for feature in 0..@width { keys.push(@blocks[at].key(row - first_row, feature)) }
  }

  keys
}
