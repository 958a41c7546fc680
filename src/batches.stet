// Recorded feature rows, held in blocks.
import parallel
import random
import ./blocks { Block }
import ./slots { Key }
import ./trees { FeatureCount }

pub type Batch {
  pub readonly feature_count: FeatureCount,
  pub readonly row_count: Size = 0,
  pub readonly blocks: List<Block> = [],
}
  claim every block in @blocks { block.feature_count == @feature_count }
  claim @row_count == rows_of(@blocks).size

// The keys of each of these blocks' rows, in order.
pub spec fn rows_of(blocks: [Block]) -> [[Key]] { blocks.flat_map(block => block.rows()) }

pub spec fn Batch.rows(self) -> [[Key]] { rows_of(@blocks) }

// A block's rows come after those of the blocks before it.
pub proof fn block_follows(blocks: [Block], at: Int) {
  require 0 <= at < blocks.size
  claim rows_of(blocks[..at + 1]) == rows_of(blocks[..at]) + blocks[at].rows()
  claim rows_of(blocks[..at + 1]).is_prefix_of(rows_of(blocks))
}

// `keys` has one row after another.
pub fn Batch.new(feature_count: FeatureCount, keys: [Key]) -> Batch {
  require keys.size % feature_count == 0
  claim result.feature_count == feature_count and result.row_count == keys.size / feature_count
  claim every index, row in result.rows() { row == keys.chunk(index, feature_count) }

  row_count = keys.size / feature_count
  var batch = Batch { feature_count }
  while batch.row_count < row_count {
    first = copy batch.row_count
    end = min(first + blocks.capacity(feature_count), row_count)
    part = keys[first * feature_count..end * feature_count]
    block = Block(feature_count, part)

    batch.push(block)
  }

  batch
}

pub fn Batch.push(edit self, take block: Block) {
  require block.feature_count == @feature_count
  claim @rows() == (old self).rows() + block.rows()

  @row_count += block.row_count
  @blocks.push(block)
}

// The index of each block's first row, and last the number of rows.
pub fn Batch.block_starts(self) -> List<Size> {
  claim result.size == @blocks.size + 1
  claim every at, start in result { start == rows_of(@blocks[..at]).size }

  var starts: List<Size> = [0]
  for index, block in @blocks { starts.push(starts[index] + block.row_count) }

  starts
}

// A batch of the first rows. Even the smallest block has room for `lanes` of them.
pub fn Batch.first_rows(self, count: Size) -> Batch {
  require count <= min(@row_count, slots.lanes)

  @select(List.filled_by(count, row => Place { block: 0, row }), @all_features())
}

pub fn Batch.all_features(self) -> List<u32> {
  List.filled_by(@feature_count, feature => u32(feature))
}

// Where a row is in its batch.
pub data Place { block: Size, row: Size }

// At most `count` rows, in order. Each row is as likely to be chosen as any other, since a
// recording may drift, or have a pattern that evenly spaced rows would keep in step with. The
// choice is the same on every run.
pub fn Batch.sample(self, count: Size) -> List<Place> {
  var rng = random.new(0), places = List<Place>(), left = copy @row_count
  for index, block in @blocks {
    for row in 0..block.row_count {
      if rng.below(left) < count - places.size { places.push(Place { block: index, row }) }
      left -= 1
    }
  }

  places
}

// A batch of the rows at these places, with only these features.
pub fn Batch.select(self, places: [Place], features: [u32]) -> Batch {
  require 1 <= features.size <= @feature_count

  feature_count = features.size
  made = parallel.map(places.chunks(blocks.capacity(feature_count)).list(), part => {
    Block.of(feature_count, part.size, (row, kept) => {
      @blocks[part[row].block].key(part[row].row, features[kept])
    })
  })

  var batch = Batch { feature_count }
  for block in take made { batch.push(block) }
  batch
}
