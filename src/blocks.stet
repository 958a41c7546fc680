// A run of rows, arranged for the layouts to walk together.
import ./slots { Key, lanes }
import ./trees { FeatureCount }

// Fewer rows than this are quicker to walk one at a time than in a tile that's mostly empty.
pub const min_tiled_rows = lanes / 4

// Many rows are held in tiles of `lanes` rows. A tile has a column of keys for each feature, and
// the last tile is filled up with missing values. A few rows are just held one after another.
pub type Block {
  pub readonly feature_count: FeatureCount,
  pub readonly row_count: RowCount,
  pub readonly keys: List<Key>,
} where keys.size == height_for(row_count) * feature_count

pub type RowCount = Int where 1 <= it <= 4096

// The most rows that a block should have. Its keys then stay in a core's cache from one tree to the
// next, unless a single tile is too large for that.
pub fn capacity(feature_count: FeatureCount) -> RowCount {
  ((1 << 20) / (feature_count * lanes)).clamp(1, 64) * lanes
}

// The keys of the row in one of a tile's lanes.
pub spec fn row_in(tile: [Key], lane: Int) -> [Key] {
  opaque

  require 0 <= lane < lanes
  claim result.size == tile.size / lanes
  claim every feature in 0..result.size { result[feature] == tile[feature * lanes + lane] }

  range_list(0, tile.size / lanes).map(feature => tile[feature * lanes + lane])
}

// The keys of one of the block's rows, or of one that fills up its last tile.
pub spec fn Block.keys_of(self, row: Int) -> [Key] {
  opaque

  require 0 <= row < @height()
  claim result.size == @feature_count

  if @is_tiled() {
    row_in(@keys.chunk(row / lanes, lanes * @feature_count), row % lanes)
  } else {
    @keys.chunk(row, @feature_count)
  }
}

pub spec fn Block.rows(self) -> [[Key]] {
  claim result.size == @row_count
  claim every row in 0..@row_count { result[row] == @keys_of(row) }

  range_list(0, @row_count).map(row => @keys_of(row))
}

// `keys` has one row after another.
pub fn Block.new(feature_count: FeatureCount, keys: [Key]) -> Block {
  require keys.size % feature_count == 0, 1 <= keys.size / feature_count <= capacity(feature_count)
  claim result.feature_count == feature_count and result.row_count == keys.size / feature_count
  claim every row in 0..result.row_count { result.keys_of(row) == keys.chunk(row, feature_count) }

  row_count = keys.size / feature_count
  if row_count < min_tiled_rows { return Block { feature_count, row_count, keys } }

  var tiles = List.filled(height_for(row_count) * feature_count, Key(0))
  for row in 0..row_count {
    invariant every done in 0..row {
      row_in(tiles.chunk(done / lanes, lanes * feature_count), done % lanes)
        == keys.chunk(done, feature_count)
    }

    put_row(
      edit tiles.chunk(row / lanes, lanes * feature_count),
      row % lanes,
      keys.chunk(row, feature_count),
    )
  }

  Block { feature_count, row_count, keys: tiles }
}

// The same, from each row's key for each feature. It goes down a tile's columns in turn, which is
// far quicker for wide rows that come from other tiles.
pub inline fn Block.of(
  feature_count: FeatureCount,
  row_count: RowCount,
  key_at: pure fn(Size, Size) -> Key,
) -> Block {
  var block = Block {
    feature_count,
    row_count,
    keys: List.filled(height_for(row_count) * feature_count, Key(0)),
  }

  for first in 0..row_count by lanes {
    for feature in 0..feature_count {
      for row in first..min(first + lanes, row_count) {
        at = block.start_of(row) + feature * block.spacing()
        block.keys[at] = key_at(row, feature)
      }
    }
  }

  block
}

inline fn put_row(edit tile: [Key], lane: Size, row: [Key]) {
  proved require lane < lanes, tile.size == lanes * row.size
  claim row_in(tile, lane) == row
  claim every other in 0..lane { row_in(tile, other) == row_in(old tile, other) }

  for feature, key in row { tile[feature * lanes + lane] = key }
}

fn height_for(row_count: RowCount) -> Size {
  if row_count < min_tiled_rows { row_count } else { row_count.round_up(lanes) }
}

// The number of rows, with those that fill up the last tile.
pub fn Block.height(self) -> Size { height_for(@row_count) }

pub fn Block.is_tiled(self) -> Bool { @row_count >= min_tiled_rows }

pub fn Block.tile_count(self) -> Size { @height() / lanes }

pub inline fn Block.tile(self, index: Size) -> [Key] {
  proved require index < @tile_count()
  claim result.size == lanes * @feature_count
  claim every lane in 0..lanes { row_in(result, lane) == @keys_of(index * lanes + lane) }
  claim never panics

  @keys.chunk(index, lanes * @feature_count)
}

pub inline fn Block.row_keys(self, row: Size) -> [Key] {
  proved require not @is_tiled(), row < @row_count
  claim result == @keys_of(row)
  claim never panics

  @keys.chunk(row, @feature_count)
}

// A bit for each of a tile's rows, leaving out those that only fill it up.
pub inline fn Block.rows_in(self, tile: Size) -> u64 {
  proved require tile * lanes < @row_count
  claim every lane in 0..lanes { has_bit(result, lane) == (tile * lanes + lane < @row_count) }

  u64.max_value() >> max((tile + 1) * lanes - @row_count, 0)
}

// Where a row's first key is.
inline fn Block.start_of(self, row: Size) -> Size {
  if @is_tiled() {
    row / lanes * lanes * @feature_count + row % lanes
  } else {
    row * @feature_count
  }
}

// How far apart a row's keys are.
inline fn Block.spacing(self) -> Size {
  if @is_tiled() { lanes } else { 1 }
}

// Whether a row's keys are this far apart, from the start of `keys`.
pub spec fn starts_row(keys: [Key], spacing: Int, row: [Key]) -> Bool {
  every feature in 0..row.size { keys.get(feature * spacing) == row[feature] }
}

pub inline fn Block.key(self, row: Size, feature: Size) -> Key {
  claim if row < @row_count and feature < @feature_count { result == @keys_of(row)[feature] }

  @keys[@start_of(row) + feature * @spacing()]
}

// A missing feature is NaN.
pub fn Block.value(self, row: Size, feature: Size) -> F32 {
  require row < @row_count, feature < @feature_count

  slots.value_of(@key(row, feature))
}
