// A run of rows, arranged for the layouts to walk together.
import ./slots { Key, lanes }
import ./trees { FeatureCount }

// Fewer rows than this are quicker to walk one at a time than in a tile that's mostly empty.
const min_tiled_rows = lanes / 4

// Many rows are held in tiles of `lanes` rows. A tile has a column of keys for each feature, and
// the last tile is filled up with missing values. A few rows are just held one after another.
pub type Block {
  pub readonly width: FeatureCount,
  pub readonly row_count: RowCount,
  pub readonly keys: List<Key>,
} where keys.size == height_for(row_count) * width

pub type RowCount = Int where 1 <= it <= 4096

// The most rows that a block should have. Its keys then stay in a core's cache from one tree to the
// next, unless a single tile is too large for that.
pub fn capacity(width: FeatureCount) -> RowCount {
  ((1 << 20) / (width * lanes)).clamp(1, 64) * lanes
}

// `keys` has one row after another.
pub fn Block.new(width: FeatureCount, keys: [Key]) -> Block {
  require keys.size % width == 0, 1 <= keys.size / width <= capacity(width)

  row_count = keys.size / width
  if row_count < min_tiled_rows { return Block { width, row_count, keys } }

  var tiles = List.filled(height_for(row_count) * width, Key(0))
  for row in 0..row_count {
    edit tile = tiles.chunk(row / lanes, lanes * width)
    for feature, key in keys.chunk(row, width) { tile[feature * lanes + row % lanes] = key }
  }

  Block { width, row_count, keys: tiles }
}

fn height_for(row_count: RowCount) -> Size {
  if row_count < min_tiled_rows { row_count } else { row_count.round_up(lanes) }
}

// The number of rows, with those that fill up the last tile.
pub fn Block.height(self) -> Size { height_for(@row_count) }

pub fn Block.is_tiled(self) -> Bool { @row_count >= min_tiled_rows }

pub fn Block.tile_count(self) -> Size { @height() / lanes }

pub inline fn Block.tile(self, index: Size) -> [Key] { @keys.chunk(index, lanes * @width) }

// A bit for each of a tile's rows, leaving out those that only fill it up.
pub inline fn Block.rows_in(self, tile: Size) -> u64 {
  u64.max_value() >> max((tile + 1) * lanes - @row_count, 0)
}

// Where a row's first key is.
pub inline fn Block.start_of(self, row: Size) -> Size {
  if @is_tiled() { row / lanes * lanes * @width + row % lanes } else { row * @width }
}

// How far apart a row's keys are.
pub inline fn Block.spacing(self) -> Size {
  if @is_tiled() { lanes } else { 1 }
}

pub inline fn Block.key(self, row: Size, feature: Size) -> Key {
  @keys[@start_of(row) + feature * @spacing()]
}

// A missing feature is NaN.
pub fn Block.row(self, index: Size) -> List<F32> {
  require index < @row_count
  claim result.size == @width

  List.filled_by(@width, feature => slots.value_of(@key(index, feature)))
}
