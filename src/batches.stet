// Recorded feature rows, held in blocks.
import ./blocks { Block }
import ./slots { Key }
import ./trees { FeatureCount }

pub type Batch {
  pub readonly width: FeatureCount,
  pub readonly row_count: Size = 0,
  pub readonly blocks: List<Block> = [],
}

// Fields are numbered from 1.
pub type BadRow = wrong_width(found: Size, expected: Size) | bad_field(number: Size)

BadRow is Shown {
  fn text(self) -> Text {
    match self {
      :wrong_width(found, expected) =>
        "the row has {found.with_noun("field", "fields")}, but the model needs {expected}"
      :bad_field(number) => "field {number} isn't a 32-bit float"
    }
  }
}

// `keys` has one row after another.
pub fn Batch.new(width: FeatureCount, keys: [Key]) -> Batch {
  require keys.size % width == 0

  Batch {
    width,
    row_count: keys.size / width,
    blocks: keys.chunks(blocks.capacity(width) * width).map(part => Block(width, part)),
  }
}

// Adds the keys for a line of values with commas between them.
pub fn parse_row(line: [u8], width: FeatureCount, edit keys: List<Key>) fails BadRow {
  fields = line.split(',').list()
  if fields.size != width { fail :wrong_width(fields.size, width) }

  for index, field in fields {
    keys.push(slots.key_of(parse_value(field.trim()) else fail :bad_field(index + 1)))
  }
}

// The keys of at most `count` rows, one row after another. They're evenly spaced, since a
// recording's start may not be like the rest.
pub fn Batch.sample(self, count: Size) -> List<Key> {
  kept = min(count, @row_count)
  var keys = List<Key>(), at = 0, first_row = 0
  for index in 0..kept {
    row = index * @row_count / kept
    while row >= first_row + @blocks[at].row_count {
      first_row += @blocks[at].row_count
      at += 1
    }

    for feature in 0..@width { keys.push(@blocks[at].key(row - first_row, feature)) }
  }

  keys
}

fn parse_value(field: [u8]) -> F32? {
  if field.is_empty() { return F32.nan() }
  field.to_f32() else field.to_inf_or_nan().map(special => F32(special))
}
