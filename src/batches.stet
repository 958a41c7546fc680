// Recorded feature rows, held one after another in a single list.
import ./trees { FeatureCount }

// A missing feature is held as NaN.
pub type Batch {
  pub readonly width: FeatureCount,
  pub readonly row_count: Size = 0,
  pub readonly values: List<F32> = [],
} where values.size == row_count * width

// Fields are numbered from 1.
pub type BadRow = wrong_width(found: Size, expected: Size) | bad_field(number: Size)

BadRow is Shown {
  fn text(self) -> Text {
    match self {
      :wrong_width(found, expected) =>
        "the row has {found.with_noun("field", "fields")}, but the model needs {expected}"
      :bad_field(number) => "field {number} isn't a 32-bit float"
    }
  }
}

pub fn Batch.new(width: FeatureCount) -> Batch { Batch { width } }

pub inline fn Batch.row(self, index: Size) -> [F32] {
  require index < @row_count
  claim result.size == @width

  @values[index * @width..(index + 1) * @width]
}

pub fn Batch.push(edit self, row: [F32]) {
  require row.size == @width

  @values.extend(row)
  @row_count += 1
}

// Adds a line of values with commas between them.
pub fn Batch.push_line(edit self, line: [u8]) fails BadRow {
  fields = line.split(',').list()
  if fields.size != @width { fail :wrong_width(fields.size, @width) }

  var row = List<F32>()
  for index, field in fields {
    row.push(parse_value(field.trim()) else fail :bad_field(index + 1))
  }

  @push(row)
}

// Copies the rows into batches of `size`. The last may be smaller.
pub fn Batch.split(self, size: Size) -> List<Batch> {
  require size >= 1

  List.filled_by(@row_count.ceil_div(size), index => {
    start = index * size
    row_count = min(size, @row_count - start)
    Batch {
      width: @width,
      row_count,
      values: @values[start * @width..(start + row_count) * @width],
    }
  })
}

// At most `count` of the rows, evenly spaced, since a recording's start may not be like the rest.
pub fn Batch.sample(self, count: Size) -> Batch {
  kept = min(count, @row_count)
  var sampled = Batch(@width)
  for index in 0..kept { sampled.push(@row(index * @row_count / kept)) }
  sampled
}

fn parse_value(field: [u8]) -> F32? {
  if field.is_empty() { return F32.nan() }
  field.to_f32() else field.to_inf_or_nan().map(special => F32(special))
}
