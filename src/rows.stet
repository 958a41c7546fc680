// Reads rows of CSV, and their header. README.md describes them.
import masks
import ./columns { BadName, Columns }
import ./inputs { BadLine }
import ./slots { Key, key_of }
import ./trees { FeatureCount }

// What can be wrong with a line. Fields are numbered from 1.
type Problem =
  | cr_in_header
  | bad_name(BadName)
  | unlike_model(found: Size, expected: Size)
  | unlike_header(found: Size, expected: Size)
  | bad_field(number: Size)

fn Problem.on(self, line: Int) -> BadLine {
  message: Text = match self {
    :cr_in_header => "the header has a CR in it, and lines must end in LF or CRLF"
    :bad_name(bad) => "{bad}"
    :unlike_model(found, expected) =>
      "the row has {found.with_noun("field", "fields")}, but the model needs {expected}"
    :unlike_header(found, expected) =>
      "the row has {found.with_noun("field", "fields")}, but the header has {expected}"
    :bad_field(number) => "field {number} isn't a 32-bit float"
  }

  BadLine { line, message }
}

const powers_of_ten: [F32; 8] = [1.0, 1e1, 1e2, 1e3, 1e4, 1e5, 1e6, 1e7]

// Times a byte, this has that byte in each of its eight.
const each_byte: u64 = 0x0101_0101_0101_0101

// Finds the model's names in the file's first line. With no names, there are no columns to find.
pub fn parse_header(line: [u8], names: [List<u8>]) -> Columns? fails BadLine {
  header = line.strip_suffix("\r") else line

  // Lines that end in a bare CR would all be taken as the header.
  if header.has('\r') { fail Problem.cr_in_header.on(1) }
  if names.is_empty() { return none }

  Columns(header.split(',').list(), names) catch bad { fail Problem.bad_name(bad).on(1) }
}

// Returns the keys of each line in turn. The text starts on the file's line `first_line`, and every
// line has to end with a line feed.
pub simd fn parse(text: [u8], first_line: Int, feature_count: FeatureCount) -> List<Key>
    fails BadLine {
  require text.ends_with("\n")

  var keys = List<Key>(), line_start = 0, field_start = 0, line_count = 0
  for at in 0..text.size by 64 {
    var ends = field_ends(text[at..])
    while ends != 0 {
      end = at + masks.first_set_bit(ends)
      ends = masks.clear_first_set_bit(ends)
      value = short_decimal(text, field_start, end)
        else parse_value(text[field_start..end])
        else fail diagnose(text[line_start..], first_line + line_count, feature_count)
      keys.push(key_of(value))
      field_start = end + 1
      if text[end] == '\n' {
        if keys.size != (line_count + 1) * feature_count {
          fail diagnose(text[line_start..], first_line + line_count, feature_count)
        }

        line_count += 1
        line_start = field_start
      }
    }
  }

  keys
}

// The same for lines that follow a header. Only the features' fields are read, in the model's
// order.
pub fn parse_named(text: [u8], first_line: Int, columns: Columns) -> List<Key> fails BadLine {
  require text.ends_with("\n")

  var keys = List<Key>()
  for index, line in text[..text.size - 1].split('\n').list() {
    keys.append(pick(line.split(',').list(), columns) catch problem {
      fail problem.on(first_line + index)
    })
  }

  keys
}

fn pick(fields: [[u8]], columns: Columns) -> List<Key> fails Problem {
  claim succeeds
    == (fields.size == columns.count
      and every at in columns.positions { parse_value(fields[at]) is not none })
  claim if succeeds {
    result.size == columns.positions.size and every feature, at in columns.positions {
      parse_value(fields[at]) is some(value) and result[feature] == key_of(value)
    }
  }

  if fields.size != columns.count { fail Problem.unlike_header(fields.size, columns.count) }

  columns.positions.map(at => key_of(parse_value(fields[at]) else fail Problem.bad_field(at + 1)))
}

// Two rows that have the same field under each needed name are read alike, wherever those columns
// are, and whatever the others hold.
pub proof fn only_names_matter(
  names: [List<u8>],
  header: [[u8]],
  fields: [[u8]],
  other_header: [[u8]],
  other_fields: [[u8]],
) {
  require fields.size == header.size, other_fields.size == other_header.size
  require every at, name in header {
    every other, other_name in other_header {
      if name == other_name and names.any(needed => needed == name) {
        fields[at] == other_fields[other]
      }
    }
  }

  claim if Columns(header, names) returns first
      and Columns(other_header, names) returns second
      and pick(fields, first) returns keys {
    pick(other_fields, second) == keys
  }
}

// A bit for each comma and line feed in the first 64 bytes.
inline fn field_ends(text: [u8]) -> u64 {
  if text.size >= 64 {
    return masks.bitmask_x64(k => (text[k] == ',') | (text[k] == '\n'))
  }

  var ends: u64 = 0
  for k, byte in text {
    if byte is ',' | '\n' { ends |= u64(1) << k }
  }

  ends
}

// What's wrong with the first line of the text, which is known to be bad.
fn diagnose(text: [u8], line: Int, feature_count: FeatureCount) -> BadLine {
  fields = text.cut('\n').0.split(',').list()
  if fields.size != feature_count {
    return Problem.unlike_model(fields.size, feature_count).on(line)
  }

  bad = fields.find_where(field => parse_value(field) is none) else panic("the line is bad")
  Problem.bad_field(bad + 1).on(line)
}

fn parse_value(padded: [u8]) -> F32? {
  field = padded.trim()
  if field.is_empty() { return F32.nan() }
  field.to_f32() else field.to_inf_or_nan().map(special => F32(special))
}

// Reads the commonest fields as `parse_value` would, with no branch on their length. After any
// minus sign, they have up to 8 bytes of digits, which may have a point between them.
inline fn short_decimal(text: [u8], start: Size, end: Size) -> F32? {
  require start <= end < text.size
  tested claim if result is not none { identical(parse_value(text[start..end]), result) }

  // It reads nothing but short decimals, and test/decimals.stet tries every one of those.
  claim if result is not none { is_short_decimal(text[start..end]) }

  is_negative = text[start] == '-'
  size = end - start - Int(is_negative)
  if not 1 <= size <= 8 or end < 8 { return none }

  word = text.load_le64(end - 8)
  prove every k in 0..8 { byte_of(word, k) == text[end - 8 + k] }
  magnitude = try unsigned_decimal(word, size)
  prove every at in end - size..end { text[at] == byte_of(word, at - end + 8) }
  F32.from_bits(magnitude.bits() | (u32(Int(is_negative)) << 31))
}

// After any minus sign, up to 8 digits, one of which may be a point unless it's the only one.
spec fn is_short_decimal(field: [u8]) -> Bool {
  digits = if field.first() == '-' { field[1..] } else { field }
  1 <= digits.size <= 8 and every at, byte in digits {
    byte.is_digit() or (byte == '.' and digits.size > 1 and not digits[..at].has('.'))
  }
}

spec fn byte_of(word: u64, at: Int) -> u8 {
  require 0 <= at < 8

  u8((word >> (8 * at)) & 0xff)
}

// Reads the last `size` bytes of a word, whose first byte is its lowest.
inline fn unsigned_decimal(word: u64, size: Int) -> F32? {
  require 1 <= size <= 8
  claim if result is not none {
    every at in 0..8 {
      at < 8 - size or byte_of(word, at).is_digit() or (byte_of(word, at) == '.' and size > 1)
    }
  }

  claim if result is not none {
    every b in 0..8 {
      every a in 0..8 {
        not (8 - size <= a < b and byte_of(word, a) == '.' and byte_of(word, b) == '.')
      }
    }
  }

  // Each byte becomes its digit, and the last is the highest. Those before the field become 0.
  bytes = (word ^ (each_byte * '0')) & (u64.max_value() <<% (64 - 8 * size))

  // Of a digit and a point, only a point has this bit. The digits before it move up into its place.
  point = (bytes >> 4) & each_byte
  has_point = u64(Int(point != 0))
  before = point - has_point
  digits = (bytes & ~(before | (point * 0xff))) | ((bytes & before) <<% 8)
  is_valid = ((digits | (digits +% each_byte * 6)) & (each_byte * 0xf0) == 0)
    & (point & before == 0)
    & (bytes & (point * 0xff) == point * ('.' ^ '0'))
    & (size > Int(has_point))
  if not is_valid { return none }

  // With a point there are at most 7 digits, so both numbers are exact, and it's rounded only once.
  places = (point.leading_zeros() / 8) % 8
  F32(number_from(digits)) / powers_of_ten[places]
}

// The bytes before a field make no difference, so it's enough to try each field after any one text.
pub proof fn earlier_bytes_are_ignored(a: u64, b: u64, size: Int) {
  require 1 <= size <= 8, a >> (64 - 8 * size) == b >> (64 - 8 * size)
  claim identical(unsigned_decimal(a, size), unsigned_decimal(b, size))

  prove (a ^ (each_byte * '0')) & (u64.max_value() <<% (64 - 8 * size))
    == (b ^ (each_byte * '0')) & (u64.max_value() <<% (64 - 8 * size))
}

// Joins 8 digits in pairs, then in fours, and then all together. The first is in the lowest byte.
inline fn number_from(digits: u64) -> u32 {
  pairs = ((digits *% (10 << 8 | 1)) >> 8) & 0x00ff_00ff_00ff_00ff
  fours = ((pairs *% (100 << 16 | 1)) >> 16) & 0x0000_ffff_0000_ffff
  u32((fours *% (10_000 << 32 | 1)) >> 32)
}
