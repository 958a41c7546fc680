import random
import system { FakeDisk }
import ./samples { keys_in }
import ./slots

// Lines of one field, among which a blank one is a row too.
const fields: List<Text> = ["", " ", "7", "-2.5", "nan"]

test "a file has a row for each of its lines, however it starts and ends" (seed: u64)
    with Fs, Disk, FileInfo, FileControl = FakeDisk.new() {
  var rng = random.new(seed)
  count = [0, 0, 4095, 8191][rng.below(4)] + rng.below(3)
  lines = List.filled_by(count, _ => copy fields[rng.below(fields.size)])
  ending = ["\n", "\r\n"][rng.below(2)]

  // The last line needs no ending, unless there's nothing else to it.
  is_ended = lines.last() is some(last) and (last.is_empty() or rng.below(2) == 0)
  mark = byte_order_mark.repeat(rng.below(2))
  Fs.files["rows"] = concat([mark, lines.join(ending), ending.repeat(Int(is_ended))])

  expect keys_in(read_rows(io.reader("rows"), 1))
    == lines.map(line => slots.key_of(line.to_f32() else F32.nan()))
}

test "only a byte-order mark at the very start of the file is skipped"
    with Fs, Disk, FileInfo, FileControl = FakeDisk.new() {
  Fs.files["rows"] = concat([byte_order_mark, byte_order_mark, "1\n"])
  expect read_rows(io.reader("rows"), 1) fails BadLine { line: 1, .. }

  Fs.files["rows"] = concat(["1\n", byte_order_mark, "1\n"])
  expect read_rows(io.reader("rows"), 1, each(false, true)) fails BadLine { line: 2, .. }
}

test "the order of named columns, and other columns among them, change no row" (seed: u64)
    with Fs, Disk, FileInfo, FileControl = FakeDisk.new() {
  var rng = random.new(seed)
  feature_count = 1 + rng.below(4)
  values = List.filled_by(rng.below(20), _ => {
    List.filled_by(feature_count, _ => copy fields[rng.below(fields.size)])
  })

  // A column whose number isn't a feature's is unused.
  var order = List.filled_by(feature_count + rng.below(4), column => column)
  rng.shuffle(edit order)
  junk = concat([`"x 1e99`, [0xff, 0]])
  var lines =
    [copy order.map(column => "f{min(column, feature_count)}").join(",").bytes] + List<List<u8>>()
  for row in values {
    lines.push(
      order.map(at => if at < feature_count { copy row[at].bytes } else { copy junk }).join(",")
    )
  }

  ending = ["\n", "\r\n"][rng.below(2)]
  Fs.files["rows"] = concat([lines.join(ending), ending])
  names = List.filled_by(feature_count, feature => "f{feature}".into_bytes())
  expect keys_in(read_rows(io.reader("rows"), feature_count, true, names))
    == values.flatten().map(field => slots.key_of(field.to_f32() else F32.nan()))
}

test "however its lines end, a file with a header is refused or has all of its rows"
    with Fs, Disk, FileInfo, FileControl = FakeDisk.new() {
  row_count = each(0..4)
  var text = each("", byte_order_mark) + each("a,b", "b,a"), has_bare_cr = false
  for _ in 0..row_count {
    ending = each("\n", "\r\n", "\r")
    has_bare_cr = has_bare_cr or ending == "\r"
    text.add("{ending}1,2")
  }

  Fs.files["rows"] = concat([text, each("", "\n", "\r\n", "\r")])
  names = List.filled(each(0, 1), copy "a".bytes)
  feature_count = if names.is_empty() { 2 } else { 1 }
  if has_bare_cr {
    expect read_rows(io.reader("rows"), feature_count, true, names) fails _
  } else {
    expect read_rows(io.reader("rows"), feature_count, true, names).row_count == row_count
  }
}
