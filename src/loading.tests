import random
import system { FakeDisk }
import ./slots

// Lines of one field, among which a blank one is a row too.
const fields: List<Text> = ["", " ", "7", "-2.5", "nan"]

test "a file has a row for each of its lines, however it starts and ends" (seed: u64)
    with Fs, Disk, FileInfo, FileControl = FakeDisk.new() {
  var rng = random.new(seed)
  count = [0, 0, 4095, 8191][rng.below(4)] + rng.below(3)
  lines = List.filled_by(count, _ => copy fields[rng.below(fields.size)])
  ending = ["\n", "\r\n"][rng.below(2)]

  // The last line needs no ending, unless there's nothing else to it.
  is_ended = lines.last() is some(last) and (last.is_empty() or rng.below(2) == 0)
  mark = byte_order_mark.repeat(rng.below(2))
  Fs.files["rows"] = concat([mark, lines.join(ending), ending.repeat(Int(is_ended))])

  expect read_rows(io.reader("rows"), 1).sample(count + 1)
    == lines.map(line => slots.key_of(line.to_f32() else F32.nan()))
}
