// Reads every short decimal as a row's field, and compares it with std's reading. The fast reader
// is proved to take no other fields, and to ignore what comes before one.
import parallel
import /src/rows
import /src/slots

// The fields with this sign and this many digits, from `first` up to `end`. A `point` that's past
// the last digit's end stands for none.
data Run { sign: Text, digit_count: Size, point: Size, first: Size, end: Size }

const run_size = 100_000

fn all_runs() -> List<Run> {
  var runs = List<Run>()
  for sign in ["", "-"] {
    for digit_count in 1..=8 {
      count = 10.pow(digit_count)
      for point in 0..=digit_count + 1 {
        if digit_count == 8 and point <= digit_count { continue }
        for first in 0..count by run_size {
          runs.push(Run { sign, digit_count, point, first, end: min(first + run_size, count) })
        }
      }
    }
  }

  runs
}

// The fast reader only takes a field that ends 8 bytes or more into the text.
fn Run.text(self) -> Text {
  var text = "12345678\n"
  for number in @first..@end {
    digits = number.zero_pad(@digit_count)
    text.add(@sign)
    text.add(digits[..min(@point, @digit_count)])
    if @point <= @digit_count { text.add(".{digits[@point..]}") }
    text.push('\n')
  }

  text
}

fn Run.first_misread(self) -> Text? {
  text = @text()
  keys = rows.parse(text, first_line: 1, feature_count: 1) catch bad {
    return text.lines()[bad.line - 1]
  }

  for index, field in text.lines() {
    if field.to_f32().map(slots.key_of) != keys[index] { return field }
  }

  none
}

fn main() -> u8 {
  misread = parallel.map(all_runs(), run => run.first_misread()).filter_map(field => field)
  for field in misread.first_items(10) { Log.line("{field} is misread") }
  u8(Int(not misread.is_empty()))
}
