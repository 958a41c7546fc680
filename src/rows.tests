import random

fn read(feature_count: FeatureCount, lines: [Str]) -> List<F32> fails BadLine {
  parse(lines.join("\n") + "\n", 1, feature_count).map(slots.value_of)
}

test "reads numbers, with or without spaces around them" {
  expect read(3, ["1,-2.5,3e2", " 4 ,\tinf,-inf\r"])
    == [1.0, -2.5, 300.0, 4.0, F32.infinity(), -F32.infinity()]
}

test "an empty field and NaN are both missing" {
  expect read(4, [", ,nan,NaN"]).count(value => value.is_nan()) == 4
  expect read(1, [""])[0].is_nan()
}

test "a row with too few or too many fields, or with one that isn't a float, is rejected" {
  expect read(2, ["1"]) fails bad and bad == Problem.unlike_model(1, 2).on(1)
  expect read(2, [""]) fails bad and bad == Problem.unlike_model(1, 2).on(1)
  expect read(2, ["1,2,"]) fails bad and bad == Problem.unlike_model(3, 2).on(1)
  expect read(2, ["1,{each("age", "1e39", "1 2")}"]) fails bad and bad == Problem.bad_field(2).on(1)
}

// A line at a time, with none of the fast code.
fn plain_parse(text: Str, feature_count: FeatureCount) -> List<Key> fails BadLine {
  var keys = List<Key>()
  for index, line in text.lines() {
    fields = line.split(',').list()
    if fields.size != feature_count {
      fail Problem.unlike_model(fields.size, feature_count).on(index + 1)
    }

    for column, field in fields {
      keys.push(key_of(parse_value(field) else fail Problem.bad_field(column + 1).on(index + 1)))
    }
  }

  keys
}

fn outcome(read_keys: fn() -> List<Key> fails BadLine) -> Text {
  "{read_keys() catch bad { return "line {bad.line}: {bad.message}" }}"
}

// Mostly digits, among the bytes that the fast code could mistake for a digit or a point.
fn random_field(edit rng: random.Rng) -> Text {
  var field = "-".repeat(Int(rng.below(3) == 0))
  size = rng.below(11)
  point = rng.below(12)
  for at in 0..size {
    bytes = if rng.below(60) == 0 {
      ",.-+e/: &>n\r"
    } else if at == point {
      "."
    } else {
      "0123456789"
    }

    field.push_char(Char(bytes[rng.below(bytes.size)]))
  }

  field
}

test "any text is read as the plain reader reads it" (seed: u64) {
  var rng = random.new(seed)
  for _ in 0..20 {
    lines = List.filled_by(5, _ => List.filled_by(3, _ => random_field(edit rng)).join(","))
    text = lines.join("\n") + "\n"
    expect outcome(() => parse(text, 1, 3)) == outcome(() => plain_parse(text, 3))
  }
}

test "a short decimal is read without the slow code" {
  for field in ["0", "-7", "12.50", "0.123456", "-0.123456", "99999999", "16777217", "1234.567"] {
    text = "12345678,{field},"
    expect short_decimal(text, 9, text.size - 1) == field.to_f32()
  }
}

test "no stray byte is taken for part of a short decimal" {
  for field in ["5", "-5", "55", "5.5", "555.5555", "55555555"] {
    for at in 0..field.size {
      for byte in 0..256 {
        var text = concat(["12345678,", field, ","])
        text[9 + at] = u8(byte)
        if short_decimal(text, 9, text.size - 1) is some(value) {
          expect parse_value(text[9..text.size - 1]) == value
        }
      }
    }
  }
}
