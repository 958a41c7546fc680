// Chooses the reader for a model's file, and finds the line of any mistake in it.
import ./fields { Mistake, starts_line }
import ./inputs { BadLine, byte_order_mark }
import ./lightgbm
import ./models { Model }
import ./own_format
import ./xgboost

pub fn parse(contents: [u8]) -> Model fails BadLine {
  text = contents.strip_prefix(byte_order_mark) else contents
  parse_any(text) catch mistake {
    fail BadLine { line: line_number(text, mistake.offset), message: mistake.message }
  }
}

fn parse_any(text: [u8]) -> Model fails Mistake {
  if xgboost.is_model(text) { return xgboost.parse(text) }
  if lightgbm.is_model(text) { return lightgbm.parse(text) }
  own_format.parse(text)
}

fn line_number(text: [u8], offset: Size) -> Int {
  // If the text is split into lines, those from this number on are the text from the offset on.
  claim if offset < text.size and starts_line(text, offset) {
    1 <= result <= text.parts('\n').size
      and text.parts('\n')[result - 1..] == text[offset..].parts('\n')
  }

  proof if offset > 0 and starts_line(text, offset) {
    prove text == text[..offset - 1] + ['\n'] + text[offset..]
  }

  // What's missing from the end belongs on a line of its own.
  is_past_last_line = offset == text.size and text.last() is some(last) and last != '\n'
  text[..offset].count(byte => byte == '\n') + 1 + Int(is_past_last_line)
}
