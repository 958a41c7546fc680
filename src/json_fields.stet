// Takes JSON apart into fields that know where they stand, which those of a `json.Doc` don't. A
// number stays as it's written, so it's only rounded once, and only if it's wanted.
import json { Json }
import ./fields { Field, Mistake }
import ./saved { Record }

// Reading this checks the syntax of any object, and keeps none of it.
data AnyObject is Json {}

const quote_or_initial = ascii_set(`"NI`)
const quote_or_escape = ascii_set(`"\`)
const word_bytes = ascii_set_where(c => c is 'a'..='z' | 'A'..='Z' | '0'..='9' | '+' | '-' | '.')

// JSON has no bare `NaN`, `Infinity` or `-Infinity`, so this replaces each with a number of the
// same length, which isn't a whole one either. Returns none if the text has none of them.
pub fn with_stand_ins(text: [u8]) -> List<u8>? {
  // Most files have none, and these searches are far quicker than the loop.
  if not text.contains("NaN") and not text.contains("Infinity") { return none }

  var replaced: List<u8>? = none, at = 0
  while text[at..].find_in(quote_or_initial) is some(gap) {
    found = at + gap
    if text[found] == '"' {
      at = string_end(text, found + 1)
      continue
    }

    start = (text[..found].find_last_where(byte => not word_bytes.has(byte)) else -1) + 1
    at = text.skip(found, word_bytes)
    if text[start..at] is not "NaN" | "Infinity" | "-Infinity" { continue }

    if replaced is none { replaced = copy text }
    edit strict = replaced else panic("the text was copied")
    strict[start..at].fill('0')
    strict[start + 1] = 'E'
  }

  replaced
}

// Returns the offset after the quote that closes a string, or the text's size if none does.
fn string_end(text: [u8], start: Size) -> Size {
  var at = start
  while at < text.size and text[at..].find_in(quote_or_escape) is some(gap) {
    if text[at + gap] == '"' { return at + gap + 1 }
    at += gap + 2
  }

  text.size
}

// A field as it was in `text`, before any stand-in took its place.
pub fn as_written(field: Field, text: [u8]) -> Field {
  from text

  Field { offset: field.offset, text: text[field.offset..field.offset + field.text.size] }
}

// Checks all of the text. The other functions here only take fields that come from this one.
pub fn parse(text: [u8]) -> Record fails Mistake {
  if json.find_read_error<AnyObject>(text) is some(error) {
    // A text that ends too soon is blamed on its last line.
    offset = error.offset else text.find_invalid_utf8() else 0
    fail Mistake {
      offset: min(offset, max(text.trim_end().size - 1, 0)),
      message: "the model {error.reason}",
    }
  }

  value = text.trim_start()
  members(Field { offset: text.size - value.size, text: value }, "the model")
}

// `name` is what a mistake calls the object.
pub fn members(object: Field, name: Str) -> Record {
  from object

  if not object.text.starts_with("\{") { fail object.error("{name} has to be an object") }

  var parts = parts_of(object), entries = List<(Text, Field)>()
  while parts.next_member() is some((key, value)) {
    entries.push((key, just_read(object, parts, value)))
  }

  Record { start: object, entries }
}

pub fn object(parent: Record, key: Str) -> Record { members(parent.field(key), "`{key}`") }

pub fn items(list: Field, key: Str) -> List<Field> {
  if not list.text.starts_with("[") { fail list.error("`{key}` has to be a list") }

  var parts = parts_of(list), found = List<Field>()
  while parts.next_item() is some(item) { found.push(just_read(list, parts, item)) }
  found
}

// Returns none if the field isn't a string.
pub fn string(field: Field) -> Text? { json.unquote(try field.text.utf8()) }

fn parts_of(field: Field) -> json.Parts {
  json.Parts.of(field.text.utf8() else panic("JSON is UTF-8"))
}

fn just_read(whole: Field, parts: json.Parts, part: Str) -> Field {
  end = whole.text.size - parts.bytes_left()
  Field { offset: whole.offset + end - part.size, text: whole.text[end - part.size..end] }
}
