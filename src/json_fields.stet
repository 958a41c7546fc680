// Takes JSON apart into fields that know where they stand, which those of a `json.Doc` don't. A
// number stays as it's written, so it's only rounded once, and only if it's wanted.
import json { Json }
import ./models { Mistake }
import ./saved { Field, Record }

// Reading this checks the syntax of any object, and keeps none of it.
data AnyObject is Json {}

// Checks all of the text. The other functions here only take fields that come from this one.
pub fn parse(text: [u8]) -> Record fails Mistake {
  if json.find_read_error<AnyObject>(text) is some(error) {
    // A text that ends too soon is blamed on its last line.
    offset = error.offset else text.find_invalid_utf8() else 0
    fail Mistake {
      offset: min(offset, max(text.trim_end().size - 1, 0)),
      message: "the model {error.reason}",
    }
  }

  value = text.trim_start()
  members(Field { offset: text.size - value.size, text: value }, "the model")
}

// `name` is what a mistake calls the object.
pub fn members(object: Field, name: Str) -> Record {
  from object

  if not object.text.starts_with("\{") { fail object.error("{name} has to be an object") }

  var parts = parts_of(object), entries = List<(Text, Field)>()
  while parts.next_member() is some((key, value)) {
    entries.push((key, just_read(object, parts, value)))
  }

  Record { start: object, entries }
}

pub fn object(parent: Record, key: Str) -> Record { members(parent.field(key), "`{key}`") }

pub fn items(list: Field, key: Str) -> List<Field> {
  if not list.text.starts_with("[") { fail list.error("`{key}` has to be a list") }

  var parts = parts_of(list), found = List<Field>()
  while parts.next_item() is some(item) { found.push(just_read(list, parts, item)) }
  found
}

// Returns none if the field isn't a string.
pub fn string(field: Field) -> Text? { json.unquote(try field.text.utf8()) }

fn parts_of(field: Field) -> json.Parts {
  json.Parts.of(field.text.utf8() else panic("JSON is UTF-8"))
}

fn just_read(whole: Field, parts: json.Parts, part: Str) -> Field {
  end = whole.text.size - parts.bytes_left()
  Field { offset: whole.offset + end - part.size, text: whole.text[end - part.size..end] }
}
