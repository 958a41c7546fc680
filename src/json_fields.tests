test "each member and item is found where it stands, however the text is spaced" {
  text = `_{_"a"_:_[_-1.5E0_,_"],\""_,_[_]_,_{_"b"_:_true_}_]_,_"\u0063"_:_{_}_}_`.replace(
    "_",
    each("", " ", "\r\n\t"),
  )
  root = parse(text)
  found = items(root.field("a"), "a")
  expect found.size == 4 and found[0].text == "-1.5E0" and string(found[0]) is none
  expect string(found[1]) == `],"` and items(found[2], "x").is_empty()
  expect object(root, "c").entries.is_empty()

  inner = members(found[3], "x").field("b")
  expect inner.text == "true" and inner.offset == text.find_bytes("true")
  for field in found { expect text.bytes[field.offset..].starts_with(field.text) }
}

test "broken JSON is refused wherever it is, with its offset" {
  broken = each(`[1,]}`, `[1,}}`, `[1,NaN]}`, `10}x`, `[1 2]}`, `"a\x"}`)
  expect parse(`{"a":` + broken) fails Mistake { offset: 8, .. }
  expect parse(concat([`{"a":"`, [0xff], `"}`])) fails Mistake { offset: 6, .. }
}

test "JSON that ends too soon is blamed on its last line" {
  expect parse(`{"a":[1` + each("", "\n")) fails Mistake {
    offset: 6,
    message: "the model must be JSON, but ends too soon",
  }
}

test "a value of the wrong kind, or one that's missing or repeated, is refused if it's wanted" {
  root = parse(`{"a":1,"b":2,"b":3,"deep":` + "[".repeat(20_000) + "]".repeat(20_000) + "}")
  expect object(root, "a") fails Mistake { offset: 5, message: "`a` has to be an object" }
  expect items(root.field("a"), "a") fails Mistake { offset: 5, message: "`a` has to be a list" }
  expect root.field("b") fails Mistake { offset: 17, message: "`b` is repeated" }
  expect root.field("c") fails Mistake { offset: 0, message: "`c` is missing" }
}

test "only a whole bare word gets a stand-in, and never one in a string" {
  text = `{"NaN":[NaN,"\"NaN\\",-Infinity],"a":Infinity}`
  strict = with_stand_ins(text) else panic("there are bare words")
  expect strict == `{"NaN":[0E0,"\"NaN\\",0E0000000],"a":0E000000}`
  expect as_written(parse(strict).field("a"), text).text == "Infinity"

  other = each("1NaN", "NaN1", "-NaN", "+Infinity", "1e-Infinity", "Inf", "nan", `"NaN`, `" NaN\`)
  expect with_stand_ins(other) is none
}
