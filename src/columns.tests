fn positions(header: Str, names: Str) -> List<Size> {
  Columns(header.bytes.split(',').list(), names.split(',').map(name => copy name.bytes)).positions
}

test "features are found in any order, among other columns that may share a name" {
  expect positions("id,c,,a,id,b,", "a,b,c") == [3, 5, 1]
}

test "a needed name has to be there exactly, and only once" {
  expect positions("a,{each("B", " b", "b ", `"b"`, "bb")}", "a,b") fails BadName.absent("b")
  expect positions("b,a,b", "a,b") fails BadName.repeated("b")
  expect positions("a,b", "a,a") fails BadName.repeated_in_model("a")
}
