// Finds a model's features among the columns that a header names.

// How many columns there are, and which of them has each feature.
pub type Columns { pub readonly count: Size, pub readonly positions: List<Size> }

pub type BadName = absent(name: Text) | repeated(name: Text) | repeated_in_model(name: Text)

BadName is Shown {
  fn text(self) -> Text {
    match self {
      :absent(name) => "the model needs a column named `{name}`, but there's none"
      :repeated(name) => "more than one column is named `{name}`"
      :repeated_in_model(name) => "more than one of the model's features is named `{name}`"
    }
  }
}

pub fn Columns.new(header: [[u8]], names: [List<u8>]) -> Columns fails BadName {
  // A name may be repeated so long as it isn't needed.
  var position_of = Map<List<u8>, Size>(), repeated = Set<List<u8>>()
  for at, name in header {
    if position_of.has(name) { repeated.add(name) }
    position_of[name] = at
  }

  var positions = List<Size>(), is_taken = List.filled(header.size, false)
  for name in names {
    at = position_of.get(name) else fail BadName.absent(name.utf8_lossy())
    if repeated.has(name) { fail BadName.repeated(name.utf8_lossy()) }
    if is_taken[at] { fail BadName.repeated_in_model(name.utf8_lossy()) }
    is_taken[at] = true
    positions.push(at)
  }

  Columns { count: header.size, positions }
}
