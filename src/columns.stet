// Finds a model's features among the columns that a header names.

// How many columns there are, and which of them has each feature.
pub type Columns { pub readonly count: Size, pub readonly positions: List<Size> }
  claim every at in @positions { at < @count }

pub type BadName = absent(name: Text) | repeated(name: Text) | repeated_in_model(name: Text)

BadName is Shown {
  fn text(self) -> Text {
    match self {
      :absent(name) => "the model needs a column named `{name}`, but there's none"
      :repeated(name) => "more than one column is named `{name}`"
      :repeated_in_model(name) => "more than one of the model's features is named `{name}`"
    }
  }
}

// Whether this column has the name, and no other does.
pub spec fn is_only_column(header: [[u8]], at: Int, name: [u8]) -> Bool {
  0 <= at < header.size and every other, own in header { (own == name) == (other == at) }
}

pub fn Columns.new(header: [[u8]], names: [List<u8>]) -> Columns fails BadName {
  claim if succeeds {
    result.count == header.size
      and result.positions.size == names.size
      and every feature, name in names { is_only_column(header, result.positions[feature], name) }
  }

  // So neither the columns' order nor an unused one gets a header refused.
  claim if every feature, name in names {
    not names[..feature].has(name) and any at in 0..header.size { is_only_column(header, at, name) }
  } {
    succeeds
  }

  // A name may be repeated so long as it isn't needed.
  var position_of = Map<List<u8>, Size>(), repeated = Set<List<u8>>()
  for at, name in header {
    invariant every done in 0..at { position_of.has(header[done]) }
    invariant every key, last in position_of {
      last < at
        and header[last] == key
        and repeated.has(key) == any done in 0..at { done != last and header[done] == key }
    }

    invariant every key in repeated { position_of.has(key) }

    if position_of.has(name) { repeated.add(name) }
    position_of[name] = at
  }

  var positions = List<Size>(), is_taken = List.filled(header.size, false)
  for feature, name in names {
    invariant positions.size == feature and is_taken.size == header.size
    invariant every done, at in positions { is_only_column(header, at, names[done]) }
    invariant every at, taken in is_taken {
      if taken { positions.has(at) }
    }

    at = position_of.get(name) else fail BadName.absent(name.utf8_lossy())
    if repeated.has(name) { fail BadName.repeated(name.utf8_lossy()) }
    if is_taken[at] { fail BadName.repeated_in_model(name.utf8_lossy()) }
    is_taken[at] = true
    positions.push(at)
  }

  Columns { count: header.size, positions }
}
