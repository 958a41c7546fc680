// What the model's file and the rows' file have in common.

// Either file may start with one, which is ignored.
pub const byte_order_mark = "\u{feff}"

// How every mistake in either file is reported. Lines are numbered from 1, and a header counts.
pub data BadLine { line: Int, message: Text }
