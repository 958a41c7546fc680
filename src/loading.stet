// Reads a file of rows a block at a time, and parses the blocks on all cores.
import cores
import io
import ./batches { Batch }
import ./blocks { Block }
import ./columns { Columns }
import ./inputs { BadLine, byte_order_mark }
import ./rows
import ./trees { FeatureCount }

type Source { reader: io.Reader, lines_per_piece: Size, line_count: Size }

// The lines of one block. Each ends with a line feed.
data Piece { first_line: Int, text: List<u8> }

// If there's a header, the features are taken from the columns with these names, if there are any.
pub fn read_rows(
  take reader: io.Reader,
  feature_count: FeatureCount,
  has_header: Bool = false,
  names: [List<u8>] = [],
) -> Batch fails io.Error | BadLine {
  require names.is_empty() or names.size == feature_count

  var named: Columns? = none
  if has_header {
    // `read_line` skips a byte-order mark by itself.
    named = rows.parse_header(reader.read_line() else [], names)
  } else {
    skip_byte_order_mark(edit reader)
  }

  (batch, _) = cores.fold_stream(
    Source { reader, lines_per_piece: blocks.capacity(feature_count), line_count: Int(has_header) },
    Source.next,
    :in_order,
    Batch(feature_count, []),
    piece => piece.parse(feature_count, named),
    (edit batch, take block) => batch.push(block),
  )

  batch
}

fn skip_byte_order_mark(edit reader: io.Reader) {
  _ = reader.fill(byte_order_mark.size)
  if reader.buffered().starts_with(byte_order_mark) { reader.skip(byte_order_mark.size) }
}

fn Source.next(edit self) -> Piece? {
  first_line = @line_count + 1
  last_line = @line_count + @lines_per_piece
  var text = List<u8>()
  while @line_count < last_line and @reader.fill(1) > 0 {
    buffered = @reader.buffered()
    var size = 0
    while @line_count < last_line and size < buffered.size {
      feed = buffered[size..].find('\n')
      size = if feed is some(found) { size + found + 1 } else { buffered.size }
      @line_count += Int(feed is not none)
    }

    text.extend(buffered[..size])
    @reader.skip(size)
  }

  if (try text.last()) != '\n' { text.push('\n') }
  Piece { first_line, text }
}

fn Piece.parse(self, feature_count: FeatureCount, named: Columns?) -> Block
    fails io.Error | BadLine {
  keys = match named {
    some(found) => rows.parse_named(@text, @first_line, found)
    none => rows.parse(@text, @first_line, feature_count)
  }

  Block(feature_count, keys)
}
