// Reads a file of rows a block at a time, and parses the blocks on all cores.
import cores
import io
import ./batches { Batch }
import ./blocks { Block }
import ./rows
import ./trees { FeatureCount }

const byte_order_mark = "\u{feff}"

// Lines are numbered from 1.
pub data BadRow { line: Int, problem: rows.BadRow }

type Source { reader: io.Reader, lines_per_piece: Size, line_count: Size = 0 }

// The lines of one block. Each ends with a line feed.
data Piece { first_line: Int, text: List<u8> }

pub fn read_rows(take reader: io.Reader, width: FeatureCount) -> Batch fails io.Error | BadRow {
  (batch, _) = cores.fold_stream(
    Source { reader, lines_per_piece: blocks.capacity(width) },
    Source.next,
    :in_order,
    Batch(width, []),
    piece => piece.parse(width),
    (edit batch, take block) => batch.push(block),
  )

  batch
}

fn Source.next(edit self) -> Piece? {
  first_line = @line_count + 1
  last_line = @line_count + @lines_per_piece
  var text = List<u8>()
  while @line_count < last_line and @reader.fill(1) > 0 {
    buffered = @reader.buffered()
    var size = 0
    while @line_count < last_line and size < buffered.size {
      feed = buffered[size..].find('\n')
      size = if feed is some(found) { size + found + 1 } else { buffered.size }
      @line_count += Int(feed is not none)
    }

    text.extend(buffered[..size])
    @reader.skip(size)
  }

  if first_line == 1 and text.starts_with(byte_order_mark) {
    text.remove_range(0, byte_order_mark.size)
  }

  if (try text.last()) != '\n' { text.push('\n') }
  Piece { first_line, text }
}

fn Piece.parse(self, width: FeatureCount) -> Block fails io.Error | BadRow {
  keys = rows.parse(@text, width) catch bad {
    fail BadRow { line: @first_line + bad.index, problem: bad.problem }
  }

  Block(width, keys)
}
