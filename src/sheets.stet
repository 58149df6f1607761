// Cuts a table's text into stretches of rows, which can be read side by side.
//
// The text comes from a `read_at` function, which fills a buffer from an offset and returns how
// many bytes it got. That's less than would fit only at the end.
import parallel
import ./sheet { Parser, Sheet, Unreadable, end_of_row, padding }
import ./table_file { Column }

// `end` is the offset of the first row after the header, and `next_line` is its line.
pub data Header { columns: List<Column>, end: Size, next_line: Size }

pub fn read_header<E>(read_at: fn(Size, edit [u8]) -> Int fails E) -> Header {
  var bytes = List.filled(256, u8(0))
  loop {
    size = read_at(0, edit bytes)
    end = end_of_header(bytes[..size])
      else if size < bytes.size {
        size
      } else {
        bytes.grow_by(size, 0)
        continue
      }

    text = bytes[..end].utf8() else fail Unreadable {}
    columns = table_file.header(text) catch _ { fail Unreadable {} }
    return Header { columns, end, next_line: 1 + text.bytes.count(byte => byte == '\n') }
  }
}

// A header has letters, and the blank rows above it have none.
fn end_of_header(bytes: [u8]) -> Size? {
  first_letter = try bytes.find_where(byte => byte.is_letter())
  var end: Size = 0
  while end <= first_letter { end = try end_of_row(bytes, end) }
  end
}

// The rows that start at an offset in `start..stop`.
pub data Stretch { start: Size, stop: Size }

// The last stretch has no end, in case a file has grown since it was measured.
pub fn stretches(header: Header, text_size: Size, stretch_size: Size) -> List<Stretch> {
  require stretch_size > 0

  var all = List<Stretch>(), start = header.end
  while start + stretch_size < text_size {
    all.push(Stretch { start, stop: start + stretch_size })
    start += stretch_size
  }

  all.push(Stretch { start, stop: Size.largest() })
  all
}

// A stretch's rows, and the offsets that they were really found between.
pub data Found { sheet: Sheet, start: Size, end: Size }

// The text from `offset` on. It has `size` bytes, of which the first `whole` are whole lines.
type Window {
  bytes: List<u8>,
  offset: Size,
  size: Size = 0,
  whole: Size = 0,
  is_last: Bool = false,
}

// Drops the first `used` bytes and reads on. If there were none to drop, it makes more room.
fn Window.advance<E>(edit self, used: Size, read_at: fn(Size, edit [u8]) -> Int fails E) {
  @bytes.copy_items(used, 0, @size - used)
  (@offset, @size) = (@offset + used, @size - used)
  if @size == @bytes.size - padding { @bytes.grow_by(@size, 0) }

  room = @bytes.size - padding
  @size += read_at(@offset + @size, edit @bytes[@size..room])
  @is_last = @size < room
  if @is_last and @size > 0 and @bytes[@size - 1] != '\n' {
    if @bytes[@size - 1] == '\r' { fail Unreadable {} }
    @bytes[@size] = '\n'
    @size += 1
  }

  @whole = (@bytes[..@size].find_last('\n') else -1) + 1
}

const max_windows_ahead = 64

// This guesses that a stretch's first line starts a row, which is wrong if it's inside a quoted
// cell. Then either this fails or `joined` does.
pub fn read_stretch<E>(
  header: Header,
  stretch: Stretch,
  window_size: Size,
  read_at: fn(Size, edit [u8]) -> Int fails E,
) -> Found {
  require window_size > 0, stretch.start > 0

  // Begin a byte early, and skip the rest of that line.
  var window = Window {
    bytes: List.filled(window_size + padding, u8(0)),
    offset: stretch.start - 1,
  }

  while window.whole == 0 and not window.is_last { window.advance(0, read_at) }
  var at: Size = (window.bytes[..window.whole].find('\n') else -1) + 1
  start = window.offset + at

  var parser = Parser.new(header.columns)
  loop {
    stop = (stretch.stop - window.offset).clamp(0, window.whole)
    at = parser.add_rows(window.bytes, at, stop, window.whole)
    if window.offset + at >= stretch.stop or (window.is_last and at == window.size) { break }
    if window.is_last { fail Unreadable {} }  // A quote isn't closed.
    if window.offset < stretch.start and at > 0 {
      // The first window shows about how much room the rest need. Growing to it would touch twice
      // that.
      windows = min((stretch.stop - stretch.start) / at + 2, max_windows_ahead)
      parser.sheet.rows.reserve_exact(parser.sheet.rows.size * windows)
      parser.sheet.names.reserve_times(windows)
    }

    window.advance(at, read_at)
    at = 0
  }

  Found { sheet: take parser.sheet, start, end: window.offset + at }
}

// A whole table's rows, in order, and the line of its file that each sheet starts on.
pub data Sheets { all: List<Sheet>, first_lines: List<Size> }

// The rules that are added keep the lines of their own file.
pub fn Sheets.append(edit self, take more: Sheets) {
  @all.append(take more.all)
  @first_lines.extend(more.first_lines)
}

// Fails unless each stretch took over just where the last one ended.
pub fn joined(header: Header, take found: List<Found>) -> Sheets {
  for at in 1..found.size {
    if found[at].start != found[at - 1].end { fail Unreadable {} }
  }

  var all = List<Sheet>(), first_lines = List<Size>(), line = header.next_line
  for each in take found {
    first_lines.push(line)
    line += each.sheet.line_count
    all.push(take each.sheet)
  }

  Sheets { all, first_lines }
}

// Copies from a text that's all in memory, as a `read_at` function does.
fn copy_at(text: [u8], offset: Size, edit into: [u8]) -> Int {
  part = text[min(offset, text.size)..].first_items(into.size)
  into[..part.size].copy_from(part)
  part.size
}

// Reads a text that's all in memory, on all cores.
pub fn read_text(text: [u8], stretch_size: Size, window_size: Size) -> Sheets {
  header = read_header((offset, edit into) => copy_at(text, offset, edit into))
  found = parallel.map(stretches(header, text.size, stretch_size), stretch => {
    read_stretch(
      header,
      stretch,
      window_size,
      (offset, edit into) => copy_at(text, offset, edit into),
    )
  })

  joined(header, found)
}
