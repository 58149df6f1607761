// Reads the tables that the command line names.
import cli
import cores
import io
import ./evaluator { Rule }
import ./fields { BadInput }
import ./sheet { Unreadable }
import ./sheets { Sheets }
import ./table_file

// Reads it with the plain reader.
pub fn read_rules(name: cli.FileOrDash) -> List<Rule> {
  bytes = read_whole(name.path()) catch error { fail unread(error) }
  table_file.read(bytes)
}

fn read_whole(path: Path?) -> List<u8> {
  file = open_if_regular(path) else return io.reader_or_stdin(path).read_all()
  file.read_all()
}

pub fn read_sheets(name: cli.FileOrDash) -> Sheets {
  read_any(name.path()) catch io.Error(error) { fail unread(error) }
}

pub fn read_versions(old_name: cli.FileOrDash, new_name: cli.FileOrDash) -> (Sheets, Sheets) {
  if old_name.file() is none and new_name.file() is none {
    fail BadInput { message: "only one of the tables can come from standard input" }
  }

  (read_version(old_name), read_version(new_name))
}

// There are two tables, so a message has to say which is at fault. An `io.Error` already does.
fn read_version(name: cli.FileOrDash) -> Sheets {
  read_any(name.path()) catch failure {
    fail match failure {
      io.Error(error) => unread(error)
      BadInput(error) => BadInput { message: "\"{shown(name)}\": {error.message}" }
    }
  }
}

fn shown(name: cli.FileOrDash) -> Str {
  if name.file() is none { "standard input" } else { name.text() }
}

fn unread(error: io.Error) -> BadInput { BadInput { message: "{error}" } }

// A window fits a core's own cache, so the text is never all in memory.
const window_size = 1 << 17

fn stretch_size(text_size: Size) -> Size { max(text_size.ceil_div(16), 2 * window_size) }

// Each way of reading is tried in turn, until one works. Stretches can go wrong on a good table, if
// it has line breaks in its cells, or if it's saved meanwhile. `read_all` starts again after a
// save.
fn read_any(path: Path?) -> Sheets {
  file = open_if_regular(path) else return read_bytes(io.reader_or_stdin(path).read_all())
  size = file.size()
  for part_size in [stretch_size(size), size + 1] {
    return file.fail_if_changed(() => read_file(file, size, part_size)) catch failure {
      match failure {
        Unreadable(_) => continue
        io.Error { reason: :changed, .. } => break
        io.Error(error) => fail error
      }
    }
  }

  read_bytes(file.read_all())
}

// Returns none for what has to be read in order, such as a pipe.
fn open_if_regular(path: Path?) -> io.File? {
  named = path else return io.open_stdin()

  // If it can't be looked at, reading it in order says why.
  stat = try (io.stat(named) catch _ { none })
  if stat.kind is :file and stat.size > 0 { io.open(named) } else { none }
}

fn read_file(file: io.File, size: Size, part_size: Size) -> Sheets {
  header = sheets.read_header((offset, edit into) => file.read_at(offset, edit into))
  found = cores.map(sheets.stretches(header, size, part_size), stretch => {
    sheets.read_stretch(
      header,
      stretch,
      min(window_size, size + 1),
      (offset, edit into) => file.read_at(offset, edit into),
    )
  })

  sheets.joined(header, found)
}

fn read_bytes(bytes: [u8]) -> Sheets {
  for part_size in [stretch_size(bytes.size), bytes.size + 1] {
    return sheets.read_text(
      bytes,
      part_size,
      min(window_size, bytes.size + 1),
    ) catch Unreadable(_) {
      continue
    }
  }

  // The two readers accept the same tables, but only the plain one can say what's wrong.
  fail table_file.mistake_in(bytes)
}
