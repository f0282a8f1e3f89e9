// Reads a trial file, which a booth may still be writing, or may have left torn in a crash.
import csv
import system
import ./rows { BadHeader, Header, Reading, Row }

pub data Report { has_header: Bool, problems: List<Text> }

// Passes on each whole, valid row, and reports what was wrong with the rest. Fails if the first row
// isn't a trial file's header.
pub fn read(contents: [u8], handle: fn(Row)) -> Report {
  // An answer's encoding, quotes or length mustn't decide whether its trial counts. This decoding
  // takes any bytes, and keeps different IDs different.
  text = system.decode_file_name(contents).replace("\r", "")

  // What follows the last line break may be cut short, as trial 12 is when it reads "1".
  (whole_lines, tail) = match text.cut_last('\n') {
    (before, some(after)) => (before, after)
    (all, none) => ("", all)
  }

  var splitter = Splitter.new(whole_lines), headers = Headers {}, problems = List<Text>()
  var is_unfinished = tail != ""
  while splitter.next_row(width => headers.by_width.has(width)) is some(split) {
    match split {
      :need_input => {}
      :invalid(:unclosed_quote) if headers.is_empty() or splitter.is_on_last_line() => {
        is_unfinished = true
      }
      :invalid(kind) => {
        problems.push("line {splitter.line_number()}: {kind.message()}")
        if not headers.is_empty() { splitter.give_up_row() }
      }
      :row if headers.is_empty() => headers.add(splitter.reader.row)
      :row => match headers.read(splitter.reader.row) {
        :row(row) => handle(row)
        // A program that's resumed may write a header again, and it may be a different one.
        :flawed(flaw) => headers.add(splitter.reader.row) catch BadHeader { .. } {
          problems.push("line {splitter.line_number()}: {flaw.message}")
          if headers.may_be_cut(splitter.reader.row) { splitter.give_up_row() }
        }
      }
    }
  }

  if headers.is_empty() and not problems.is_empty() { fail BadHeader { column: "session" } }
  if is_unfinished { problems.push("the last row isn't finished") }
  Report { has_header: not headers.is_empty(), problems }
}

// Returns false if there's no whole row yet. Fails if the first isn't a trial file's header.
pub fn starts_with_header(start: [u8]) -> Bool {
  read(start, _ => {}).has_header
}

// A row is read by the latest header that has as many cells. The very latest wouldn't do, since one
// that's written straight after half a row seems to have more columns than its rows do.
type Headers { by_width: Map<Int, Header> = Map() }

fn Headers.is_empty(self) -> Bool { @by_width.is_empty() }

fn Headers.add(edit self, cells: [Text]) {
  if @by_width.get(cells.size) is some(known) and known.is_repeated_in(cells) { return }
  @by_width[cells.size] = Header.of(cells)
}

fn Headers.read(self, cells: [Text]) -> Reading {
  header = @by_width.get(cells.size) else return :flawed(:wrong_width)
  header.read(cells)
}

// A flawed row is whole if it has all its cells, and its flaw comes before any line break.
fn Headers.may_be_cut(self, cells: [Text]) -> Bool {
  header = @by_width.get(cells.size) else return true
  cells[..=header.last_needed()].any(cell => cell.has('\n'))
}

// Splits lines into rows of cells. A quoted answer may take several lines.
type Splitter {
  lines: List<Str>,
  reader: csv.LineReader,
  start: Size = 0,            // the first line of the current row
  end: Size = 0,              // the line after its last
  rereading_until: Size = 0,  // Rows that start before this line were part of a broken one.
  // For a row that's inside quotes as it comes to each line, how many more cells it has, or none if
  // its quotes are broken. This is empty until it's needed.
  cells_to_come: List<Int?> = [],
}

fn Splitter.new(text: Str) -> Splitter {
  reader = csv.line_reader_with(csv.Options {
    leniency: csv.Leniency { quotes: :allow_stray },
    max_row_bytes: text.size + 1,
  })

  // A header in the middle of a file may have a byte order mark too.
  Splitter { lines: text.split('\n').map(line => line.trim_prefix("\u{feff}")), reader }
}

// Leaves a valid row's cells in the reader. Returns none after the last line.
fn Splitter.next_row(edit self, is_wanted: fn(Int) -> Bool) -> csv.LineResult? {
  if @end == @lines.size { return none }
  @start = @end
  @end += 1

  // Following every broken row to its end could take a time that grows as the square of the file's
  // size. So lines are joined a second time only if they make a row of a width that's wanted.
  first = @lines[@start]
  if @start < @rereading_until and @is_dead_end(first, is_wanted) {
    return :invalid(:unclosed_quote)
  }

  var split = @reader.add_line(first)
  while @reader.is_mid_row() {
    if @end == @lines.size { return @reader.end() }
    split = @reader.add_line(@lines[@end])
    @end += 1
  }

  split
}

// Returns true if a row's first line ends inside quotes, and the next lines can't make it whole.
fn Splitter.is_dead_end(edit self, first: Str, is_wanted: fn(Int) -> Bool) -> Bool {
  (cells, is_open) = measure(edit @reader, first)
  if not is_open { return false }
  if @cells_to_come.is_empty() { @cells_to_come = count_cells_to_come(edit @reader, @lines) }
  not (cells is some(count) and @cells_to_come[@end] is some(more) and is_wanted(count + more))
}

// Also has an entry for the end of the file.
fn count_cells_to_come(edit reader: csv.LineReader, lines: [Str]) -> List<Int?> {
  var counts = List<Int?>.filled(lines.size + 1, none)
  for at, line in reverse lines {
    // The doubled quote makes text after the closing one an error, as a line break does.
    (cells, is_open) = measure(edit reader, `"""` + line)
    later = if is_open { counts[at + 1] } else { some(0) }
    if cells is some(count) and later is some(more) { counts[at] = count - 1 + more }
  }

  counts
}

// Returns how many cells start on a line, unless it's invalid, and whether it ends inside quotes.
fn measure(edit reader: csv.LineReader, line: Str) -> (Int?, Bool) {
  var split = reader.add_line(line)
  is_open = reader.is_mid_row()
  if is_open { split = reader.add_line(`"`) }
  cells = if split is :row { some(reader.row.size) } else { none }
  _ = reader.end()
  (cells, is_open)
}

// A quote that's never closed takes the next lines into its cell, and they may be other people's
// rows. So a broken row costs only its first line, and the others are read again.
fn Splitter.give_up_row(edit self) {
  @rereading_until = max(@rereading_until, @end - 1)
  @end = @start + 1
}

fn Splitter.line_number(self) -> Int { @start + 1 }
fn Splitter.is_on_last_line(self) -> Bool { @start == @lines.size - 1 }
