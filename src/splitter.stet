// Splits a file's lines into rows of cells, and knows nothing of what they mean. A quoted answer
// may take several lines.
import csv

pub type Splitter {
  lines: List<Str>,
  reader: csv.LineReader,
  start: Size = 0,            // the first line of the current row
  end: Size = 0,              // the line after its last
  rereading_until: Size = 0,  // Rows that start before this line were part of a broken one.
  // For a row that's inside quotes as it comes to each line, how many more cells it has, or none if
  // its quotes are broken. This is empty until it's needed.
  cells_to_come: List<Int?> = [],
}

pub fn Splitter.new(text: Str) -> Splitter {
  // A header in the middle of a file may have a byte order mark too.
  lines = text.split('\n').map(line => line.trim_prefix("\u{feff}"))
  Splitter { lines, reader: new_reader(text.size + 1) }
}

fn new_reader(max_row_bytes: Size) -> csv.LineReader {
  csv.line_reader_with(csv.Options {
    leniency: csv.Leniency { quotes: :allow_stray },
    max_row_bytes,
  })
}

// Moves on to the next row. Returns none after the last line.
pub fn Splitter.next_row(edit self, is_wanted: fn(Int) -> Bool) -> csv.LineResult? {
  if @end == @lines.size { return none }
  @start = @end
  @end += 1

  // Following every broken row to its end could take a time that grows as the square of the file's
  // size. So lines are joined a second time only if they make a row of a width that's wanted.
  first = @lines[@start]
  if @start < @rereading_until and @is_dead_end(first, is_wanted) {
    return :invalid(:unclosed_quote)
  }

  @split_from(first)
}

// These are about the current row. It has cells only if it's valid CSV.
pub fn Splitter.cells(self) -> [Text] { @reader.row }
pub fn Splitter.first_line(self) -> Str { @lines[@start] }
pub fn Splitter.line_number(self) -> Int { @start + 1 }
pub fn Splitter.is_on_last_line(self) -> Bool { @start == @lines.size - 1 }

pub fn Splitter.next_line_width(self) -> Int? {
  line = try @lines.get(@end)
  var reader = new_reader(@reader.max_row_bytes)
  measure(edit reader, line).cell_count
}

// A quote that's never closed takes the next lines into its cell, and they may be other people's
// rows. So a broken row costs only its first line, and the others are read again.
pub fn Splitter.give_up_row(edit self) {
  @rereading_until = max(@rereading_until, @end - 1)
  @end = @start + 1
}

// Splits a row that's been given up, whose quotes are sound only near the cell that follows this
// many commas. So it works outward from there. If those are broken too, the line is left whole.
pub fn Splitter.split_outward(edit self, commas: Size) -> List<Text> {
  line = @lines[@start]
  parts = line.split(',').list()
  rest = parts[commas..].join(",")
  if @is_dead_end(rest, _ => true) or @split_from(rest) is not :row { return [copy line] }

  var cells = List<Text>(), end = commas, quotes = 0
  for start, part in reverse parts[..commas] {
    quotes += part.count(`"`)
    if quotes % 2 == 0 or start == 0 {
      cells.push(parts[start..end].join(",").replace(`"`, ""))
      end = start
    }
  }

  cells.reversed() + @reader.row
}

fn Splitter.split_from(edit self, first: Str) -> csv.LineResult {
  var split = @reader.add_line(first)
  while @reader.is_mid_row() {
    if @end == @lines.size { return @reader.end() }
    split = @reader.add_line(@lines[@end])
    @end += 1
  }

  split
}

// Returns true if a row's first line ends inside quotes, and the next lines can't make it whole.
fn Splitter.is_dead_end(edit self, first: Str, is_wanted: fn(Int) -> Bool) -> Bool {
  LineShape { cell_count, ends_in_quotes } = measure(edit @reader, first)
  if not ends_in_quotes { return false }
  if @cells_to_come.is_empty() { @cells_to_come = count_cells_to_come(edit @reader, @lines) }
  not (cell_count is some(count) and @cells_to_come[@end] is some(more) and is_wanted(count + more))
}

// Also has an entry for the end of the file.
fn count_cells_to_come(edit reader: csv.LineReader, lines: [Str]) -> List<Int?> {
  var counts = List<Int?>.filled(lines.size + 1, none)
  for at, line in reverse lines {
    // The doubled quote makes text after the closing one an error, as a line break does.
    LineShape { cell_count, ends_in_quotes } = measure(edit reader, `"""` + line)
    later = if ends_in_quotes { counts[at + 1] } else { some(0) }
    if cell_count is some(count) and later is some(more) { counts[at] = count - 1 + more }
  }

  counts
}

type LineShape {
  cell_count: Int?,  // how many cells start on the line, or none if it isn't valid CSV
  ends_in_quotes: Bool,
}

fn measure(edit reader: csv.LineReader, line: Str) -> LineShape {
  var split = reader.add_line(line)
  ends_in_quotes = reader.is_mid_row()
  if ends_in_quotes { split = reader.add_line(`"`) }
  cell_count = if split is :row { some(reader.row.size) } else { none }
  _ = reader.end()
  LineShape { cell_count, ends_in_quotes }
}
