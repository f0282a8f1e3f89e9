// Reads a trial file, which a booth may still be writing, or may have left torn in a crash.
import csv
import system
import ./headers { Headers, count_names, is_name, names_in_a_header, names_in_a_valid_row }
import ./rows { BadHeader, Row }

pub data Report { has_header: Bool, problems: List<Text> }

const spoiled_header = "a header is misspelled, or runs on from half a row"

// Passes on each whole, valid row, and reports what was wrong with the rest. Fails if the first row
// isn't a trial file's header.
pub fn read(contents: [u8], handle: fn(Row)) -> Report {
  // An answer's encoding, quotes or length mustn't decide whether its trial counts. This decoding
  // takes any bytes, and keeps different IDs different.
  text = system.decode_file_name(contents).replace("\r", "")

  // What follows the last line break may be cut short, as trial 12 is when it reads "1".
  (whole_lines, tail) = match text.cut_last('\n') {
    (before, some(after)) => (before, after)
    (all, none) => ("", all)
  }

  var file = Reader { splitter: Splitter.new(whole_lines), is_unfinished: tail != "" }
  while file.splitter.next_row(width => file.known.fits(width)) is some(split) {
    match split {
      :need_input => {}
      :invalid(kind) => file.read_invalid(kind)
      :row => file.read_cells(handle)
    }
  }

  Reader { known, problems, is_unfinished, .. } = file
  if not known.has_made_out_one() and not problems.is_empty() {
    fail known.refusal else BadHeader { column: "session" }
  }

  unfinished: List<Text> = if is_unfinished { ["the last row isn't finished"] } else { [] }
  Report { has_header: known.has_made_out_one(), problems: problems + unfinished }
}

// Returns false if there's no whole row yet. Fails if the first isn't a trial file's header.
pub fn starts_with_header(start: [u8]) -> Bool {
  read(start, _ => {}).has_header
}

type Reader {
  splitter: Splitter,
  known: Headers = Headers(),
  problems: List<Text> = [],
  is_unfinished: Bool,
  header_line: Int? = none,  // the last header's, unless that line has been reported
}

// Until there's a header, the file may not be CSV at all.
fn Reader.is_in_table(self) -> Bool { not @known.is_empty() or has_header(@splitter.first_line()) }

fn Reader.read_invalid(edit self, kind: csv.ErrorKind) {
  if kind is :unclosed_quote and (not @is_in_table() or @splitter.is_on_last_line()) {
    @is_unfinished = true
    return
  }

  @report(@splitter.line_number(), "{kind.message()}")
  if @is_in_table() { @give_up_row() }
}

fn Reader.read_cells(edit self, handle: fn(Row)) {
  cells = @splitter.reader.row
  line = @splitter.line_number()
  name_count = count_names(cells)
  match @known.read(cells) {
    // Answers may be any words, so only a change of width after it shows that this was a header.
    :row(row)
      if name_count < names_in_a_valid_row
        or (@splitter.next_line_width() else cells.size) == cells.size => handle(row)
    :flawed(flaw) if name_count < names_in_a_header and @is_in_table() => {
      may_be_cut = @known.may_be_cut(cells)
      @report(line, flaw.message)
      if may_be_cut { @give_up_row() }
    }
    // A header that was cut inside quotes has taken in another.
    _ if cells.any(has_header) => {
      @report(line, spoiled_header)
      @give_up_row()
    }
    // A program that's resumed may write a header again, and it may be a different one.
    else => {
      @known.add(cells)
      @header_line = line
    }
  }

  if not @known.is_whole and @header_line.take() is some(spoiled) {
    @report(spoiled, spoiled_header)
  }
}

fn Reader.report(edit self, line: Int, problem: Str) { @problems.push("line {line}: {problem}") }

// Leaves out a broken row's first line, apart from any header that runs on from it.
fn Reader.give_up_row(edit self) {
  @splitter.give_up_row()
  if not has_header(@splitter.first_line()) { return }
  @known.add(@splitter.split_header())
  @header_line = none
}

// Splits lines into rows of cells. A quoted answer may take several lines.
type Splitter {
  lines: List<Str>,
  reader: csv.LineReader,
  start: Size = 0,            // the first line of the current row
  end: Size = 0,              // the line after its last
  rereading_until: Size = 0,  // Rows that start before this line were part of a broken one.
  // For a row that's inside quotes as it comes to each line, how many more cells it has, or none if
  // its quotes are broken. This is empty until it's needed.
  cells_to_come: List<Int?> = [],
}

fn new_reader(max_row_bytes: Size) -> csv.LineReader {
  csv.line_reader_with(csv.Options {
    leniency: csv.Leniency { quotes: :allow_stray },
    max_row_bytes,
  })
}

fn Splitter.new(text: Str) -> Splitter {
  // A header in the middle of a file may have a byte order mark too.
  lines = text.split('\n').map(line => line.trim_prefix("\u{feff}"))
  Splitter { lines, reader: new_reader(text.size + 1) }
}

fn Splitter.next_line_width(self) -> Int? {
  line = try @lines.get(@end)
  var reader = new_reader(@reader.max_row_bytes)
  measure(edit reader, line).0
}

// Leaves a valid row's cells in the reader. Returns none after the last line.
fn Splitter.next_row(edit self, is_wanted: fn(Int) -> Bool) -> csv.LineResult? {
  if @end == @lines.size { return none }
  @start = @end
  @end += 1

  // Following every broken row to its end could take a time that grows as the square of the file's
  // size. So lines are joined a second time only if they make a row of a width that's wanted.
  first = @lines[@start]
  if @start < @rereading_until and @is_dead_end(first, is_wanted) {
    return :invalid(:unclosed_quote)
  }

  @split_from(first)
}

fn Splitter.split_from(edit self, first: Str) -> csv.LineResult {
  var split = @reader.add_line(first)
  while @reader.is_mid_row() {
    if @end == @lines.size { return @reader.end() }
    split = @reader.add_line(@lines[@end])
    @end += 1
  }

  split
}

// Returns true if a row's first line ends inside quotes, and the next lines can't make it whole.
fn Splitter.is_dead_end(edit self, first: Str, is_wanted: fn(Int) -> Bool) -> Bool {
  (cells, is_open) = measure(edit @reader, first)
  if not is_open { return false }
  if @cells_to_come.is_empty() { @cells_to_come = count_cells_to_come(edit @reader, @lines) }
  not (cells is some(count) and @cells_to_come[@end] is some(more) and is_wanted(count + more))
}

// Also has an entry for the end of the file.
fn count_cells_to_come(edit reader: csv.LineReader, lines: [Str]) -> List<Int?> {
  var counts = List<Int?>.filled(lines.size + 1, none)
  for at, line in reverse lines {
    // The doubled quote makes text after the closing one an error, as a line break does.
    (cells, is_open) = measure(edit reader, `"""` + line)
    later = if is_open { counts[at + 1] } else { some(0) }
    if cells is some(count) and later is some(more) { counts[at] = count - 1 + more }
  }

  counts
}

// Returns how many cells start on a line, unless it's invalid, and whether it ends inside quotes.
fn measure(edit reader: csv.LineReader, line: Str) -> (Int?, Bool) {
  var split = reader.add_line(line)
  is_open = reader.is_mid_row()
  if is_open { split = reader.add_line(`"`) }
  cells = if split is :row { some(reader.row.size) } else { none }
  _ = reader.end()
  (cells, is_open)
}

// A quote that's never closed takes the next lines into its cell, and they may be other people's
// rows. So a broken row costs only its first line, and the others are read again.
fn Splitter.give_up_row(edit self) {
  @rereading_until = max(@rereading_until, @end - 1)
  @end = @start + 1
}

// Splits at every comma, for text whose quotes can't be trusted.
fn pieces_of(text: Str) -> List<Text> { text.split(',').map(piece => piece.replace(`"`, "")) }

fn has_header(text: Str) -> Bool { count_names(pieces_of(text)) >= names_in_a_header }

// Splits a line that has a header after a broken row. Only the header's own quotes are sound, so
// this works outward from its last known name. If those are broken too, the line is left whole.
fn Splitter.split_header(edit self) -> List<Text> {
  line = @lines[@start]
  at = pieces_of(line).find_last_where(is_name) else panic("the line has a header")
  parts = line.split(',').list()
  rest = parts[at..].join(",")
  if @is_dead_end(rest, _ => true) or @split_from(rest) is not :row { return [copy line] }

  var cells = List<Text>(), end = at, quotes = 0
  for start, part in reverse parts[..at] {
    quotes += part.count(`"`)
    if quotes % 2 == 0 or start == 0 {
      cells.push(parts[start..end].join(",").replace(`"`, ""))
      end = start
    }
  }

  cells.reversed() + @reader.row
}

fn Splitter.first_line(self) -> Str { @lines[@start] }
fn Splitter.line_number(self) -> Int { @start + 1 }
fn Splitter.is_on_last_line(self) -> Bool { @start == @lines.size - 1 }
