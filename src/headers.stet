// Decides which lines of a trial file are headers, and reads each row by the last header above it.
//
// A file may have many headers, since booths start again and staff join files. After a crash, one
// may run on from half a row:
//
//     ann,b1,t1,A,10session,booth,ticket,version,time,trial,attention
//
// Missing that header, or misplacing it, could turn an answer into an end mark or a failed check.
// So three questions are asked in turn:
// 1. Does the line have a header in it? That goes by how many of the required columns it names.
//    `Headers.classify` asks it of a row of cells, and `find_in_broken_line` of one that's broken.
// 2. Could the header be all of the line? `Headers.add` asks that.
// 3. Where does it begin? The line's ending that has as many cells as a row is tried on that row,
//    and the first valid row settles it, in `Headers.read`. If the ending doesn't begin with a name
//    that's expected, the header can't be made out, and its rows are left out.
import ./rows { BadHeader, Flaw, Header, Reading, Row }

pub type Headers {
  line: HeaderLine? = none,  // the last line that had a header in it
  clues: Clues = Clues {},
  pub readonly refusal: BadHeader? = none,  // why the file's first line isn't a header
}

type HeaderLine {
  cells: List<Text>,
  is_whole: Bool,  // So far, the header seems to be all of the line.
  start: Start,
}

// Where in its line a header begins.
type Start =
  // No row is valid yet. These are the endings that were tried, by width.
  | open(Map<Int, Ending?>)
  | settled(Ending)

// The header that a line's last cells would make. If nothing shows that a header begins there, a
// row may fit it only because an answer has a stray comma, and every cell would then be misread.
type Ending { header: Header, is_made_out: Bool }

// What the earlier lines show of where a header may begin.
type Clues {
  first_names: Map<Int, Text> = Map(),  // how the last header made out at each width began
  last_id: Text? = none,                // that of the last valid row
}

pub fn Headers.new() -> Headers { Headers {} }

pub fn Headers.has_made_out_one(self) -> Bool { not @clues.first_names.is_empty() }

// Returns true if the last header has turned out to be misspelled, or to run on from half a row.
pub fn Headers.is_spoiled(self) -> Bool { @line?.is_whole == false }

// 1. Does the line have a header in it?

const required: List<Text> = ["session", "booth", "ticket", "version", "time", "trial", "attention"]

// A row that can't be read has a header in it if it has this many of those names. It needn't have
// them all, since the rows of a misspelled header don't belong to the one before it either.
const names_in_a_header = 4

// Half a row and a header can even add up to a valid row, with only the first name spoiled.
const names_in_a_valid_row = 6

pub type Kind =
  | row(Row)
  | flawed(Flaw)
  | header      // It's for the caller to add.
  | cut_header  // It was cut inside quotes, and one of its cells has taken in another header.

// Says what a line is, given its cells. `next_width` counts those of the next line.
pub fn Headers.classify(edit self, line: Str, cells: [Text], next_width: fn() -> Int?) -> Kind {
  name_count = count_names(cells)
  reading = @read(cells)
  match take reading {
    // Answers may be any words, so only a change of width after it shows that this was a header.
    :row(row)
      if name_count < names_in_a_valid_row or (next_width() else cells.size) == cells.size =>
        :row(row)
    :flawed(flaw) if name_count < names_in_a_header and @is_in_table(line) => :flawed(flaw)
    _ if cells.any(names_columns) => :cut_header
    else => :header
  }
}

// Returns how many commas come before the last name of a header, if the line has one in it.
pub fn find_in_broken_line(line: Str) -> Size? {
  pieces = pieces_of(line)
  if count_names(pieces) < names_in_a_header { return none }
  pieces.find_last_where(is_name)
}

// Until this line or an earlier one has a header, the file may not be CSV at all.
pub fn Headers.is_in_table(self, line: Str) -> Bool { @line is not none or names_columns(line) }

fn names_columns(text: Str) -> Bool { count_names(pieces_of(text)) >= names_in_a_header }

// Splits at every comma, for text whose quotes can't be trusted.
fn pieces_of(text: Str) -> List<Text> { text.split(',').map(piece => piece.replace(`"`, "")) }

fn count_names(cells: [Text]) -> Size {
  if not cells.any(is_name) { return 0 }
  required.count(name => cells.any(cell => cell.trim().equals_no_case_ascii(name)))
}

fn is_name(cell: Text) -> Bool {
  // Every cell of every row comes here, and most are short or are numbers.
  if cell.size < "time".size or cell[0].is_digit() { return false }
  trimmed = cell.trim()
  required.any(name => trimmed.equals_no_case_ascii(name))
}

// 2. Could the header be all of the line?

// Makes this the line that later rows are read by. Fails if it's the file's first, and is neither a
// header, nor half of one with another after it.
pub fn Headers.add(edit self, cells: [Text]) {
  if @line is some(last) and last.is_repeated_by(cells) { return }

  first = plain(cells[0])
  is_first_line = @line is none
  may_run_on = not is_first_line or starts_like_a_header(first)
  header = some(Header.of(cells)) catch e {
    if is_first_line {
      if not (may_run_on and count_names(cells) >= names_in_a_header) { fail e }
      @refusal = e
    }

    none
  }

  var tried = Map<Int, Ending?>()
  if take header is some(whole)
      and not (may_run_on and @clues.is_from_a_cut_row(cells[0].trim(), first)) {
    tried[cells.size] = Ending { header: whole, is_made_out: true }
    @clues.first_names[cells.size] = first
  }

  var line = HeaderLine { cells, is_whole: tried.has(cells.size), start: :open(tried) }
  if not may_run_on { line.settle(cells.size, edit @clues) }
  @line = line
}

fn HeaderLine.is_repeated_by(self, cells: [Text]) -> Bool {
  @start is :settled(ending) and ending.width() == cells.size and @cells == cells
}

// Nothing comes before a file's first line, so it can only run on from half of another header. This
// accepts `session`, and what's left when that's cut and written again, but not `my_session`.
fn starts_like_a_header(first: Str) -> Bool {
  first.cut(',').0.strip_suffix("session") is some(half) and "session".starts_with(half)
}

// What a cut row leaves before a header can pass for columns of the lab's own, in two ways:
// - A row that's cut after `ann,` gives `ann,session,booth,…`. A later row with a stray comma would
//   fit that, with every cell in the wrong column. It shows by beginning with the last row's ID.
// - One that's cut after `no` gives `noends_session,…`, which would hide every later end mark.
fn Clues.is_from_a_cut_row(self, cell: Str, plain_cell: Str) -> Bool {
  is_spoiled_mark =
    plain_cell.ends_with("ends_session") and not cell.equals_no_case_ascii("ends_session")
  @last_id == cell or is_spoiled_mark
}

// A name that runs on from half a cell keeps its quotes, and its file's byte order mark.
fn plain(cell: Str) -> Text {
  cell.replace(`"`, "").replace("\u{feff}", "").trim().lower_ascii()
}

// 3. Where does it begin?

fn Headers.read(edit self, cells: [Text]) -> Reading {
  edit line = @line else return :flawed(:wrong_width)
  if not line.fits(cells.size, @clues) {
    is_width_known = line.is_whole or line.start is :settled(_)
    return :flawed(if is_width_known { :wrong_width } else { :unknown_header })
  }

  Ending { header, is_made_out } = line.ending(cells.size)
  reading = header.read(cells)
  if reading is :row(_) { line.settle(cells.size, edit @clues) }

  if not is_made_out { return :flawed(:unknown_header) }
  if reading is :row(row) and @clues.last_id != row.session { @clues.last_id = row.session }
  reading
}

// Returns true if a row of this width may belong to the last header.
pub fn Headers.fits(edit self, width: Int) -> Bool {
  edit line = @line else return false
  line.fits(width, @clues)
}

// A flawed row is whole if it has all its cells, and its flaw comes before any line break.
pub fn Headers.may_be_cut(edit self, cells: [Text]) -> Bool {
  edit line = @line else return true
  if not line.fits(cells.size, @clues) { return true }
  cells[..=line.ending(cells.size).header.last_needed()].any(cell => cell.has('\n'))
}

fn HeaderLine.fits(edit self, width: Int, clues: Clues) -> Bool {
  match edit @start {
    :settled(ending) => ending.width() == width
    :open(tried) => tried.get_or_insert_by(width, () => Ending.of(@cells, width, clues)) is not none
  }
}

// The line has to have been found to fit this width.
fn HeaderLine.ending(self, width: Int) -> read Ending {
  match @start {
    :settled(ending) => ending
    :open(tried) => tried[width] else panic("it fits")
  }
}

// Settles on the ending that fits this width, unless the line is settled already.
fn HeaderLine.settle(edit self, width: Int, edit clues: Clues) {
  :open(tried) = edit @start else return
  some(some(ending)) = tried.swap_remove(width) else panic("it fits")
  if width < @cells.size { @is_whole = false }
  if ending.is_made_out { clues.first_names[width] = plain(ending.header.cells[0]) }
  @start = :settled(ending)
}

// Half a cell may come before the first name, so only a name that's expected can be made out.
fn Ending.of(line: [Text], width: Int, clues: Clues) -> Ending? {
  start = try Size.of(line.size - width)
  (first, rest) = (plain(line[start]), line[start + 1..])

  // After half a cell, this one can't be told from a column of the lab's own, like friends_session.
  var expected = copy required
  if first == "ends_session" { expected.push(first) }
  if clues.first_names.get(width) is some(name) { expected.push(name) }
  for name in expected {
    if first.ends_with(name) and header_of(name, rest) is some(header) {
      return Ending { header, is_made_out: true }
    }
  }

  Ending { header: try header_of("", rest), is_made_out: false }
}

fn Ending.width(self) -> Size { @header.cells.size }

fn header_of(first_name: Str, rest: [Text]) -> Header? {
  Header.of([copy first_name] + rest) catch BadHeader { .. } { none }
}
