// Reads each row of a file by the last header above it. After a crash, that header may be on the
// same line as half a row, and only the width of its rows shows where it begins.
import ./rows { BadHeader, Header, Reading }

const required: List<Text> = ["session", "booth", "ticket", "version", "time", "trial", "attention"]

// A row that can't be read has a header in it if it has this many of those names. It needn't have
// them all, since the rows of a misspelled header don't belong to the one before it either.
pub const names_in_a_header = 4

// Half a row and a header can even add up to a valid row, with only the first name spoiled.
pub const names_in_a_valid_row = 6

pub fn is_name(cell: Text) -> Bool {
  // Every cell of every row comes here, and most are short or are numbers.
  if cell.size < "time".size or cell[0].is_digit() { return false }
  trimmed = cell.trim()
  required.any(name => trimmed.equals_no_case_ascii(name))
}

pub fn count_names(cells: [Text]) -> Size {
  if not cells.any(is_name) { return 0 }
  required.count(name => cells.any(cell => cell.trim().equals_no_case_ascii(name)))
}

// A name that runs on from half a cell keeps its quotes, and its file's byte order mark.
fn plain(cell: Str) -> Text {
  cell.replace(`"`, "").replace("\u{feff}", "").trim().lower_ascii()
}

// Accepts `session`, and what's left when that's cut and written again, but not `my_session`.
fn starts_like_a_header(first: Str) -> Bool {
  first.cut(',').0.strip_suffix("session") is some(half) and "session".starts_with(half)
}

// The header that a line's last cells would make. If nothing shows that a header begins there, a
// row may fit it only because an answer has a stray comma, and every cell would then be misread.
type Ending { header: Header, is_made_out: Bool }

pub type Headers {
  line: List<Text> = [],                    // the cells of the last line that had a header in it
  pub readonly is_whole: Bool = true,       // So far, the header seems to be all of that line.
  endings: Map<Int, Ending?> = Map(),       // by width, as rows call for them
  width: Int? = none,                       // that of the first valid row after the line
  first_names: Map<Int, Text> = Map(),      // how the last header of each width began
  last_id: Text? = none,                    // that of the last valid row
  pub readonly refusal: BadHeader? = none,  // why the file's first line isn't a header
}

pub fn Headers.new() -> Headers { Headers {} }

pub fn Headers.is_empty(self) -> Bool { @line.is_empty() }
pub fn Headers.has_made_out_one(self) -> Bool { not @first_names.is_empty() }

// Fails if the file's first line is neither a header, nor half of one with another after it.
pub fn Headers.add(edit self, cells: [Text]) {
  if @width == cells.size and @line == cells { return }

  first = plain(cells[0])
  may_run_on = not @is_empty() or starts_like_a_header(first)
  var whole = some(Header.of(cells)) catch e {
    if @is_empty() and not (may_run_on and count_names(cells) >= names_in_a_header) { fail e }
    if @is_empty() { @refusal = e }
    none
  }

  // These would pass for columns of the lab's own.
  is_spoiled_mark =
    first.ends_with("ends_session") and not cells[0].trim().equals_no_case_ascii("ends_session")
  if may_run_on and (is_spoiled_mark or @last_id == cells[0].trim()) { whole = none }

  (@line, @is_whole, @width) = (cells, whole is not none, none)
  @endings = Map()
  header = whole else return
  @endings[cells.size] = Ending { header, is_made_out: true }
  @first_names[cells.size] = first
  if not may_run_on { @width = cells.size }
}

pub fn Headers.read(edit self, cells: [Text]) -> Reading {
  if not @fits(cells.size) {
    return :flawed(if @is_whole or @width is not none { :wrong_width } else { :unknown_header })
  }

  Ending { header, is_made_out } = @endings[cells.size] else panic("it fits")
  reading = header.read(cells)
  if reading is :row(_) and @width is none {
    @width = cells.size
    if cells.size < @line.size { @is_whole = false }
    if is_made_out { @first_names[cells.size] = plain(header.cells[0]) }
  }

  if not is_made_out { return :flawed(:unknown_header) }
  if reading is :row(row) and @last_id != row.session { @last_id = row.session }
  reading
}

// Returns true if a row of this width may belong to the last header.
pub fn Headers.fits(edit self, width: Int) -> Bool {
  if @width is some(known) { return width == known }
  if not @endings.has(width) { @endings[width] = @ending(width) }
  @endings[width] is not none
}

// Half a cell may come before the first name, so only a name that's expected can be made out.
fn Headers.ending(self, width: Int) -> Ending? {
  start = try Size.of(@line.size - width)
  first = plain(@line[start])

  // After half a cell, this one can't be told from a column of the lab's own, like friends_session.
  var expected = copy required
  if first == "ends_session" { expected.push(first) }
  if @first_names.get(width) is some(name) { expected.push(name) }
  for name in expected {
    if first.ends_with(name) and @header_from(start, name) is some(header) {
      return Ending { header, is_made_out: true }
    }
  }

  Ending { header: try @header_from(start, ""), is_made_out: false }
}

fn Headers.header_from(self, start: Size, first_name: Str) -> Header? {
  Header.of([copy first_name] + @line[start + 1..]) catch BadHeader { .. } { none }
}

// A flawed row is whole if it has all its cells, and its flaw comes before any line break.
pub fn Headers.may_be_cut(edit self, cells: [Text]) -> Bool {
  if not @fits(cells.size) { return true }
  Ending { header, .. } = @endings[cells.size] else panic("it fits")
  cells[..=header.last_needed()].any(cell => cell.has('\n'))
}
