// Reads a trial file, which a booth may still be writing, or may have left torn in a crash.
import csv
import system
import ./headers { Headers, count_names, is_name, names_in_a_header, names_in_a_valid_row }
import ./rows { BadHeader, Row }
import ./splitter { Splitter }

pub data Report { has_header: Bool, problems: List<Text> }

const spoiled_header = "a header is misspelled, or runs on from half a row"

// Passes on each whole, valid row, and reports what was wrong with the rest. Fails if the first row
// isn't a trial file's header.
pub fn read(contents: [u8], handle: fn(Row)) -> Report {
  // An answer's encoding, quotes or length mustn't decide whether its trial counts. This decoding
  // takes any bytes, and keeps different IDs different.
  text = system.decode_file_name(contents).replace("\r", "")

  // What follows the last line break may be cut short, as trial 12 is when it reads "1".
  (whole_lines, tail) = match text.cut_last('\n') {
    (before, some(after)) => (before, after)
    (all, none) => ("", all)
  }

  var file = Reader { splitter: Splitter.new(whole_lines), is_unfinished: tail != "" }
  while file.splitter.next_row(width => file.known.fits(width)) is some(split) {
    match split {
      :need_input => {}
      :invalid(kind) => file.read_invalid(kind)
      :row => file.read_cells(handle)
    }
  }

  Reader { known, problems, is_unfinished, .. } = file
  if not known.has_made_out_one() and not problems.is_empty() {
    fail known.refusal else BadHeader { column: "session" }
  }

  unfinished: List<Text> = if is_unfinished { ["the last row isn't finished"] } else { [] }
  Report { has_header: known.has_made_out_one(), problems: problems + unfinished }
}

// Returns false if there's no whole row yet. Fails if the first isn't a trial file's header.
pub fn starts_with_header(start: [u8]) -> Bool {
  read(start, _ => {}).has_header
}

type Reader {
  splitter: Splitter,
  known: Headers = Headers(),
  problems: List<Text> = [],
  is_unfinished: Bool,
  header_line: Int? = none,  // the last header's, unless that line has been reported
}

// Until there's a header, the file may not be CSV at all.
fn Reader.is_in_table(self) -> Bool { not @known.is_empty() or has_header(@splitter.first_line()) }

fn Reader.read_invalid(edit self, kind: csv.ErrorKind) {
  if kind is :unclosed_quote and (not @is_in_table() or @splitter.is_on_last_line()) {
    @is_unfinished = true
    return
  }

  @report(@splitter.line_number(), "{kind.message()}")
  if @is_in_table() { @give_up_row() }
}

fn Reader.read_cells(edit self, handle: fn(Row)) {
  cells = @splitter.cells()
  line = @splitter.line_number()
  name_count = count_names(cells)
  match @known.read(cells) {
    // Answers may be any words, so only a change of width after it shows that this was a header.
    :row(row)
      if name_count < names_in_a_valid_row
        or (@splitter.next_line_width() else cells.size) == cells.size => handle(row)
    :flawed(flaw) if name_count < names_in_a_header and @is_in_table() => {
      may_be_cut = @known.may_be_cut(cells)
      @report(line, flaw.message)
      if may_be_cut { @give_up_row() }
    }
    // A header that was cut inside quotes has taken in another.
    _ if cells.any(has_header) => {
      @report(line, spoiled_header)
      @give_up_row()
    }
    // A program that's resumed may write a header again, and it may be a different one.
    else => {
      @known.add(cells)
      @header_line = line
    }
  }

  if not @known.is_whole and @header_line.take() is some(spoiled) {
    @report(spoiled, spoiled_header)
  }
}

fn Reader.report(edit self, line: Int, problem: Str) { @problems.push("line {line}: {problem}") }

// Leaves out a broken row's first line, apart from any header that runs on from it.
fn Reader.give_up_row(edit self) {
  @splitter.give_up_row()
  if not has_header(@splitter.first_line()) { return }

  // Only the header's own quotes are sound.
  last_name =
    pieces_of(@splitter.first_line()).find_last_where(is_name) else panic("it has a header")
  @known.add(@splitter.split_outward(last_name))
  @header_line = none
}

// Splits at every comma, for text whose quotes can't be trusted.
fn pieces_of(text: Str) -> List<Text> { text.split(',').map(piece => piece.replace(`"`, "")) }

fn has_header(text: Str) -> Bool { count_names(pieces_of(text)) >= names_in_a_header }
