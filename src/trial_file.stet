// Reads a trial file, which a booth may still be writing, or may have left torn in a crash.
// splitter.stet splits it into cells, and headers.stet says what each row is. This passes on the
// valid ones, and reports the rest.
import csv
import system
import ./headers { Headers }
import ./rows { BadHeader, Row }
import ./splitter { Splitter }

pub data Report { has_header: Bool, problems: List<Text> }

const spoiled_header = "a header is misspelled, or runs on from half a row"

// Passes on each whole, valid row, and reports what was wrong with the rest. Fails if the first row
// isn't a trial file's header.
pub fn read(contents: [u8], handle: fn(Row)) -> Report {
  // An answer's encoding, quotes or length mustn't decide whether its trial counts. This decoding
  // takes any bytes, and keeps different IDs different.
  text = system.decode_file_name(contents).replace("\r", "")

  // What follows the last line break may be cut short, as trial 12 is when it reads "1".
  (whole_lines, tail) = match text.cut_last('\n') {
    (before, some(after)) => (before, after)
    (all, none) => ("", all)
  }

  var file = Reader { splitter: Splitter.new(whole_lines), is_unfinished: tail != "" }
  while file.splitter.next_row(width => file.known.fits(width)) is some(split) {
    match split {
      :need_input => {}
      :invalid(kind) => file.read_invalid(kind)
      :row => file.read_row(handle)
    }
  }

  Reader { known, problems, is_unfinished, .. } = file
  if not known.has_made_out_one() and not problems.is_empty() {
    fail known.refusal else BadHeader { column: "session" }
  }

  unfinished: List<Text> = if is_unfinished { ["the last row isn't finished"] } else { [] }
  Report { has_header: known.has_made_out_one(), problems: problems + unfinished }
}

// Returns false if there's no whole row yet. Fails if the first isn't a trial file's header.
pub fn starts_with_header(start: [u8]) -> Bool {
  read(start, _ => {}).has_header
}

type Reader {
  splitter: Splitter,
  known: Headers = Headers(),
  problems: List<Text> = [],
  is_unfinished: Bool,
  header_line: Int? = none,  // the last header's, unless that line has been reported
}

fn Reader.read_invalid(edit self, kind: csv.ErrorKind) {
  is_in_table = @known.is_in_table(@splitter.first_line())
  if kind is :unclosed_quote and (not is_in_table or @splitter.is_on_last_line()) {
    @is_unfinished = true
    return
  }

  @report(@splitter.line_number(), "{kind.message()}")
  if is_in_table { @give_up_row() }
}

fn Reader.read_row(edit self, handle: fn(Row)) {
  cells = @splitter.cells()
  line = @splitter.line_number()
  match @known.classify(@splitter.first_line(), cells, () => @splitter.next_line_width()) {
    :row(row) => handle(row)
    :flawed(flaw) => {
      may_be_cut = @known.may_be_cut(cells)
      @report(line, flaw.message)
      if may_be_cut { @give_up_row() }
    }
    :header => {
      @known.add(cells)
      @header_line = line
    }
    :cut_header => {
      @report(line, spoiled_header)
      @give_up_row()
    }
  }

  // It may take a later row to show this.
  if @known.is_spoiled() and @header_line.take() is some(spoiled) {
    @report(spoiled, spoiled_header)
  }
}

fn Reader.report(edit self, line: Int, problem: Str) { @problems.push("line {line}: {problem}") }

// Leaves out a broken row's first line, apart from any header that runs on from it.
fn Reader.give_up_row(edit self) {
  @splitter.give_up_row()
  last_name = headers.find_in_broken_line(@splitter.first_line()) else return

  // Only the header's own quotes are sound.
  @known.add(@splitter.split_outward(last_name))
  @header_line = none
}
