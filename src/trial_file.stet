// Reads a trial file, which a booth may still be writing, or may have left torn in a crash.
import csv
import ./rows { BadHeader, Header, Row }

pub data Report { has_header: Bool, problems: List<Text> }

// Passes on each whole, valid row, and reports what was wrong with the rest. Fails if the first row
// isn't a trial file's header.
pub fn read(contents: [u8], handle: fn(Row)) -> Report {
  // An answer's encoding, quotes or length mustn't decide whether its trial counts.
  text = contents.utf8_lossy().replace("\r", "")
  var reader = csv.line_reader_with(csv.Options {
    leniency: csv.Leniency { quotes: :allow_stray },
    max_row_bytes: text.size,
  })

  // What follows the last line break may be cut short, as trial 12 is when it reads "1".
  (whole_lines, tail) = match text.cut_last('\n') {
    (before, some(after)) => (before, after)
    (all, none) => ("", all)
  }

  var header: Header? = none, problems = List<Text>()
  for line in whole_lines.split('\n') {
    match reader.add_line(line) {
      :need_input => {}
      :invalid(kind) => problems.push("line {reader.error_line()}: {kind.message()}")
      :row => if header is some(known) {
        match known.read(reader.row) {
          :row(row) => handle(row)
          // A program that's resumed may write its header again.
          :flawed(_) if reader.row == known.cells => {}
          :flawed(flaw) => problems.push("line {reader.line}: {flaw.message}")
        }
      } else {
        header = Header.of(reader.row)
      }
    }
  }

  if header is none and not problems.is_empty() { fail BadHeader { column: "session" } }
  if tail != "" or reader.is_mid_row() { problems.push("the last row isn't finished") }
  Report { has_header: header is not none, problems }
}

pub fn starts_with_header(start: [u8]) -> Bool {
  read(start, _ => {}).has_header catch BadHeader { .. } { false }
}
