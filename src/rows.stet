// One row of a trial file. Only the columns that the watcher needs are picked out, so the
// measured outcome gets no further than this module.
import time
import ./study { Positive }

pub data Row {
  session: Text,
  booth: Text,
  ticket: Text,  // This is empty if the session was started without an assignment.
  version: Text,
  time: Moment,
  trial: Positive?,  // This is none in a starting row, a sign of life or a check between trials.
  has_failed_check: Bool,
  ends_session: Bool,  // The booth says that this trial is the person's last.
}

pub table Flaw      | message: Str {
  wrong_width       | "the row has more or fewer cells than the header"
  unknown_header    | "the row's header can't be made out"
  unnamed           | "session, booth and version can't be empty"
  bad_time          | "time must be seconds since 1970, or like 2027-01-09T14:30:00Z"
  bad_trial         | "trial must be empty or a whole number from 1"
  bad_attention     | "attention must be empty, pass or fail"
  bad_end           | "ends_session must be empty, yes or no"
  end_without_trial | "ends_session can be yes only in a row that has a trial"
}

// Where each of those columns is, and how many a row has in all.
data Columns {
  session: Size,
  booth: Size,
  ticket: Size,
  version: Size,
  time: Size,
  trial: Size,
  attention: Size,
  ends_session: Size?,
  width: Size,
}

pub data BadHeader { column: Text }

fn position(header: [Text], name: Str) -> Size {
  claim if succeeds { result < header.size and header[result] == name }

  at = header.find_where(cell => cell == name) else fail BadHeader { column: name }
  if header.count(cell => cell == name) > 1 { fail BadHeader { column: name } }
  at
}

fn optional_position(header: [Text], name: Str) -> Size? {
  if header.any(cell => cell == name) { position(header, name) } else { none }
}

spec fn Columns.fit(self, header: [Text]) -> Bool {
  @width == header.size
    and header.get(@session) == "session"
    and header.get(@booth) == "booth"
    and header.get(@ticket) == "ticket"
    and header.get(@version) == "version"
    and header.get(@time) == "time"
    and header.get(@trial) == "trial"
    and header.get(@attention) == "attention"
    and @ends_session == header.find_where(cell => cell == "ends_session")
}

fn Columns.of(header: [Text]) -> Columns {
  claim if succeeds { result.fit(header) }

  Columns {
    session: position(header, "session"),
    booth: position(header, "booth"),
    ticket: position(header, "ticket"),
    version: position(header, "version"),
    time: position(header, "time"),
    trial: position(header, "trial"),
    attention: position(header, "attention"),
    ends_session: optional_position(header, "ends_session"),
    width: header.size,
  }
}

// A row that names the columns.
pub type Header { pub readonly cells: List<Text>, columns: Columns }
  claim @columns.fit(@cells.map(column_name))

fn column_name(cell: Text) -> Text { cell.trim().lower_ascii() }

pub fn Header.of(cells: [Text]) -> Header {
  claim if succeeds { result.cells == cells }

  Header { cells, columns: Columns.of(cells.map(column_name)) }
}

// Returns the position of the last column that the watcher reads.
pub fn Header.last_needed(self) -> Size {
  Columns { session, booth, ticket, version, time, trial, attention, ends_session, .. } = @columns
  all = [session, booth, ticket, version, time, trial, attention, ends_session else session]
  all.max() else panic("there are eight")
}

pub type Reading = row(Row) | flawed(Flaw)

pub fn Header.read(self, cells: [Text]) -> Reading { @columns.read(cells) }

fn Columns.read(self, cells: [Text]) -> Reading {
  if cells.size != @width { return :flawed(:wrong_width) }

  read_cells(
    cells[@session].trim(),
    cells[@booth].trim(),
    cells[@ticket].trim(),
    cells[@version].trim(),
    cells[@time].trim(),
    cells[@trial].trim(),
    cells[@attention].trim(),
    if @ends_session is some(at) { cells[at].trim() } else { "" },
  )
}

fn read_cells(
  session: Str,
  booth: Str,
  ticket: Str,
  version: Str,
  time_cell: Str,
  trial_cell: Str,
  attention: Str,
  end_cell: Str,
) -> Reading {
  // A check is never the reason why a row is left out, and a row that says `fail` has failed one.
  spec says_fail = attention.equals_no_case_ascii("fail")
  claim if says_fail or attention.equals_no_case_ascii("pass") { result != :flawed(:bad_attention) }
  claim if result is :row(row) { row.has_failed_check == says_fail }

  // Only a `yes` beside a trial ends a session, and nothing but `no` or a blank is passed over.
  claim if result is :row(row) {
    row.ends_session == end_cell.equals_no_case_ascii("yes")
      and if row.ends_session {
        row.trial is not none
      } else {
        end_cell == "" or end_cell.equals_no_case_ascii("no")
      }
  }

  if session == "" or booth == "" or version == "" { return :flawed(:unnamed) }
  written = parse_time(time_cell) else return :flawed(:bad_time)

  trial = parse_trial(trial_cell)
  if trial is none and trial_cell != "" { return :flawed(:bad_trial) }

  has_failed_check = attention.equals_no_case_ascii("fail")
  is_check = has_failed_check or attention.equals_no_case_ascii("pass")
  if attention != "" and not is_check { return :flawed(:bad_attention) }

  ends_session = end_cell.equals_no_case_ascii("yes")
  goes_on = end_cell == "" or end_cell.equals_no_case_ascii("no")
  if not ends_session and not goes_on { return :flawed(:bad_end) }
  if ends_session and trial is none { return :flawed(:end_without_trial) }

  :row(Row {
    session,
    booth,
    ticket,
    version,
    time: written,
    trial,
    has_failed_check,
    ends_session,
  })
}

fn parse_trial(cell: Str) -> Positive? { Positive.of(try cell.to_int()) }

// The ledger writes times in RFC 3339, which ends with the year 9999.
const seconds_to_year_10000 = 253_402_300_800.0

fn parse_time(cell: Str) -> Moment? {
  seconds = cell.to_float() else return time.parse(cell)
  if not (0.0 <= seconds < seconds_to_year_10000) { return none }
  Moment.epoch() + try Duration.from_float_seconds(seconds)
}

spec fn is_needed(column: Str) -> Bool {
  column is "session" | "booth" | "ticket" | "version" | "time" | "trial" | "attention"
    or column == "ends_session"
}

pub spec fn agree_where_needed(header: [Text], cells: [Text], others: [Text]) -> Bool {
  cells.size == others.size and every at in 0..min(header.size, cells.size) {
    if is_needed(column_name(header[at])) { cells[at] == others[at] }
  }
}

// Two rows that differ only in the lab's own columns are read alike.
pub proof fn outcome_is_ignored(header: Header, cells: List<Text>, others: List<Text>) {
  require agree_where_needed(header.cells, cells, others)
  claim identical(header.read(cells), header.read(others))
}
