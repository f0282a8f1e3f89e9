// Writes the tally, and the reason for each number in it, for the lab's staff to read.
import csv
import printf
import system
import unicode
import ./balance { Assignment }
import ./digest { Check }
import ./evidence { Findings }
import ./ledger { Ledger }
import ./plan { Progress }
import ./sample { Standing }
import ./sessions { Record, Session }
import ./shared_ids
import ./study { Study }

pub fn text(state: Ledger, problems: [Text], design: Study, now: Moment) -> Text {
  ids = state.sessions.keys().sorted()
  standings = sample.standings(design, state.sessions)
  session_lines = ids.map(id => describe_in_full(id, state.sessions[id], standings[id], design))
  plan_line = plan.progress(design, state.sessions).map(one => describe_progress(one) + "\n")
  totals_table(state, design)
    + (plan_line else "")
    + section("Problems", problems)
    + section("Booths", design.booths.map(booth => describe_booth(booth, state, design, now)))
    + section("Sessions", session_lines)
    + section("Assignments", describe_assignments(state))
}

// Lists the same sessions for a program to read. An ID has the bytes that it had in its trial file.
pub fn sessions_csv(state: Ledger, design: Study) -> List<u8> {
  standings = sample.standings(design, state.sessions)
  var writer = csv.Writer.for_programs(',', line_ending: :lf)
  writer.write_row([
    "session", "version", "verdict", "trials", "failed_checks", "started", "sample",
  ])
  for id in state.sessions.keys().sorted() {
    Session { record, status, .. } = state.sessions[id]
    writer.write_row([
      id,
      describe_versions(record),
      status.name,
      "{record.trial_count}",
      "{record.failed_checks.size}",
      record.started.map(clock_time) else "",
      standings[id].name,
    ])
  }

  system.raw_name_bytes(writer.take_text())
}

// Returns a line for each new verdict and each new assignment.
pub fn news(before: Ledger, after: Ledger, design: Study) -> List<Text> {
  var lines = List<Text>()
  for id, session in after.sessions {
    if before.sessions.get(id)?.status != session.status {
      lines.push(describe_session(id, session, design))
    }
  }

  lines + after.reserved.filter(one => not before.reserved.has(one)).map(describe_assignment)
}

pub fn shared_id_warnings(state: Ledger, found: Findings) -> List<Text> {
  found.sessions.keys()
    .filter(id => shared_ids.may_be_shared(id, state.sessions, found))
    .sorted()
    .map(id => {
      tickets = found.sessions[id].facts.tickets.keys().sorted()
      listed = "{tickets.size} tickets ({tickets.join(", ")})"
      "session {id} has {listed}, so two people may share this ID"
    })
}

fn section(title: Str, lines: [Text]) -> Text {
  if lines.is_empty() { return "" }

  // IDs and file names come from outside, and mustn't be able to forge a line.
  "\n{title}\n" + lines.map(line => "  {printf.replace_control_chars(line)}\n").join("")
}

fn totals_table(state: Ledger, design: Study) -> Text {
  var rows: List<List<Text>> = [["Version", "Complete", "Running", "Reserved", "Total"]]
  for version in design.versions {
    complete = state.sessions.count((_, one) => one.is_complete_in(version))
    running = state.sessions.count((_, one) => one.counts_for(version) and one.status is :running)
    reserved = state.reserved.count(one => one.version == version)
    total = balance.total(version, state.sessions, state.reserved)
    rows.push([version, "{complete}", "{running}", "{reserved}", "{total}"])
  }

  unicode.format_table(rows, [:left, :right, :right, :right, :right])
}

pub fn describe_progress(progress: Progress) -> Text {
  by_version = progress.to_seat.map(((version, count)) => "{version} {count}").join(", ")
  to_seat = "{progress.total_to_seat()} more to seat ({by_version})"
  "Plan: {progress.per_version} per version, {progress.state.name}, {to_seat}"
}

fn describe_booth(booth: Str, state: Ledger, design: Study, now: Moment) -> Text {
  occupants =
    state.sessions.keys().filter(id => { state.sessions[id].record.occupies(booth, design, now) })
  use = if occupants.is_empty() { "free" } else { "in use by {occupants.join(" and ")}" }
  match state.assignment_of(booth) {
    some(next) => "{booth}: {use}, next is {next.version}"
    none if occupants.is_empty() => "{booth}: {use}, no place left"
    none => "{booth}: {use}"
  }
}

fn describe_in_full(id: Str, session: Session, standing: Standing, design: Study) -> Text {
  note = if standing is :spare { "; spare" } else { "" }
  "{describe_session(id, session, design)}{note} [{session.record.files.join(", ")}]"
}

fn describe_session(id: Str, session: Session, design: Study) -> Text {
  record = session.record
  var notes: List<Text> = [reason(session, design)]
  if session.was_resumed { notes.push("resumed after it had been abandoned") }
  if session.exclusion_lifted is some(lifted) and session.status != :excluded {
    notes.push("was excluded until {clock_time(lifted)}")
  }

  if record.files.size > 1 { notes.push("one session in {record.files.size} files") }
  if not design.booths.has(record.booth) { notes.push("its booth isn't in the study") }

  versions = describe_versions(record)
  verdict = if session.status.is_counted { "counted" } else { "not counted" }
  "{id} ({versions}, {record.booth}): {session.status.name}, {verdict}: {notes.join("; ")}"
}

fn describe_versions(record: Record) -> Text { record.versions.join(" and ") }

fn reason(session: Session, design: Study) -> Text {
  record = session.record
  progress = "{record.trial_count} of {design.trials.with_noun("trial")}"
  match session.status {
    :complete => match record.end_mark {
      some(end) if not record.did_every_trial(design) =>
        "ended early, at trial {end} of {design.trials}"
      else => "did every trial"
    }
    :running => progress
    :abandoned => {
      since = clock_time(record.last_heard)
      "{progress}, no trial {record.first_missing_trial}, quiet since {since}"
    }
    :failed => {
      checks = record.failed_checks.size.with_noun("attention check")
      which = describe_checks(record.failed_checks)
      "failed {checks} ({which}), and the study allows {design.allowed_failed_checks}"
    }
    :excluded => "a file of it was put in excluded/"
    :invalid => "it didn't run exactly one of the study's versions"
    :missing => "its rows are no longer in any file"
  }
}

fn describe_checks(checks: Set<Check>) -> Text {
  var trials = List<Int>(), times = List<Moment>()
  for check in checks {
    match check {
      :in_trial(trial) => trials.push(trial)
      :unnumbered(time) => times.push(time)
    }
  }

  (trials.sorted().map(trial => "trial {trial}") + times.sorted().map(clock_time)).join(", ")
}

fn describe_assignments(state: Ledger) -> List<Text> {
  var all = state.closed.map(one => {
    (one.assignment, one.used_by.map(id => "used by {id}") else "withdrawn, as the study changed")
  })

  for one in state.reserved { all.push((one, "waiting")) }

  // Within one pass, each draw sees one more place taken than the draw before it.
  all.sort_by(((one, _)) => (one.drawn, one.totals.values().sum()))
  all.map(((one, fate)) => "{clock_time(one.drawn)} {describe_assignment(one)}; {fate}")
}

fn describe_assignment(assignment: Assignment) -> Text {
  Assignment { ticket, version, totals, .. } = assignment
  is_tied = totals.count((_, total) => total == totals.get(version)) > 1
  why = if is_tied { "drawn from a tie for the fewest" } else { "which had the fewest" }
  "{ticket}: {version}, {why} ({totals.map((name, total) => "{name} {total}").join(", ")})"
}

fn clock_time(moment: Moment) -> Text { "{moment.round_down(1s)}".replace(".000Z", "Z") }
