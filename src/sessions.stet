// Judges each session, and follows it as its files change.
import json { Json }
import ./digest { Check, Leader }
import ./evidence { Evidence }
import ./study { Positive, Study }

part specs/sessions

pub table Status | is_counted: Bool {
  complete       | true
  running        | true
  abandoned      | false
  failed         | false  // It failed too many attention checks.
  excluded       | false
  invalid        | false  // It didn't run exactly one of the study's versions.
  missing        | false  // Its files are gone.
}

// The facts that a session is judged by. Most are those of its rows as they now stand, but its
// failed checks, tickets and start outlast the rows that showed them.
//
// It says how far the session has got in two ways, which differ once rows have been lost:
// - `newest_row` and `trial_count` go by the rows that it has now, and fall when lost ones are
//   given up. They show whether the files have gained or lost rows, so a file that comes back is a
//   gain.
// - `latest_times` and `highest_trial` don't fall. They show whether a row has been seen before, so
//   that file doesn't put its session back in a booth that it has left.
pub data Record {
  versions: List<Text>,
  booth: Text,
  trial_count: Size,
  first_missing_trial: Positive,
  failed_checks: Set<Check>,
  newest_row: Moment,  // by the booth's clock, so it's only compared with the session's other rows
  last_heard: Moment,
  files: List<Text>,
  is_excluded: Bool,
  is_missing: Bool = false,
  started: Moment? = none,     // An older ledger has none, until the session's rows are seen again.
  end_mark: Int? = none,       // the lowest trial that its booth marked as the last
  tickets: Set<Text> = Set(),  // all that it has shown, since its ID was last mended
  highest_trial: Int = 0,
  latest_times: Map<Text, Moment> = Map(),  // by booth, since their clocks may differ
}

pub Record is Json {
  version = 2

  fn upgrade(take old: RecordV1) -> Record {
    Record {
      versions: old.versions,
      booth: old.booth,
      trial_count: old.trial_count,
      first_missing_trial: old.first_missing_trial,
      failed_checks: Set.of(old.failed_checks.map(trial => Check.in_trial(trial))),
      newest_row: old.newest_row,
      last_heard: old.last_heard,
      files: old.files,
      is_excluded: old.is_excluded,
      is_missing: old.is_missing,
    }
  }
}

// A record in an older ledger, whose failed checks are trial numbers.
data RecordV1 {
  versions: List<Text>,
  booth: Text,
  trial_count: Size,
  first_missing_trial: Positive,
  failed_checks: Set<Int>,
  newest_row: Moment,
  last_heard: Moment,
  files: List<Text>,
  is_excluded: Bool,
  is_missing: Bool = false,
}

pub RecordV1 is Json

pub fn Record.of(seen: Evidence) -> Record {
  claim every trial in 1..result.first_missing_trial { seen.facts.trials.has(trial) }
  claim not seen.facts.trials.has(result.first_missing_trial) and not result.is_missing
  claim every version: Text {
    result.versions.has(version) == seen.facts.versions.has(version)
  }

  claim result.versions.size == seen.facts.versions.size
  claim result.failed_checks == seen.facts.failed_checks and result.is_excluded == seen.is_excluded
  claim result.started == seen.started and result.tickets == seen.facts.tickets
  claim if result.end_mark is some(end) {
    seen.facts.end_marks.has(end) and every mark in seen.facts.end_marks { end <= mark }
  } else {
    seen.facts.end_marks.is_empty()
  }

  (booth, last_heard) = seen.last_activity()
  Record {
    versions: seen.facts.versions.keys().sorted(),
    booth,
    trial_count: seen.facts.trials.size,
    first_missing_trial: seen.first_missing_trial(),
    failed_checks: seen.facts.failed_checks,
    newest_row: seen.newest.row.rank,
    last_heard,
    files: seen.files,
    is_excluded: seen.is_excluded,
    started: seen.started,
    end_mark: seen.facts.end_marks.keys().min(),
    tickets: seen.facts.tickets,
    highest_trial: seen.furthest.row.rank,
    latest_times: Map.of_pairs([(seen.newest.row.booth, seen.newest.row.rank)]),
  }
}

// Returns the record that would take this one's place if the files bring news. A row that's been
// seen before doesn't decide the booth, since its file's date may be that of a move.
pub fn Record.next(self, seen: Evidence) -> Record {
  Evidence { newest, furthest, .. } = seen
  (booth, last_heard) = match (@is_later(newest.row), @is_further(furthest.row)) {
    (true, true) => seen.last_activity()
    (true, false) => (copy newest.row.booth, newest.written)
    (false, true) if furthest.written >= @last_heard => (copy furthest.row.booth, furthest.written)
    (false, true) => (copy @booth, @last_heard)  // It's an older row by both clocks.
    (false, false) => (copy @booth, seen.last_activity().1)
  }

  var latest_times = copy @latest_times
  edit latest = latest_times.get_or_insert(newest.row.booth, newest.row.rank)
  latest = max(latest, newest.row.rank)
  highest_trial = max(@highest_trial, furthest.row.rank)
  Record { ..Record.of(seen), booth, last_heard, highest_trial, latest_times }
}

fn Record.is_later(self, row: Leader<Moment>) -> Bool {
  row.rank > max(@newest_row, @latest_times.get(row.booth) else @newest_row)
}

fn Record.is_further(self, row: Leader<Int>) -> Bool {
  row.rank > @highest_trial and row.rank >= @first_missing_trial
}

pub fn Record.did_every_trial(self, design: Study) -> Bool { @first_missing_trial > design.trials }

// An end mark lets off the trials after it, and none before it.
fn Record.is_finished(self, design: Study) -> Bool {
  @did_every_trial(design) or (@end_mark is some(end) and @first_missing_trial > end)
}

fn Record.is_active(self, design: Study, now: Moment) -> Bool {
  not @is_finished(design) and now - @last_heard < design.patience()
}

// Someone who has failed the checks no longer counts, but is still sitting there.
pub fn Record.occupies(self, booth: Str, design: Study, now: Moment) -> Bool {
  @booth == booth and @is_active(design, now) and not @is_excluded and not @is_missing
}

pub fn Record.judge(self, design: Study, now: Moment) -> Status {
  spec is_usable = not @is_excluded
    and not @is_missing
    and @versions.size == 1
    and design.versions.has(@versions[0])
    and @failed_checks.size <= design.allowed_failed_checks
  spec owes_nothing = @first_missing_trial > min(@end_mark else design.trials, design.trials)
  spec is_quiet = now - @last_heard >= Duration.from_seconds(design.abandoned_after_seconds)
  claim (result == :complete) == (is_usable and owes_nothing)
  claim (result == :running) == (is_usable and not owes_nothing and not is_quiet)
  claim (result == :abandoned) == (is_usable and not owes_nothing and is_quiet)

  if @is_excluded { return :excluded }
  if @is_missing { return :missing }
  if @versions.size != 1 or not design.versions.has(@versions[0]) { return :invalid }
  if @failed_checks.size > design.allowed_failed_checks { return :failed }
  if @is_finished(design) { return :complete }
  if @is_active(design, now) { :running } else { :abandoned }
}

// The lab is never told that it has a participant whose data it can't use.
pub proof fn complete_means_usable(seen: Evidence, design: Study, now: Moment) {
  claim if Record.of(seen).judge(design, now) == :complete {
    not seen.is_excluded
      and seen.facts.failed_checks.size <= design.allowed_failed_checks
      and every trial in 1..=design.trials {
        seen.facts.trials.has(trial) or any mark in seen.facts.end_marks { mark < trial }
      }
  }
}

pub data Session {
  record: Record,
  status: Status,
  was_resumed: Bool = false,         // It went on after it had been judged abandoned.
  doubted_since: Moment? = none,     // when its files began to show less than its record does
  exclusion_lifted: Moment? = none,  // the time of the pass that last lifted one
}

// How long rows have to stay away before they're taken to be lost. A file that's being rewritten,
// or moved by way of another folder, is back sooner.
const grace = 1m

pub fn Session.new(take record: Record, design: Study, now: Moment) -> Session {
  claim result.status == result.record.judge(design, now)

  record.last_heard = min(record.last_heard, now)
  Session { status: record.judge(design, now), record }
}

pub fn Session.counts_for(self, version: Str) -> Bool {
  @status.is_counted and @record.versions.first() == version
}

pub fn Session.is_complete_in(self, version: Str) -> Bool {
  @status is :complete and @counts_for(version)
}

// What a pass over the files found of a session that's already known.
pub data Sighting {
  record: Record?,
  unreadable_files: List<Text> = [],
  is_mended: Bool = false,  // Someone who shared its ID has been given another.
}

fn Sighting.is_all_read(self) -> Bool { @unreadable_files.is_empty() }

pub fn Session.follow(edit self, sighting: Sighting, design: Study, now: Moment) {
  claim @status == @record.judge(design, now)

  // A failed check is recorded at once, and starting over in a new file doesn't undo it. Only a
  // mend does, and only while every file can be read.
  spec may_forget = sighting.is_mended and sighting.unreadable_files.is_empty()
  spec since = min(old @doubted_since else now, now)
  spec is_in_grace = now - since < 1m and (old @record).is_ahead_of(sighting.record)
  claim if may_forget and not is_in_grace {
    @record.has_only(sighting.record)
  } else {
    @record.adds_up(old @record, sighting.record)
  }

  claim if may_forget and is_in_grace { @doubted_since == since }

  // An exclusion takes effect at once.
  claim if sighting.record is some(seen) and seen.is_excluded { @status == :excluded }

  // It isn't lifted while the file that caused it may still be there.
  claim if old @record.is_excluded and not sighting.unreadable_files.is_empty() {
    @status == :excluded and every name in sighting.unreadable_files { @record.files.has(name) }
  }

  // Every file that was seen is remembered, in case it can't be read next time.
  claim if sighting.record is some(seen) {
    every name in seen.files { @record.files.has(name) }
  }

  // While every file can be read, a mark that's gone from them is doubted, and for under a minute.
  claim if sighting.record is some(seen)
      and sighting.unreadable_files.is_empty()
      and @record.end_mark != seen.end_mark {
    @doubted_since == min(old @doubted_since else now, now) and now - (@doubted_since else now) < 1m
  }

  // Only a new row can bring a session back to life, or take it to another booth.
  claim if not (sighting.record is some(seen) and seen.has_more_than(old @record)) {
    @record.last_heard <= old @record.last_heard and @record.booth == old @record.booth
  }

  // New rows replace the record at once, and a mark never waits.
  claim if sighting.record is some(seen) and seen.has_more_than(old @record) {
    @record.booth == seen.booth
      and @record.last_heard == min(seen.last_heard, now)
      and @record.versions == seen.versions
      and @record.first_missing_trial == seen.first_missing_trial
      and @record.end_mark == seen.end_mark
      and @record.is_missing == seen.is_missing
      and (@record.is_excluded == seen.is_excluded or not sighting.unreadable_files.is_empty())
  }

  claim if sighting.record?.end_mark is some(mark) { @record.end_mark is some(end) and end <= mark }

  // The files have the last word only if they can all be read, and no lost row may still come back.
  // Until then, no exclusion is lifted, and no mend counts. If one did, a file that's half
  // rewritten would clear a true failure.
  lost_since = @rows_lost_since(sighting, now)
  may_come_back = lost_since is some(time) and now - time < grace
  is_final = sighting.is_all_read() and not may_come_back

  was_excluded = @record.is_excluded
  if lost_since is not none { @doubted_since = lost_since }
  @follow_rows(sighting.record, is_final)
  @follow_exclusion(was_excluded, sighting.record, is_final, now)
  if sighting.is_mended and is_final { @record.start_afresh(sighting.record) }
  @record.add_files(sighting.unreadable_files)

  // A date in the future mustn't keep a session running until then.
  @record.last_heard = min(@record.last_heard, now)
  @status = @record.judge(design, now)
}

pub fn Session.after(self, sighting: Sighting, design: Study, now: Moment) -> Session {
  var session = copy self
  session.follow(sighting, design, now)
  session
}

// Returns when the files began to lack rows or an end mark that the record has. They aren't taken
// to lack any if they have new rows, or if one of them can't be read.
fn Session.rows_lost_since(self, sighting: Sighting, now: Moment) -> Moment? {
  has_lost_rows = match sighting.record {
    some(seen) =>
      not seen.has_more_than(@record) and (@record.has_more_than(seen) or @record.ends_before(seen))
    none => true
  }

  if has_lost_rows and sighting.is_all_read() { min(@doubted_since else now, now) } else { none }
}

// New rows replace the record at once. Without any, it stands until the files are final.
fn Session.follow_rows(edit self, seen: Record?, is_final: Bool) {
  shown = seen else {
    if is_final { @record.is_missing = true }
    return
  }

  if shown.has_more_than(@record) {
    if @status == :abandoned { @was_resumed = true }
    @adopt(shown)
  } else if is_final {
    // Nothing is new, so the files' dates are ignored. A copy or a `touch` revives or moves nobody.
    Record { booth, last_heard, highest_trial, latest_times, .. } = @record
    @adopt(Record { ..shown, booth, last_heard, highest_trial, latest_times })
  } else {
    // The old record stands, but neither a failed check nor a new end mark waits.
    @record.remember(shown)
    if shown.ends_before(@record) { @record.end_mark = shown.end_mark }
    @record.add_files(shown.files)
  }
}

// An exclusion begins at once. It's lifted only when the files are final, and have the session's
// rows in data/ alone.
fn Session.follow_exclusion(
  edit self,
  was_excluded: Bool,
  seen: Record?,
  is_final: Bool,
  now: Moment,
) {
  is_lifted = was_excluded and is_final and seen?.is_excluded == false
  @record.is_excluded = seen?.is_excluded == true or (was_excluded and not is_lifted)
  if is_lifted { @exclusion_lifted = now }
}

// After a mend, the record keeps only what the session's files show, since the rest may have been
// the other person's.
fn Record.start_afresh(edit self, seen: Record?) {
  @failed_checks = seen?.failed_checks else Set()
  @tickets = seen?.tickets else Set()
  @started = seen?.started

  // If the other person had got further, this one's next rows would pass for old ones, and wouldn't
  // take them to another booth.
  (@highest_trial, @latest_times) = (0, Map())
}

fn Session.adopt(edit self, seen: Record) {
  before = replace(edit @record, seen)
  @record.remember(before)
  @doubted_since = none
}

// These outlast the rows that showed them.
fn Record.remember(edit self, other: Record) {
  @failed_checks.add_all(other.failed_checks)
  @tickets.add_all(other.tickets)
  @started = earlier(@started, other.started)
}

fn Record.add_files(edit self, names: [Text]) {
  for name in names { @files.push_unique(name) }
}

fn earlier(a: Moment?, b: Moment?) -> Moment? {
  if a is some(first) and b is some(second) { min(first, second) } else { a else b }
}

fn Record.has_more_than(self, other: Record) -> Bool {
  @newest_row > other.newest_row or @trial_count > other.trial_count
}

fn Record.ends_before(self, other: Record) -> Bool {
  @end_mark is some(end) and (other.end_mark is not some(other_end) or end < other_end)
}
