// The terms that claims about sessions use. Nothing here is run.
part of sessions

pub spec fn has_unseen_time(record: Record, shown: Evidence) -> Bool {
  Leader { rank, booth } = shown.newest.row
  rank > record.newest_row and (record.latest_times.get(booth) is not some(time) or rank > time)
}

pub spec fn has_unseen_trial(record: Record, shown: Evidence) -> Bool {
  shown.furthest.row.rank > max(record.highest_trial, record.first_missing_trial - 1)
}

// The files have lost rows or an end mark, and gained no rows.
spec fn Record.is_ahead_of(self, seen: Record?) -> Bool {
  shown = seen else return true
  not shown.has_more_than(self) and (@has_more_than(shown) or @ends_before(shown))
}

// It remembers nothing but what the files show.
spec fn Record.has_only(self, seen: Record?) -> Bool {
  shown = seen else return @failed_checks.is_empty() and @tickets.is_empty() and @started is none
  @failed_checks == shown.failed_checks and @tickets == shown.tickets and @started == shown.started
}

// It remembers just what it did before, and what the files show.
spec fn Record.adds_up(self, before: Record, seen: Record?) -> Bool {
  @started == earlier(before.started, seen?.started)
    and (every check: Check {
      @failed_checks.has(check)
        == (before.failed_checks.has(check)
          or (seen is some(shown) and shown.failed_checks.has(check)))
    })
    and every ticket: Text {
      @tickets.has(ticket)
        == (before.tickets.has(ticket) or (seen is some(shown) and shown.tickets.has(ticket)))
    }
}
