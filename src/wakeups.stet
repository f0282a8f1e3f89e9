// Waits until it's worth looking at the files again.
import file_watch
import tasks

// Time alone can end a session, and the system reports no writes that another machine makes to a
// network share. So the files are looked at this often even if nothing is reported.
const poll_interval = 2s

// A burst of writes, or both halves of a move, are handled in one pass.
const settling_time = 100ms

pub type Wakeups { changes: file_watch.TreeWatch? }

pub fn Wakeups.start(lab: Path) -> Wakeups {
  changes = file_watch.watch_tree(lab, ["/status"]) catch e {
    Log.line("can't watch for changes, so looking every {poll_interval}: {e}")
    return Wakeups { changes: none }
  }

  Wakeups { changes }
}

pub fn Wakeups.wait(edit self) {
  if edit @changes is some(watch) {
    // Every pass lists all the files, so it doesn't matter which ones changed, or if reports were
    // lost. A watch that fails is tried again next time.
    _ = tasks.limit_waits(poll_interval, () => watch.next()) catch _ {
      _ = tasks.sleep(poll_interval)
    }
  } else {
    _ = tasks.sleep(poll_interval)
  }

  _ = tasks.sleep(settling_time)
}
