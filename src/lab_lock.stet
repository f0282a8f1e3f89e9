// Keeps a second watcher out of the lab. The system releases the lock however this process ends.
import io

pub type LabLock { lab: Path, file: io.File }

pub data AnotherWatcher {}

pub AnotherWatcher is Shown {
  fn text(self) -> LogLine { "another watcher is using this lab" }
}

fn lock_file(lab: Path) -> Path { "{lab}/status/lock" }

pub fn LabLock.acquire(lab: Path) -> LabLock {
  io.make_folders("{lab}/status")
  file = io.open_to_write(lock_file(lab))
  file.lock(0s) catch io.Error { reason: :busy, .. } { fail AnotherWatcher {} }
  LabLock { lab, file }
}

// A lock on a file that has been deleted keeps nobody out, so it has to be taken again.
pub fn LabLock.renew(edit self) {
  if io.stat(lock_file(@lab)) is some(named) and named.is_same_file(@file.stat()) { return }
  self = LabLock.acquire(@lab)
}
