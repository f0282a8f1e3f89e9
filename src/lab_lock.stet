// Keeps a second watcher out of the lab. The system releases the lock however this process ends.
import io
import ./lab_folder { LabFolder }

pub type LabLock { file: io.File }

pub data AnotherWatcher {}

pub AnotherWatcher is Shown {
  fn text(self) -> LogLine { "another watcher is using this lab" }
}

pub fn LabLock.acquire(lab: LabFolder) -> LabLock {
  file = lab.open_status().open_to_write("lock")
  file.lock(0s) catch io.Error { reason: :busy, .. } { fail AnotherWatcher {} }
  LabLock { file }
}

// A lock on a file that has been deleted keeps nobody out, so it has to be taken again.
pub fn LabLock.renew(edit self, lab: LabFolder) {
  if lab.open_status().stat("lock") is some(named) and named.is_same_file(@file.stat()) { return }
  self = LabLock.acquire(lab)
}
