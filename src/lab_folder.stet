// The folder that a watcher started in. It may be renamed, and another made under its name.
import file_details
import io

// While the folder is open, no other can be given its inode, even if it's deleted.
pub type LabFolder { pub readonly path: Path, folder: io.Folder }

pub data Replaced {}

pub Replaced is Shown {
  fn text(self) -> LogLine { "the lab's folder was replaced by another" }
}

pub fn LabFolder.open(path: Path) -> LabFolder {
  LabFolder { path, folder: io.Folder.open_to_read(path) }
}

// Fails with an io.Error while no folder is at the path, and with Replaced if another is.
fn LabFolder.confirm(self) {
  named = io.stat(@path) else fail io.error(@path, :missing)
  if named.kind is not :folder { fail io.error(@path, :not_folder) }
  if not (@folder.stat() is some(own) and own.is_same_file(named)) { fail Replaced {} }
}

// Returns this lab's own status/, which is made if it's missing. Nothing that's written through the
// result can reach another lab, whatever is renamed meanwhile.
pub fn LabFolder.open_status(self) -> io.Folder {
  path: Path = "{@path}/status"
  if not io.exists(path) {
    @confirm()
    file_details.make_folder(path, 0o777) catch io.Error { reason: :exists, .. } {}
  }

  status = io.Folder.open_to_edit(path)
  @confirm()
  status
}

// Makes the name of status/ durable.
pub fn LabFolder.sync(self) { @folder.sync() }
