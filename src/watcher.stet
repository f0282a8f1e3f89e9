// Keeps status/ up to date with the trial files.
import ./ledger { Ledger }
import ./scan { Scanner }
import ./status_folder { StatusFolder }
import ./study { Study }
import ./tally

pub type Watcher { design: Study, scanner: Scanner, status: StatusFolder, state: Ledger }

pub fn Watcher.new(lab: Path, take design: Study, take status: StatusFolder) -> Watcher {
  state = status.load()
  Watcher { design, scanner: Scanner.new(lab), status, state }
}

// Looks at the files once, and returns the tally.
pub fn Watcher.pass(edit self) -> Text {
  // A booth is never offered an assignment that a crash could make the watcher forget.
  claim before StatusFolder.publish(_, shown, _) { StatusFolder.commit(state: shown) returned _ }

  found = @scanner.scan()
  now = Clock.now()

  // Draws that couldn't be saved are dropped, since the tally may be different by the next pass.
  var next = copy @state
  next.update(found, @design, now)
  @status.commit(next)
  @state = next

  text = tally.text(@state, found.problems, @design, now)
  @status.publish(@state, text)
  text
}
