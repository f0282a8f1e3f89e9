// The folder status/, which holds all that the watcher writes. Each file is replaced in one step,
// so a reader never sees half of one.
import io
import json { Json }
import ./ledger { Ledger }
import ./plan { Progress }

// What a booth reads in next/BOOTH.json.
data Offer is Json { ticket: Text, version: Text }

pub type StatusFolder {
  top: Path,
  // The ledger as this process last saved it. That the file reads the same isn't enough, since an
  // interrupted save may not have reached the disk.
  saved: Text? = none,
}

pub data DamagedLedger { reason: Text }

pub fn StatusFolder.create(lab: Path) -> StatusFolder {
  top: Path = "{lab}/status"
  io.make_folders(top)
  StatusFolder { top }
}

fn StatusFolder.ledger_file(self) -> Path { "{@top}/ledger.json" }
fn StatusFolder.next(self) -> Path { "{@top}/next" }

pub fn StatusFolder.load(self) -> Ledger {
  contents = io.read(@ledger_file()) catch io.Error { reason: :missing, .. } { return Ledger {} }
  json.decode_saved<Ledger>(contents) catch e { fail DamagedLedger { reason: "{e}" } }
}

// Makes this the state that a restart begins with.
pub fn StatusFolder.commit(edit self, state: Ledger) {
  // Used tickets go first, since removing them works even when the disk is full.
  io.make_folders(@next())
  @withdraw_all_but(offers_of(state))

  // A run that was killed may have changed next/ without syncing it.
  if @saved is none { io.sync(@next()) }

  encoded = json.encode(state)
  if @saved == encoded and io.exists(@ledger_file()) { return }
  @saved = none
  io.save(@ledger_file(), encoded)
  @saved = encoded
}

// Shows a committed state to the booths and the staff. The tally goes last, so that no other file
// is ever behind it.
pub fn StatusFolder.publish(
  self,
  state: Ledger,
  progress: Progress?,
  sessions_csv: [u8],
  tally: Str,
) {
  for name, offer in offers_of(state) { save_if_different("{@next()}/{name}", offer) }
  @show_progress(progress)
  save_if_different("{@top}/sessions.csv", sessions_csv)
  save_if_different("{@top}/tally.txt", tally)
}

fn StatusFolder.show_progress(self, progress: Progress?) {
  file: Path = "{@top}/plan.json"
  if progress is some(one) {
    // json.encode would put an i128 in quotes.
    save_if_different(file, "\{\"state\":\"{one.state.name}\",\"to_seat\":{one.total_to_seat()}}\n")
  } else if io.exists(file) {
    io.remove(file)
  }
}

// Returns the name and the contents of each file that belongs in next/.
fn offers_of(state: Ledger) -> Map<Text, Text> {
  Map.of(state.reserved, one => {
    ("{one.booth}.json", json.encode(Offer { ticket: one.ticket, version: one.version }) + "\n")
  })
}

fn StatusFolder.withdraw_all_but(self, offers: Map<Text, Text>) {
  for name in io.list_names(@next()) {
    file: Path = "{@next()}/{name}"
    is_current = offers.get(name) is some(offer) and holds(file, offer)
    if name.ends_with(".json") and not is_current { io.remove(file) }
  }
}

fn save_if_different(file: Path, contents: [u8]) {
  if not holds(file, contents) { io.save(file, contents) }
}

fn holds(file: Path, contents: [u8]) -> Bool {
  (io.read(file) == contents) catch io.Error { reason: :missing, .. } { false }
}
