// The folder status/, which holds all that the watcher writes. Each file is replaced in one step,
// so a reader never sees half of one.
import io
import json { Json }
import ./lab_folder { LabFolder }
import ./ledger { Ledger }
import ./plan { Progress }

// What a booth reads in next/BOOTH.json.
data Offer is Json { ticket: Text, version: Text }

pub type StatusFolder {
  pub readonly lab: LabFolder,
  // The ledger as this process last saved it. That the file reads the same isn't enough, since an
  // interrupted save may not have reached the disk.
  saved: Text? = none,
}

pub data DamagedLedger { reason: Text }

pub fn StatusFolder.new(take lab: LabFolder) -> StatusFolder { StatusFolder { lab } }

const ledger_file = "ledger.json"

pub fn StatusFolder.load(self) -> Ledger {
  top = @lab.open_status()
  contents = top.read(ledger_file) catch io.Error { reason: :missing, .. } { return Ledger {} }
  json.decode_saved<Ledger>(contents) catch e { fail DamagedLedger { reason: "{e}" } }
}

// Makes this the state that a restart begins with. Fails if the lab's folder is no longer at its
// path, so nothing that was just read from another is kept.
pub fn StatusFolder.commit(edit self, state: Ledger) {
  top = @lab.open_status()

  // Used tickets go first, since removing them works even when the disk is full.
  top.make_folders("next")
  withdraw_all_but(top, offers_of(state))

  // A run that was killed may have made status/ or changed next/ without syncing it.
  if @saved is none {
    @lab.sync()
    top.sync("next")
  }

  encoded = json.encode(state)
  if @saved == encoded and top.exists(ledger_file) { return }
  @saved = none
  top.save(ledger_file, encoded)
  @saved = encoded
}

// Shows a committed state to the booths and the staff. The tally goes last, so that no other file
// is ever behind it.
pub fn StatusFolder.publish(
  self,
  state: Ledger,
  progress: Progress?,
  sessions_csv: [u8],
  tally: Str,
) {
  top = @lab.open_status()
  for name, offer in offers_of(state) { save_if_different(top, "next/{name}", offer) }
  show_progress(top, progress)
  save_if_different(top, "sessions.csv", sessions_csv)
  save_if_different(top, "tally.txt", tally)
}

fn show_progress(top: io.Folder, progress: Progress?) {
  file = "plan.json"
  if progress is some(one) {
    // json.encode would put an i128 in quotes.
    text = "\{\"state\":\"{one.state.name}\",\"to_seat\":{one.total_to_seat()}}\n"
    save_if_different(top, file, text)
  } else if top.exists(file) {
    top.remove(file)
  }
}

// Returns the name and the contents of each file that belongs in next/.
fn offers_of(state: Ledger) -> Map<Text, Text> {
  Map.of(state.reserved, one => {
    ("{one.booth}.json", json.encode(Offer { ticket: one.ticket, version: one.version }) + "\n")
  })
}

fn withdraw_all_but(top: io.Folder, offers: Map<Text, Text>) {
  for name in top.list_names("next") {
    file = "next/{name}"
    is_current = offers.get(name) is some(offer) and holds(top, file, offer)
    if name.ends_with(".json") and not is_current { top.remove(file) }
  }
}

fn save_if_different(top: io.Folder, file: Str, contents: [u8]) {
  if not holds(top, file, contents) { top.save(file, contents) }
}

fn holds(top: io.Folder, file: Str, contents: [u8]) -> Bool {
  (top.read(file) == contents) catch io.Error { reason: :missing, .. } { false }
}
