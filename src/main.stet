// next-condition LAB [--once]
import cli
import io
import json
import sockets
import system
import tasks
import ./lab_folder { LabFolder }
import ./lab_lock { LabLock }
import ./status_folder { DamagedLedger }
import ./study
import ./watcher { Watcher }

// Follows the trial files in a lab's folder, and keeps each booth's next assignment balanced.
data Options {
  lab: cli.File,
  once: Bool,  // update the assignments once, print the tally and exit
}

Options is cli.Cli { lab as "LAB" }

fn report(exit_code: u8, message: Str) -> u8 {
  io.report(exit_code, "next-condition: {system.unquoted_line(message)}")
}

fn run(path: Path, is_once: Bool) -> u8 {
  study_file: Path = "{path}/study.json"
  lab = LabFolder.open(path) catch e { return report(2, "{io.error(study_file, e.reason)}") }
  design = study.parse(io.read(study_file)) catch e {
    return match e {
      io.Error(cause) => report(2, "{cause}")
      json.Error(cause) => report(2, "study.json: {cause}")
    }
  }

  var lock = LabLock.acquire(lab)
  var keeper = Watcher.new(lab, design) catch DamagedLedger { reason } {
    return report(1, "status/ledger.json is damaged: {reason}")
  }

  if is_once { io.write_stdout(keeper.pass()) } else { keeper.run(edit lock) }
  0
}

fn main() -> u8 {
  options = cli.read<Options>("next-condition") catch e { return cli.report(e) }

  // Being killed would be safe too, but could leave a temporary file behind.
  (exit_code, received) = sockets.until_signal([:int, :term, :hup], 5s, () => {
    run(options.lab.path(), options.once) catch e {
      if tasks.is_canceled() { 1 } else { report(1, "{e}") }
    }
  })

  if received is some(signal) { Signals.exit_with_signal(signal) }
  exit_code
}
