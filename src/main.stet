// next-condition LAB --once
import cli
import io
import json
import system
import ./status_folder { DamagedLedger, StatusFolder }
import ./study
import ./watcher { Watcher }

// Follows the trial files in a lab's folder, and keeps each booth's next assignment balanced.
data Options {
  lab: cli.File,
  once: Bool,  // update the assignments once, print the tally and exit
}

Options is cli.Cli { lab as "LAB" }

fn report(exit_code: u8, message: Str) -> u8 {
  io.report(exit_code, "next-condition: {system.unquoted_line(message)}")
}

fn run(lab: Path) -> u8 {
  design = study.parse(io.read("{lab}/study.json")) catch e {
    return match e {
      io.Error(cause) => report(2, "{cause}")
      json.Error(cause) => report(2, "study.json: {cause}")
    }
  }

  // The system releases the lock however this process ends.
  status = StatusFolder.create(lab)
  _lock = io.lock(status.lock_file(), 0s) catch io.Error { reason: :busy, .. } {
    return report(1, "another watcher is using this lab")
  }

  var keeper = Watcher.new(lab, design, status) catch DamagedLedger { reason } {
    return report(1, "status/ledger.json is damaged: {reason}")
  }

  io.write_stdout(keeper.pass())
  0
}

fn main() -> u8 {
  options = cli.read<Options>("next-condition") catch e { return cli.report(e) }
  run(options.lab.path()) catch e { report(1, "{e}") }
}
