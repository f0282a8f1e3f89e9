// next-condition LAB
import cli
import io
import json
import ./study

// Follows the trial files in a lab's folder, and keeps each booth's next assignment balanced.
data Options { lab: cli.File }

Options is cli.Cli { lab as "LAB" }

fn main() -> u8 {
  options = cli.read<Options>("next-condition") catch e { return cli.report(e) }
  lab = options.lab.path()
  design = study.parse(io.read("{lab}/study.json")) catch e {
    return match e {
      io.Error(cause) => io.report(2, "next-condition: {cause}")
      json.Error(cause) => io.report(2, "next-condition: study.json: {cause}")
    }
  }

  Console.print("{design.versions.size} versions, {design.booths.size} booths")
  0
}
