// These tests run the real main on a simulated machine.
import server/scenarios { CommandResult, run_command, write_file }

with scenarios

const study_json = `{"versions": ["A", "B"], "booths": ["b1", "b2"], "trials": 3}`

fn in_lab(scene: fn()) {
  scenarios.run(main, autostart: false, files: [("lab/study.json", study_json)], scene)
}

test "a study that's missing or wrong is refused, with the reason" {
  in_lab(() => {
    expect run_command("lab").exit_code == 0
    expect run_command("elsewhere") == CommandResult {
      exit_code: 2,
      stderr: "next-condition: \"elsewhere/study.json\": no such file or folder\n",
    }

    write_file("lab/study.json", study_json.replace("B", "A"))
    expect run_command("lab") == CommandResult {
      exit_code: 2,
      stderr: "next-condition: study.json: \"versions\": must be one or more different names, made of letters, digits, - and _\n",
    }
  })
}
