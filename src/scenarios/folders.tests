// A lab has one watcher, and a watcher serves one folder.
import io
import sim
import server/scenarios {
  CommandResult, becomes_true, main_host, read_file, remove_file, run_command, start_command, wait,
  write_file,
}
import ../main {
  Person, ann, columns, header, in_lab, make_lab, offer_at, offers, once, rename, start_watching,
  tally_has, three_trials, two_trials, write_data,
}

with scenarios

test "a second watcher is turned away" {
  in_lab(three_trials, () => {
    _ = start_watching()
    expect run_command(each("lab", "lab --once")) == CommandResult {
      exit_code: 1,
      stderr: "next-condition: another watcher is using this lab\n",
    }
  })
}

test "a second watcher is turned away after the lock file has been deleted" {
  in_lab(three_trials, () => {
    _ = start_watching()
    remove_file("lab/status/lock")
    wait(5s)
    expect run_command("lab --once").stderr == "next-condition: another watcher is using this lab\n"
  })
}

test "however status/ is cleared and whenever another watcher starts, only one goes on" {
  in_lab(three_trials, () => {
    first = start_watching()
    remove_file("lab/status/lock")
    for name in ["ledger.json", "next/b1.json", "next/b2.json"].first_items(each(0..=3)) {
      remove_file("lab/status/{name}")
    }

    if each(false, true) { write_file("lab/status/lock", "") }
    wait(each(0s, 1s, 5s))
    second = start_command("lab")
    wait(5s)
    offers = (offer_at("b1") else panic("no offer"), offer_at("b2") else panic("no offer"))
    for _ in 0..10 {
      wait(700ms)
      expect offer_at("b1") == offers.0 and offer_at("b2") == offers.1
    }

    first.signal(:term)
    second.signal(:term)
    exit_codes = [first.wait_for_exit(1s), second.wait_for_exit(1s)]
    expect exit_codes.has(1) and exit_codes.has(143)
  })
}

fn exists(path: Path) -> Bool { main_host().run_function(() => io.exists(path)) }

const failed_pilot = "{columns}\n1,b1,t1,A,100,1,fail\n1,b1,t1,A,101,2,\n"
const replaced = "next-condition: the lab's folder was replaced by another\n"

test "a new study under the pilot's name doesn't inherit its ledger" {
  in_lab(two_trials, () => {
    write_data("1.csv", failed_pilot)
    process = start_watching()
    rename("lab", "pilot")
    wait(5s)
    expect process.exit_code() is none and not exists("lab")

    make_lab(two_trials)
    expect process.wait_for_exit(5s) == 1 and process.stderr().ends_with(replaced)
    expect not exists("lab/status")

    write_data("1.csv", "{columns}\n1,b1,t9,A,900,1,pass\n1,b1,t9,A,901,2,\n")
    expect once().contains("1 (A, b1): complete")
  })
}

test "a watcher goes on if its folder is renamed back" {
  in_lab(two_trials, () => {
    write_data("1.csv", failed_pilot)
    process = start_watching()
    before = offers()
    rename("lab", "pilot")
    wait(5s)
    expect not exists("lab")

    rename("pilot", "lab")
    Person { ..ann, start: 200.0 }.does(2)
    expect becomes_true(5s, () => tally_has("ann (A, b1): complete"))
    expect offers() == before and process.exit_code() is none
  })
}

test "whenever in a pass the folder is taken away or replaced, the two labs stay apart" {
  in_lab(two_trials, () => {
    write_data("1.csv", failed_pilot)
    _ = once()
    Person { ..ann, start: 200.0 }.does(2)

    // Before its first operation, the watcher hasn't started in any folder.
    (operation, is_replaced) = (each(2..=160), each(false, true))
    (_, swap) = sim.pause_at_file_operation(
      operation,
      1m,
      () => run_command("lab --once"),
      _ => {
        rename("lab", "pilot")
        if is_replaced {
          make_lab(two_trials)
          Person { id: "newcomer", version: "B", start: 900.0 }.does(2)
        }
      },
    )

    if operation == 160 { expect swap is none }  // So no operation was left out.
    if swap is none { return }
    expect not exists(if is_replaced { "lab/status" } else { "lab" })
    expect read_file("pilot/status/ledger.json")?.contains("newcomer") == false
  })
}

test "a watcher waits out a plain file at its folder's path" {
  in_lab(two_trials, () => {
    process = start_watching()
    before = offers()
    rename("lab", "pilot")
    write_file("lab", "a note")
    wait(5s)
    expect process.exit_code() is none and read_file("lab") == "a note"

    remove_file("lab")
    rename("pilot", "lab")
    write_data("a.csv", header + "ann,b1,t1,A,100,1,\nann,b1,t1,A,101,2,\n")
    expect becomes_true(5s, () => tally_has("ann (A, b1): complete")) and offers() == before
  })
}

fn copy_lab(to: Str) {
  for entry in main_host().run_function(() => io.walk("lab", _ => true)) {
    if entry.stat.kind is not :file { continue }
    write_file("{to}/{entry.name}", read_file("lab/{entry.name}") else panic("it was listed"))
  }
}

test "a lab that's copied with its status/ is the same study" {
  in_lab(two_trials, () => {
    failing = header + "ann,b1,t1,A,100,1,fail\nann,b1,t1,A,101,2,\n"
    write_data("a.csv", failing)
    expect once().contains("ann (A, b1): failed")

    copy_lab("backup")
    write_file("backup/data/a.csv", failing.replace("fail", ""))
    remove_file("backup/status/sessions.csv")
    expect run_command("backup --once").exit_code == 0
    expect read_file("backup/status/sessions.csv")?.cut('\n').1
      == "ann,A,failed,2,1,1970-01-01T00:01:40Z,no\n"
    for name in ["status/next/b1.json", "status/next/b2.json"] {
      expect read_file("backup/{name}") is some(offer) and offer == read_file("lab/{name}")
    }
  })
}
