// Keeps status/ up to date with the trial files.
import io
import system
import tasks
import ./lab_folder { LabFolder }
import ./lab_lock { LabLock }
import ./ledger { Ledger }
import ./plan
import ./scan { Scan, Scanner }
import ./status_folder { StatusFolder }
import ./study { Study }
import ./tally
import ./wakeups { Wakeups }

pub type Watcher {
  design: Study,
  scanner: Scanner,
  status: StatusFolder,
  state: Ledger,
  problem_count: Size = 0,
  logged_plan_state: plan.State? = none,
}

pub fn Watcher.new(take lab: LabFolder, take design: Study) -> Watcher {
  scanner = Scanner.new(lab.path)
  status = StatusFolder.new(lab)
  state = status.load()
  Watcher { design, scanner, status, state }
}

// Looks at the files once, and returns the tally.
pub fn Watcher.pass(edit self) -> Text {
  // A booth is never offered an assignment that a crash could make the watcher forget.
  claim before StatusFolder.publish(_, shown, _, _, _) {
    StatusFolder.commit(state: shown) returned _
  }

  // The ledger is told what the scanner found, and nothing else about the files.
  claim before Ledger.update(_, told, _, _) {
    last Scanner.scan returned scanned and identical(scanned.found, told)
  }

  Scan { found, problems: file_problems } = @scanner.scan()
  now = Clock.now()

  // Draws that couldn't be saved are dropped, since the tally may be different by the next pass.
  var next = copy @state
  next.update(found, @design, now)
  @status.commit(next)
  @state = next

  problems = file_problems + tally.shared_id_warnings(@state, found)
  @problem_count = problems.size
  text = tally.text(@state, problems, @design, now)
  progress = plan.progress(@design, @state.sessions)
  @status.publish(@state, progress, tally.sessions_csv(@state, @design), text)
  text
}

// Makes passes until the task is canceled, another watcher has the lab, or another folder has its
// path. Only the first pass may fail, since that usually means a mistake in setting up. Later
// trouble, such as a full disk, is logged and waited out.
pub fn Watcher.run(edit self, edit lock: LabLock) {
  // The watch begins before the first pass, so that no change falls between them.
  var wakeups = Wakeups.start(@status.lab.path), trouble: Text? = none
  @pass_and_log()

  loop {
    wakeups.wait()
    if tasks.is_canceled() { return }
    {
      lock.renew(@status.lab)
      @pass_and_log()
    } catch io.Error(e) {
      if tasks.is_canceled() { return }
      if trouble != "{e}" {
        Log.line("can't update the assignments, but still trying: {e}")
      }

      trouble = "{e}"
      continue
    }

    if trouble.take() is not none { Log.line("the assignments are up to date again") }
  }
}

fn Watcher.pass_and_log(edit self) {
  before = copy @state
  problems_before = @problem_count
  _ = @pass()

  for line in tally.news(before, @state, @design) { Log.line(system.unquoted_line(line)) }
  if plan.progress(@design, @state.sessions) is some(now) and @logged_plan_state != now.state {
    Log.line(system.unquoted_line(tally.describe_progress(now)))
    @logged_plan_state = now.state
  }

  if @problem_count > problems_before {
    Log.line("a file has a problem, which status/tally.txt describes")
  }
}
