import file_details
import system { FakeDisk }

const ann = "session,booth,ticket,version,time,trial,attention\nann,b1,t1,A,1,1,\n"

with Fs, Disk, FileInfo, FileControl = FakeDisk.new()

fn new_scanner() -> Scanner {
  io.make_folders("lab/data/b1")
  io.make_folders("lab/excluded")
  Scanner.new("lab")
}

test "a file is followed as it grows, is excluded under another name, and is deleted" {
  var scanner = new_scanner()
  io.save("lab/data/b1/ann.csv", ann)
  expect scanner.scan().found.sessions["ann"].facts.trials.size == 1

  io.append_lines("lab/data/b1/ann.csv", "ann,b1,t1,A,2,2,\n")
  expect scanner.scan().found.sessions["ann"].facts.trials.size == 2

  io.rename("lab/data/b1/ann.csv", "lab/excluded/fell asleep")
  moved = copy scanner.scan().found.sessions["ann"]
  expect moved.is_excluded and moved.files == ["excluded/fell asleep"]

  io.remove("lab/excluded/fell asleep")
  expect scanner.scan().found.sessions.is_empty()
}

test "other files are passed over, unless they look like trial files" {
  var scanner = new_scanner()
  io.make_folders("lab/data/.Trash")
  io.save("lab/data/.Trash/ann.csv", ann)
  io.save("lab/data/b1/.ann.csv.tmp", ann)
  io.save("lab/data/notes.txt", "Ann was late.\n")
  io.save("lab/data/empty.csv", "")
  io.save("lab/data/typo.CSV", ann.replace("ticket", "tiket"))
  Scan { found, problems } = scanner.scan()
  expect found.sessions.is_empty()
  expect problems == ["data/typo.CSV: the header needs exactly one column named ticket"]
}

test "what can't be read is reported, and the rest is still read" {
  var scanner = new_scanner()
  io.save("lab/data/ann.csv", ann)
  io.save("lab/data/bob.csv", ann.replace("ann", "bob"))
  file_details.make_symlink("ann.csv", "lab/data/link.csv")
  file_details.chmod("lab/data/b1", 0)
  file_details.chmod("lab/data/bob.csv", 0)
  Scan { found, problems } = scanner.scan()
  expect found.sessions.keys() == ["ann"]
  expect found.unreadable.sorted() == ["data/b1", "data/bob.csv", "data/link.csv"]
  expect found.is_unreadable("data/b1/x.csv") and not found.is_unreadable("data/b10/x.csv")
  expect found.is_unreadable("data/bob.csv") and not found.is_unreadable("data/bob.csv2")
  expect problems.has("data/link.csv: can't be read: links aren't followed")
}

test "a missing folder isn't taken for an empty one" {
  var scanner = new_scanner()
  io.remove_tree(each<Path>("lab/data", "lab/excluded"))
  expect scanner.scan() fails io.Error { reason: :missing, .. }
}

test "a trial file is still one under any other name" {
  var scanner = new_scanner()
  contents = each(
    "\r\n" + ann,
    "\u{feff}" + ann,
    ann.replace("attention\n", "attention,\"How sure\nare you?\"\n").replace("1,\n", "1,,5\n"),
    ann + "a row that's flawed\n",
  )
  io.save("lab/data/ann.csv", contents)
  expect not scanner.scan().found.sessions["ann"].is_excluded

  io.save("lab/excluded/felt ill", contents)
  expect scanner.scan().found.sessions["ann"].is_excluded
}

test "a file's problems take one line" {
  var scanner = new_scanner()
  io.save("lab/data/a.csv", ann + "x\ny\n")
  expect scanner.scan().problems
    == ["data/a.csv: line 3: the row has more or fewer cells than the header (and 1 more)"]
}

fn bytes_read() -> Int {
  Disk.read_at_yielding.calls.sum(call => if call.result is :ok(size) { size } else { 0 })
}

test "a recording that's named .csv isn't read whole" {
  var scanner = new_scanner()
  io.save("lab/data/gaze.csv", "t,x,y\n" + "1,2,3\n".repeat(100_000))
  expect scanner.scan().problems
    == ["data/gaze.csv: the header needs exactly one column named session"]
  expect 0 < bytes_read() <= 1 << 16
}

test "only the start of a file is read if its first line isn't a trial file's" (line: List<u8>) {
  var scanner = new_scanner()
  path: Path = "lab/{each("data", "excluded")}/{each("a.csv", "a.CSV", "a.edf", "a")}"
  io.save(path, concat([line.replace("\"", ""), "\n", "1,2,3\n".repeat(20_000)]))
  expect scanner.scan().found.sessions.is_empty() and 0 < bytes_read() <= 1 << 16
}
