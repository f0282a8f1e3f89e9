const header = "session,booth,ticket,version,time,trial,attention,answer\n"

test "someone who resumes straight after half a row counts once" {
  half = each("an", "\u{0}\u{0}\u{0}")  // A power cut can leave zeros.
  (all, problems) = Digest.of("{header}ann,b1,t1,A,1,,,\n{half}ann,b1,t1,A,2,,,\n")
  expect all.sessions.keys() == ["ann"] and problems.size == 1
}
