// Ledgers that earlier versions of the program wrote, oldest first.
import server/scenarios { write_file }
import ../main {
  Design, Offer, ann, anns_file, cat, five_trials, in_lab, listed, offer_at, offers, once,
  one_check_allowed, plan_of_one, tally_a_minute_later, two_trials, write_data,
}
import ./end_marks { ann_ended, ann_ends }
import ./shared_ids { failed_ann, failing_ann, real_ann }

with scenarios

// The program wrote this when a failed check was only a trial's number.
const first_version_ledger = `{"sessions":{"ann":{"record":{"versions":["A"],"booth":"b1","trial_count":2,"first_missing_trial":3,"failed_checks":[2],"newest_row":"1970-01-01T00:01:42.000Z","last_heard":"2027-01-09T11:46:30.413934Z","files":["data/a.csv"],"is_excluded":false,"is_missing":false},"status":"complete","was_resumed":false}},"reserved":[{"ticket":"b1-ea72019fd5aaa291","booth":"b1","version":"B","drawn":"2027-01-09T11:46:30.422787Z","totals":{"A":1,"B":0}}],"closed":[]}`

test "an older ledger keeps its waiting assignments and its failed checks" {
  in_lab(one_check_allowed, () => {
    write_file("lab/status/ledger.json", first_version_ledger)
    write_data("a.csv", anns_file + each("", "ann,b1,t1,A,102,2,fail\n"))
    expect once().contains("ann (A, b1): complete, counted")
    expect offer_at("b1") == Offer { ticket: "b1-ea72019fd5aaa291", version: "B" }

    write_data("a.csv", anns_file + "ann,b1,t1,A,103,,fail\n")
    expect once().contains("failed 2 attention checks (trial 2, 1970-01-01T00:01:43Z)")
  })
}

// The program wrote this before it knew of plans and starts.
const planless_ledger = `{"sessions":{"ann":{"record":{"stet_version":2,"versions":["A"],"booth":"b1","trial_count":2,"first_missing_trial":3,"failed_checks":[],"newest_row":"1970-01-01T00:01:42.000Z","last_heard":"2027-01-09T12:16:33.658431Z","files":["data/ann.csv"],"is_excluded":false,"is_missing":false},"status":"complete","was_resumed":false},"cat":{"record":{"stet_version":2,"versions":["A"],"booth":"b1","trial_count":2,"first_missing_trial":3,"failed_checks":[],"newest_row":"1970-01-01T00:05:02.000Z","last_heard":"2027-01-09T12:16:33.658431Z","files":["data/cat.csv"],"is_excluded":false,"is_missing":false},"status":"complete","was_resumed":false}},"reserved":[{"ticket":"b1-c211b697365154e6","booth":"b1","version":"B","drawn":"2027-01-09T12:16:33.660676Z","totals":{"A":2,"B":0}},{"ticket":"b2-bc9526fde69192d8","booth":"b2","version":"B","drawn":"2027-01-09T12:16:33.660676Z","totals":{"A":2,"B":1}},{"ticket":"b3-e2af59b2fd34317f","booth":"b3","version":"B","drawn":"2027-01-09T12:16:33.660676Z","totals":{"A":2,"B":2}}],"closed":[]}`

test "an older ledger's sessions rank last until their files show when they started" {
  in_lab(plan_of_one, () => {
    write_file("lab/status/ledger.json", planless_ledger)
    cat.does(2)
    _ = once()
    expect offers().map(offer => offer?.ticket else "")
      == ["b1-c211b697365154e6", "b2-bc9526fde69192d8", "b3-e2af59b2fd34317f"]
    expect listed() == ["ann,A,complete,2,0,,spare", "cat,A,complete,2,0,1970-01-01T00:05:00Z,yes"]

    ann.does(2)
    _ = once()
    expect listed() == [
      "ann,A,complete,2,0,1970-01-01T00:01:40Z,yes",
      "cat,A,complete,2,0,1970-01-01T00:05:00Z,spare",
    ]
  })
}

// The program wrote this before it knew of marks, when Ann's file already had one.
const markless_ledger = `{"sessions":{"ann":{"record":{"stet_version":2,"versions":["A"],"booth":"b1","trial_count":3,"first_missing_trial":4,"failed_checks":[],"newest_row":"1970-01-01T00:01:43.000Z","last_heard":"2027-01-09T11:34:37.989828Z","files":["data/ann.csv"],"is_excluded":false,"is_missing":false,"started":"1970-01-01T00:01:40.000Z"},"status":"abandoned","was_resumed":false}},"reserved":[{"ticket":"b1-bf016aa1258c3ca0","booth":"b1","version":"A","drawn":"2027-01-09T12:34:37.994145Z","totals":{"A":0,"B":0}},{"ticket":"b2-f0da73d8867575e5","booth":"b2","version":"B","drawn":"2027-01-09T12:34:37.994145Z","totals":{"A":1,"B":0}}],"closed":[]}`

test "an older ledger keeps its assignments, and its sessions get their marks from their files" {
  in_lab(five_trials, () => {
    write_file("lab/status/ledger.json", markless_ledger)
    write_data("ann.csv", ann_ends)
    expect once().contains("{ann_ended} [data/ann.csv]")
    expect offer_at("b1") == Offer { ticket: "b1-bf016aa1258c3ca0", version: "A" }
    expect offer_at("b2") == Offer { ticket: "b2-f0da73d8867575e5", version: "B" }
  })
}

// The program wrote this when two people were `ann`, and before it remembered tickets.
const ticketless_ledger = `{"sessions":{"ann":{"record":{"stet_version":2,"versions":["A"],"booth":"b1","trial_count":2,"first_missing_trial":3,"failed_checks":[{"in_trial":1}],"newest_row":"1970-01-01T00:15:02.000Z","last_heard":"2027-01-09T14:16:37.285635Z","files":["data/a.csv","data/b.csv"],"is_excluded":false,"is_missing":false,"started":"1970-01-01T00:01:40.000Z"},"status":"failed","was_resumed":false}},"reserved":[{"ticket":"b1-5d24471133093f0a","booth":"b1","version":"B","drawn":"2027-01-09T14:16:37.295530Z","totals":{"A":0,"B":0}},{"ticket":"b2-3a3a32143e8dbcb7","booth":"b2","version":"A","drawn":"2027-01-09T14:16:37.295530Z","totals":{"A":0,"B":1}}],"closed":[]}`

test "a ledger from before tickets were remembered keeps its failed checks and starts" {
  in_lab(Design { plan: "1" }, () => {
    write_file("lab/status/ledger.json", ticketless_ledger)
    write_data("b.csv", real_ann)
    _ = tally_a_minute_later()
    expect listed() == [failed_ann]
    expect offers().map(offer => offer?.ticket else "")
      == ["b1-5d24471133093f0a", "b2-3a3a32143e8dbcb7", ""]
  })
}

// The program wrote this when two people were `ann`, once it remembered their tickets.
const shared_id_ledger = `{"sessions":{"ann":{"record":{"stet_version":2,"versions":["A"],"booth":"b1","trial_count":2,"first_missing_trial":3,"failed_checks":[{"in_trial":1}],"newest_row":"1970-01-01T00:15:02.000Z","last_heard":"2027-01-09T14:57:59.623015Z","files":["data/a.csv","data/b.csv"],"is_excluded":false,"is_missing":false,"started":"1970-01-01T00:01:40.000Z","tickets":["t1","t2"],"highest_trial":2,"latest_times":{"b1":"1970-01-01T00:15:02.000Z"}},"status":"failed","was_resumed":false}},"reserved":[{"ticket":"b1-ee35b8a1b51f0bad","booth":"b1","version":"B","drawn":"2027-01-09T14:57:59.631356Z","totals":{"A":0,"B":0}},{"ticket":"b2-c65f92d911ce58b0","booth":"b2","version":"A","drawn":"2027-01-09T14:57:59.631356Z","totals":{"A":0,"B":1}}],"closed":[]}`

test "a ledger that remembers tickets keeps its assignments, and knows a mend when it sees one" {
  in_lab(two_trials, () => {
    write_file("lab/status/ledger.json", shared_id_ledger)
    write_data("a.csv", failing_ann.replace("ann", "ann2"))
    write_data("b.csv", real_ann)
    _ = once()
    expect listed()[0] == "ann,A,complete,2,0,1970-01-01T00:15:00Z,yes"
    expect offers().map(offer => offer?.ticket else "")
      == ["b1-ee35b8a1b51f0bad", "b2-c65f92d911ce58b0", ""]
  })
}
