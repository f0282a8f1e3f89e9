// Two people who are given one ID become one session, and only their tickets show it. The staff
// mend that by giving one of them a new ID.
import ./evidence { Evidence, Findings }
import ./sessions { Record, Session }

// The tickets come from the files and not the record, which outlasts them.
pub fn may_be_shared(id: Str, all: Map<Text, Session>, found: Findings) -> Bool {
  spec has_two_tickets = found.sessions.get(id) is some(seen) and any first in seen.facts.tickets {
    any second in seen.facts.tickets { first != second }
  }

  claim result == (has_two_tickets and all.get(id)?.status != :excluded)

  seen = found.sessions.get(id) else return false
  seen.facts.tickets.size > 1 and all.get(id)?.status != :excluded
}

// Returns true if a session has shown two tickets, and one of them is now only under other IDs.
pub fn is_mended(id: Str, known: Record, found: Findings) -> Bool {
  claim result == has_lost_a_ticket(id, known, found)

  shown = found.sessions.get(id)?.facts.tickets else Set()
  (known.tickets.size > 1 or not shown.is_empty())
    and known.tickets.any(ticket => not shown.has(ticket) and found.user_of(ticket) is not none)
}

// The session has shown two tickets, and one of them has left its files for another ID's.
pub spec fn has_lost_a_ticket(id: Str, known: Record, found: Findings) -> Bool {
  seen = found.sessions.get(id)
  (known.tickets.size > 1 or (seen is some(shown) and shown.facts.tickets.size > 0))
    and any moved in known.tickets {
      not shows_ticket(seen, moved)
        and any _, other in found.sessions { other.facts.tickets.has(moved) }
    }
}

pub spec fn shows_ticket(seen: Evidence?, ticket: Text) -> Bool {
  seen is some(shown) and shown.facts.tickets.has(ticket)
}
