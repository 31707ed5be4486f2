// Each request's record of who did what.
import server/backend { Tx }
import ./account
import ./request { Event, Happening, Request }
import ./state { State }

// `by` is none for the customer, whose name is as private as their address.
pub data Entry { at: Moment, by: Text?, what: Happening }

// What someone had seen when they decided something.
pub data Version { id: Text, revision: Int }

// Saves a request, along with what has just happened to it.
pub fn save(edit db: State, tx: Tx, id: Str, take changed: Request, take what: Happening) {
  changed.revision += 1
  db.history.insert((id, changed.revision), Event { at: tx.now, user_id: tx.user_id, what })
  db.requests.put(id, changed)
}

// Newest first.
pub fn entries(db: State, id: Str, saved: Request) -> List<Entry> {
  db.history.all().under(id).reversed().values().map(event => Entry {
    at: event.at,
    by: if saved.customer_id == event.user_id { none } else { account.name_of(db, event.user_id) },
    what: event.what,
  })
}
