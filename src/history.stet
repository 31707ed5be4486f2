// Each request's record of who did what.
import server/backend { Tx }
import ./account
import ./request { Event, Happening, Request }
import ./state { State }

// `by` is none for the customer, whose name is as private as their address.
pub data Entry { at: Moment, by: Text?, what: Happening }

// What someone had seen when they decided something. Every change to a request adds an event.
pub data Version { id: Text, events: Int }

pub fn version(db: State, id: Str) -> Version { Version { id, events: db.history.count_under(id) } }

// Saves a request, along with what has just happened to it.
pub fn save(edit db: State, edit tx: Tx, id: Str, take changed: Request, take what: Happening) {
  db.requests.put(id, changed)
  db.history.insert((id, tx.new_id()), Event { at: tx.now, user_id: tx.user_id, what })
}

// Newest first.
pub fn entries(db: State, id: Str, saved: Request) -> List<Entry> {
  db.history.all().under(id).reversed().values().map(event => Entry {
    at: event.at,
    by: if saved.customer_id == event.user_id { none } else { account.name_of(db, event.user_id) },
    what: event.what,
  })
}
