// Each request's record of who did what.
import server/backend { Tx }
import ../share/days { Day }
import ../share/tank { SomeLiters }
import ./access
import ./account
import ./jordan
import ./request { Event, Happening, Request }
import ./state { History, Requests, State }

// `by` is none for the customer, whose name is as private as their address.
pub data Entry { at: Moment, by: Text?, what: Happening }

// What someone had seen when they decided something.
pub data Version { id: Text, revision: Int }

pub data Arrival { at: Moment, liters: SomeLiters }

// Saves a request, along with what has just happened to it.
pub fn save(edit db: State, tx: Tx, id: Str, take changed: Request, take what: Happening) {
  access.check_daily_limit(db, tx)
  changed.revision += 1
  db.history.insert((id, changed.revision), Event { at: tx.now, user_id: tx.user_id, what })
  db.requests.put(id, changed)
}

// Newest first.
pub fn entries(db: State, id: Str, saved: Request) -> List<Entry> {
  credited(db, db.history.all().under(id).values(), saved.customer_id).reversed()
}

// The deliveries that were recorded on `day`, oldest first, even if a correction has followed them.
pub fn arrivals(db: State, id: Str, day: Day) -> List<Arrival> {
  db.history.all().under(id).values().filter_map(event => {
    :delivered(liters) = event.what else return none
    if jordan.today(event.at) == day { Arrival { at: event.at, liters } } else { none }
  })
}

// Whether any request's history shows this person's name. It's given just these two tables, so its
// answer can't depend on an address.
pub fn is_named(requests: Requests, history: History, user_id: Str) -> Bool {
  claim if result {
    any id: Text { shows_name(requests, history, id, user_id) }
  }

  claim every id: Text {
    if history.all().under(id).values() returns _ {
      result or not shows_name(requests, history, id, user_id)
    }
  }

  own_events = history.all_by(it => it.user_and_day).under(user_id).keys()
  prove every key: (Text, Int) {
    if history.row(key)?.user_id == user_id { own_events.has(key) }
  }

  Set.of(own_events.map(key => key.0)).any(id => is_named_in(requests, history, id, user_id))
}

fn is_named_in(requests: Requests, history: History, id: Str, user_id: Str) -> Bool {
  claim result == shows_name(requests, history, id, user_id)

  saved = requests.get(id) else return false
  events = history.all().under(id).values()
  for i, is_shown in which_are_named(events, saved.customer_id) {
    if is_shown and events[i].user_id == user_id { return true }
  }

  false
}

spec fn shows_name(requests: Requests, history: History, id: Str, user_id: Str) -> Bool {
  claim if result {
    any key: (Text, Int) { key.0 == id and history.row(key)?.user_id == user_id }
  }

  saved = requests.row(id) else return false
  events = history.all().under(id).values()
  any i, event in events {
    event.user_id == user_id and has_name(event, saved.customer_id, has_plumber_after(events[..i]))
  }
}

// Every history reads the same, whatever those whom none names may call themselves.
pub proof fn other_names_are_not_shown(db: State, renamed: State, id: Text, saved: Request) {
  require db.requests.row(id) == saved and identical(renamed.history, db.history)
  require every user_id: Text {
    if shows_name(db.requests, db.history, id, user_id) {
      renamed.names.row(user_id) == db.names.row(user_id)
    }
  }

  claim entries(renamed, id, saved) == entries(db, id, saved)

  events = db.history.all().under(id).values()
  prove credited(renamed, events, saved.customer_id) == credited(db, events, saved.customer_id)
}

// Says who did each thing.
fn credited(db: State, events: [Event], customer_id: Text?) -> List<Entry> {
  claim result.size == events.size
  claim every i, event in events {
    is_discreet(db, result[i], event, customer_id, has_plumber_after(events[..i]))
  }

  named = which_are_named(events, customer_id)
  List.filled_by(events.size, i => Entry {
    at: events[i].at,
    by: if named[i] { account.name_of(db, events[i].user_id) } else { none },
    what: events[i].what,
  })
}

// A plumber or a dispatcher may be working at her own home, and it would give that away if "the
// customer" did what no customer can. So for that work she's named, just as she would be at any
// other home.
fn which_are_named(events: [Event], customer_id: Text?) -> List<Bool> {
  claim result.size == events.size
  claim every i, event in events {
    result[i] == has_name(event, customer_id, has_plumber_after(events[..i]))
  }

  var named = List<Bool>(), is_taken = false
  for at, event in events {
    invariant named.size == at and is_taken == has_plumber_after(events[..at])
    invariant every i in 0..at {
      named[i] == has_name(events[i], customer_id, has_plumber_after(events[..i]))
    }

    named.push(customer_id != event.user_id or not any_customer_can(event.what, is_taken))
    if event.what is :taken { is_taken = true }
    if event.what is :released | :repaired | :canceled { is_taken = false }
  }

  named
}

table any_customer_can(what: Happening, is_taken: Bool) -> Bool {
  :reported(_) or :readdressed or :canceled or :reopened or :delivered(_) | _ => true
  :corrected(_)                                   | _                         => not is_taken
  :booked(_) or :rebooked(_) or :unbooked(_)      | _                         => false
  :taken or :planned(_) or :released or :repaired | _                         => false
}

spec fn has_plumber_after(events: [Event]) -> Bool {
  latest = events.last() else return false
  if latest.what is :released | :repaired | :canceled { return false }
  latest.what is :taken or has_plumber_after(events[..events.size - 1])
}

// The cooperative's work is always under its worker's name, and the rest never names the customer.
spec fn has_name(event: Event, customer_id: Text?, had_plumber: Bool) -> Bool {
  is_work = event.what is :taken | :planned(_) | :released | :repaired
    or event.what is :booked(_) | :rebooked(_) | :unbooked(_)
    or (event.what is :corrected(_) and had_plumber)
  is_work or customer_id != event.user_id
}

spec fn is_discreet(
  db: State,
  entry: Entry,
  event: Event,
  customer_id: Text?,
  had_plumber: Bool,
) -> Bool {
  entry.at == event.at
    and entry.what == event.what
    and if has_name(event, customer_id, had_plumber) {
      entry.by == account.name_of(db, event.user_id)
    } else {
      entry.by is none
    }
}
