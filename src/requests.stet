// Reporting a leak, and following it afterwards.
import calls { Seen }
import server/backend { Now, Tx, User }
import server/private_rows { Private }
import ../share/days { Day }
import ../share/tank { Figures, Reading }
import ./access { Action }
import ./history { Arrival, Entry, Version }
import ./jordan
import ./neighborhoods
import ./queue
import ./request { Contact, Household, Leak, Request }
import ./roles { Role }
import ./state { State }
import ./summary { Summary, summarize }

pub data Report { neighborhood_id: Text, leak: Leak, figures: Figures, contact: Contact }

// `contact` is none for a plumber who doesn't have the job.
pub data Detail {
  summary: Summary,
  contact: Contact?,
  estimated_on: Day,
  delivered_on: Day?,  // The latest delivery since then.
  delivered_today: List<Arrival>,
  was_after_water: Bool,
  refilled_on: Day?,
  history: List<Entry>,
  version: Version,
  allowed: List<Action>,
}

export query mine(user: User, now: Now, db: State) -> List<Summary> {
  claim succeeds and every id: Text {
    queue.lists(result, id) == (db.requests.row(id)?.customer_id == user.id)
  }

  claim succeeds and every it in result { it.is_true_to(db, jordan.today(now)) }

  today = jordan.today(now)
  access.own_requests(db, user).map(((id, saved)) => summarize(db, id, saved, today))
}

export query one(user: User, now: Now, db: State, id: Text) -> Detail {
  // It's only refused to a stranger, since an invariant keeps each request's neighborhood.
  claim succeeds
    == (db.requests.row(id) is some(row)
      and db.neighborhoods.has(row.neighborhood_id)
      and (row.customer_id == user.id or user.role >= Role.plumber.rank()))
  claim if succeeds { result.contact == access.contact(db, user, id) }
  claim if succeeds {
    result.summary.id == id and result.summary.is_true_to(db, jordan.today(now))
  }

  saved = access.visible_request(db, user, id)
  today = jordan.today(now)
  schedule = neighborhoods.find(db, saved.neighborhood_id).schedule
  entries = history.entries(db, id, saved)
  (estimated_on, delivered_on) = dates_of_figures(entries)
  latest = saved.after_deliveries(schedule)
  Detail {
    summary: summarize(db, id, saved, today),
    contact: access.contact(db, user, id),
    estimated_on,
    delivered_on,
    delivered_today: history.arrivals(db, id, today),
    was_after_water: latest.figures.is_after_water,
    refilled_on: latest.refilled_on(today, schedule),
    history: entries,
    version: Version { id, revision: saved.revision },
    allowed: access.allowed(user, saved, saved.is_followed(today, schedule)),
  }
}

// The day of the last report or correction, and of the latest delivery since. These come from the
// history because an older build added each delivery into `Request.estimate`, and moved its day. So
// such a request has neither the day that it was estimated nor that delivery in `deliveries`.
fn dates_of_figures(newest_first: [Entry]) -> (Day, Day?) {
  estimate = newest_first.find_where(it => it.what is :reported(_) | :corrected(_))
    else panic("a history begins with the report")
  delivery = newest_first[..estimate].first_where(it => it.what is :delivered(_))
  (jordan.today(newest_first[estimate].at), delivery.map(it => jordan.today(it.at)))
}

export mutation report(
  user: User,
  edit db: State,
  edit tx: Tx,
  given: Report,
  checked_on: Day? = none,
) -> Text {
  // "Today's water has been and gone" is only saved for the day on which it was checked.
  claim if succeeds {
    db.requests.row(result) is some(saved)
      and (not saved.estimate.figures.is_after_water or checked_on == saved.estimate.day)
  }

  schedule = neighborhoods.find(db, given.neighborhood_id).schedule
  check_has_room(db, user)
  reported = Request {
    number: db.requests.size() + 1,
    customer_id: access.customer_for_report(user),
    neighborhood_id: given.neighborhood_id,
    leak: given.leak,
    reported_at: tx.now,
    estimate: Reading(given.figures, checked_on, jordan.today(tx.now), schedule),
    estimated_by: :customer,
  }

  id = tx.new_id()
  if db.requests.has(id) { panic("a new id isn't in use") }
  db.households.insert(id, Private(id, Household { contact: given.contact }))
  history.save(edit db, tx, id, reported, :reported(reported.estimate.figures))
  id
}

export mutation cancel(user: User, edit db: State, edit tx: Tx, seen: Seen<Version>) {
  var changed = access.request_as_seen(db, user, tx.now, seen, :cancel)
  changed.status = :canceled
  changed.booking = none
  history.save(edit db, tx, seen.value.id, changed, :canceled)
}

export mutation reopen(user: User, edit db: State, edit tx: Tx, seen: Seen<Version>) {
  var changed = access.request_as_seen(db, user, tx.now, seen, :reopen)
  check_has_room(db, user)
  changed.reopen()
  history.save(edit db, tx, seen.value.id, changed, :reopened)
}

// Anyone can join, so this keeps one account from flooding the queue.
fn check_has_room(db: State, user: User) {
  customer_id = access.customer_for_report(user) else return
  own = db.requests.all_with_key(it => it.customer, customer_id).values()
  if own.count(it => it.is_open()) >= 3 {
    fail calls.invalid("You already have three open requests. Cancel one first, or call us.")
  }
}
