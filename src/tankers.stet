// Getting tanker water to the homes that a repair can't save.
import calls { Seen }
import time
import server/backend { Now, Staff, Tx, User }
import ../share/days { Day }
import ../share/delivery { Delivery }
import ../share/repair { Repair }
import ../share/supply { Schedule }
import ../share/tank { SomeLiters }
import ../share/tanker { Booking }
import ./access
import ./history { Version }
import ./jordan
import ./queue
import ./request { Contact, Happening, Request }
import ./state { State }
import ./summary { Summary, summarize }

pub data Home { summary: Summary, contact: Contact }

// The homes that face dry days or have a booking, in the queue's order.
export query list(staff: Staff, now: Now, db: State) -> List<Home> {
  claim succeeds and result.map(home => home.summary) == in_need(db, jordan.today(now))
  claim succeeds and every home in result {
    home.contact == access.contact(db, User.of_staff(staff), home.summary.id)
  }

  in_need(db, jordan.today(now)).map(it => Home {
    summary: it,
    contact: access.contact(db, User.of_staff(staff), it.id)
      else panic("the dispatcher sees every address"),
  })
}

fn in_need(db: State, today: Day) -> List<Summary> {
  claim every id: Text { queue.lists(result, id) == is_in_need(db, id, today) }
  claim queue.has_no_repeats(result)
  claim every it in result { it.is_true_to(db, today) }
  claim queue.has_driest_first(result) and queue.has_fair_ties(result)

  rows = db.requests.all_with_key(it => it.open_or_repaired, state.open_key).to_list()
  var homes = List<Summary>()
  for at, (id, saved) in rows {
    invariant every it in homes { it.is_true_to(db, today) and is_in_need(db, it.id, today) }
    invariant every it in homes {
      any row in rows[..at] { row.0 == it.id }
    }

    invariant every row in rows[..at] {
      if is_in_need(db, row.0, today) { queue.lists(homes, row.0) }
    }

    invariant queue.has_no_repeats(homes)

    if summary_if_in_need(db, id, saved, today) is some(home) { homes.push(home) }
  }

  queue.ranked(homes)
}

fn summary_if_in_need(db: State, id: Str, saved: Request, today: Day) -> Summary? {
  claim if db.requests.row(id) == saved { (result is not none) == is_in_need(db, id, today) }
  claim if db.requests.row(id) == saved and result is some(home) {
    home.id == id and home.is_true_to(db, today)
  }

  place = db.neighborhoods.get(saved.neighborhood_id) else panic("an invariant keeps it there")
  if not (saved.is_open() or saved.is_followed(today, place.schedule)) { return none }
  home = summarize(db, id, saved, today)
  if home.booking is not none or home.forecast.dry_days() > 0 { home } else { none }
}

spec fn is_in_need(db: State, id: Str, today: Day) -> Bool {
  saved = db.requests.row(id) else return false
  place = db.neighborhoods.row(saved.neighborhood_id) else return false
  is_followed = saved.status is :repaired
    and saved.repair is some(made)
    and (saved.booking is not none or made.awaits_water(today, place.schedule))
  (saved.status is :waiting | :taken(_) or is_followed)
    and (saved.booking is not none or summarize(db, id, saved, today).forecast.dry_days() > 0)
}

// This replaces any booking that the home has.
export mutation book(
  user: User,
  edit db: State,
  edit tx: Tx,
  seen: Seen<Version>,
  booking: Booking,
) {
  // Nothing that a forecast or a rank goes by is changed.
  claim if succeeds {
    (old db).requests.row(seen.value.id) is some(was)
      and db.requests.row(seen.value.id) == Request { ..was, booking, revision: was.revision + 1 }
  }

  var changed = access.request_as_seen(db, user, tx.now, seen, :book)
  today = jordan.today(tx.now)
  home = summarize(db, seen.value.id, changed, today).forecast
  match booking.fault(home) {
    some(:too_large) =>
      fail calls.invalid("A load can't be more than the tank holds.", field: "liters")
    some(:wrong_day) =>
      fail calls.invalid("Choose a day from today to the day before the next water.", field: "day")
    none => {}
  }

  what: Happening = if changed.booking is none { :booked(booking) } else { :rebooked(booking) }
  changed.booking = booking
  history.save(edit db, tx, seen.value.id, changed, what)
}

export mutation unbook(user: User, edit db: State, edit tx: Tx, seen: Seen<Version>) {
  var changed = access.request_as_seen(db, user, tx.now, seen, :unbook)
  booking = changed.booking.take() else panic("only a booking that's there can be canceled")
  history.save(edit db, tx, seen.value.id, changed, :unbooked(booking))
}

export mutation deliver(
  user: User,
  edit db: State,
  edit tx: Tx,
  seen: Seen<Version>,
  liters: SomeLiters,
  is_another: Bool = false,
) {
  // Nobody can tell a second load from the first one recorded again, unless they're told.
  claim if succeeds and not is_another {
    every revision: Int {
      if (old db).history.row((seen.value.id, revision)) is some(event) {
        event.what is not :delivered(_) or jordan.today(event.at) != jordan.today(tx.now)
      }
    }
  }

  // Each is in the history, for the next one to find.
  claim if succeeds {
    db.requests.row(seen.value.id) is some(saved)
      and db.history.row((seen.value.id, saved.revision)) is some(event)
      and event.what == :delivered(liters)
      and event.at == tx.now
  }

  // A second person who saw the same page can't add the same water again.
  claim if succeeds {
    (old db).requests.row(seen.value.id)?.revision == seen.value.revision
      and db.requests.row(seen.value.id)?.revision == seen.value.revision + 1
  }

  // Whatever the water days are, now or later, the forecast then starts from just the reading that
  // `tanker.is_just_enough` is about. So it doesn't matter if one is changed before this or after.
  claim if succeeds {
    (old db).requests.row(seen.value.id) is some(was)
      and db.requests.row(seen.value.id) is some(saved)
      and (every schedule: Schedule {
        if was.forecast_start(schedule) returns before
            and time.DayNumber.of(before.day) is not none
            and saved.forecast_start(schedule) returns after {
          after == before.topped_up(liters, jordan.today(tx.now), schedule)
        }
      })
      and saved.estimate == was.estimate
      and saved.estimated_by == was.estimated_by
      and saved.status == was.status
  }

  var changed = access.request_as_seen(db, user, tx.now, seen, :deliver)
  today = jordan.today(tx.now)
  if not is_another and not history.arrivals(db, seen.value.id, today).is_empty() {
    fail calls.invalid(
      "This home already has a delivery today. If yours is another one, check the box.",
      field: "is_another",
    )
  }

  changed.add_delivery(liters, today)
  changed.booking = none
  history.save(edit db, tx, seen.value.id, changed, :delivered(liters))
}
