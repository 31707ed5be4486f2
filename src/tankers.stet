// Getting tanker water to the homes that a repair can't save.
import calls { Seen }
import server/backend { Tx, User }
import ../share/repair { Repair }
import ../share/tank { Figures, Reading, SomeLiters }
import ../share/tanker { Booking }
import ./access
import ./history { Version }
import ./jordan
import ./neighborhoods
import ./request { Happening }
import ./state { State }
import ./summary { summarize }

// This replaces any booking that the home has.
export mutation book(
  user: User,
  edit db: State,
  edit tx: Tx,
  seen: Seen<Version>,
  booking: Booking,
) {
  today = jordan.today(tx.now)
  var changed = access.request_for_tanker(db, user, seen, :book, today)
  home = summarize(db, seen.value.id, changed, today).forecast
  if booking.liters > home.figures.tank_size {
    fail calls.invalid("A load can't be more than the tank holds.", field: "liters")
  }

  if not (today <= booking.day < home.next_water) {
    fail calls.invalid("Choose a day from today to the day before the next water.", field: "day")
  }

  what: Happening = if changed.booking is none { :booked(booking) } else { :rebooked(booking) }
  changed.booking = booking
  history.save(edit db, tx, seen.value.id, changed, what)
}

export mutation unbook(user: User, edit db: State, edit tx: Tx, seen: Seen<Version>) {
  var changed = access.request_for_tanker(db, user, seen, :unbook, jordan.today(tx.now))
  booking = changed.booking.take() else panic("only a booking that's there can be canceled")
  history.save(edit db, tx, seen.value.id, changed, :unbooked(booking))
}

export mutation deliver(
  user: User,
  edit db: State,
  edit tx: Tx,
  seen: Seen<Version>,
  liters: SomeLiters,
) {
  // A second person who saw the same page can't add the same water again.
  claim if succeeds {
    (old db).requests.row(seen.value.id)?.revision == seen.value.revision
      and db.requests.row(seen.value.id)?.revision == seen.value.revision + 1
  }

  today = jordan.today(tx.now)
  var changed = access.request_for_tanker(db, user, seen, :deliver, today)
  schedule = neighborhoods.find(db, changed.neighborhood_id).schedule

  // The leak stays in the figures of a repaired home, in case it's reopened.
  filled = changed.reading_in_force(schedule).topped_up(liters, today, schedule)
  daily_loss = changed.reading.figures.daily_loss
  changed.reading = Reading { ..filled, figures: Figures { ..filled.figures, daily_loss } }
  changed.repair = changed.repair.map(made => Repair { ..made, is_before_reading: true })
  changed.booking = none
  history.save(edit db, tx, seen.value.id, changed, :delivered(liters))
}
