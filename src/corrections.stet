// Putting right what a request first said.
import calls { Edit }
import server/backend { Tx, User }
import server/private_rows { Private }
import ../share/days { Day }
import ../share/tank { Figures, Reading }
import ./access
import ./history
import ./jordan
import ./neighborhoods
import ./request { Contact, Household }
import ./state { State }

// The form starts from the figures as they stand today, and what's saved is a reading for today.
export mutation correct(
  user: User,
  edit db: State,
  edit tx: Tx,
  id: Text,
  typed: Edit<Figures>,
  checked_on: Day? = none,
) -> Figures {
  // "Today's water has been and gone" is only saved for the day on which it was checked.
  claim if succeeds {
    db.requests.row(id) is some(saved)
      and (not saved.estimate.figures.is_after_water or checked_on == saved.estimate.day)
  }

  var changed = access.request_for(db, user, tx.now, id, :correct)
  today = jordan.today(tx.now)
  schedule = neighborhoods.find(db, changed.neighborhood_id).schedule
  shown = changed.forecast_start(schedule).as_of(today, schedule)
  reading = Reading(typed.over(shown), checked_on, today, schedule)
  changed.correct(reading)
  changed.estimated_by = access.standing(user, changed)
  history.save(edit db, tx, id, changed, :corrected(reading.figures))
  reading.figures
}

export mutation readdress(
  user: User,
  edit db: State,
  edit tx: Tx,
  id: Text,
  typed: Edit<Contact>,
) -> Contact {
  saved = access.request_for(db, user, tx.now, id, :readdress)
  current = access.contact(db, user, id) else panic("whoever may change an address may see it")
  contact = typed.over(current)
  if contact != current {
    db.households.put(id, Private(id, Household { contact }))
    history.save(edit db, tx, id, saved, :readdressed)
  }

  contact
}
