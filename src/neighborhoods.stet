// The neighborhoods and their water days. Everyone reads them, and the dispatcher keeps them.
import calls { Edit, Seen }
import unicode
import server/backend { Now, Staff, Tx, User }
import ../share/days { Day }
import ../share/supply { Rota, Schedule }
import ./jordan
import ./request { Name }
import ./state { State }

pub data Neighborhood { key id: Text, name: Name, schedule: Schedule }
pub data Details { name: Name, rota: Rota }

export query today(_: User, now: Now) -> Day { jordan.today(now) }

export query list(_: User, db: State) -> List<Neighborhood> {
  db.neighborhoods.all_by(it => it.name).map(row => shown(row.key(), row.value()))
}

export query one(_: User, db: State, id: Text) -> Neighborhood { shown(id, find(db, id)) }

export mutation add(_: Staff, edit db: State, edit tx: Tx, details: Details) -> Text {
  id = tx.new_id()
  check_name_is_free(db, id, details.name)
  schedule = Schedule { rota: details.rota }
  db.neighborhoods.insert(id, state.Neighborhood { name: details.name, schedule })
  id
}

export mutation change(
  _: Staff,
  now: Now,
  edit db: State,
  id: Text,
  typed: Edit<Details>,
) -> Details {
  var saved = find(db, id)
  details = typed.over(Details { name: saved.name, rota: saved.schedule.rota })
  check_name_is_free(db, id, details.name)
  saved.name = details.name
  if details.rota != saved.schedule.rota {
    saved.schedule.change_rota(details.rota, jordan.today(now))
  }

  db.neighborhoods.put(id, saved)
  details
}

export mutation set_day(_: Staff, now: Now, edit db: State, id: Text, day: Day, has_water: Bool) {
  var saved = find(db, id)
  if not supply.is_on_calendar(day, jordan.today(now)) {
    fail calls.invalid("That day isn't on the calendar, so it can't be changed.")
  }

  saved.schedule.set_day(day, has_water)
  db.neighborhoods.put(id, saved)
}

export mutation remove(_: Staff, edit db: State, seen: Seen<Neighborhood>) {
  id = seen.value.id
  seen.check_unchanged(shown(id, find(db, id)))
  if db.requests.count_by(it => it.neighborhood, id) > 0 {
    fail calls.invalid("This neighborhood has requests, so it can't be removed.")
  }

  db.neighborhoods.remove(id)
}

pub fn find(db: State, id: Str) -> state.Neighborhood {
  db.neighborhoods.get(id) else fail calls.not_found("That neighborhood is no longer on our list.")
}

fn shown(id: Str, saved: state.Neighborhood) -> Neighborhood {
  Neighborhood { id, name: saved.name, schedule: saved.schedule }
}

fn check_name_is_free(db: State, id: Str, name: Str) {
  (holder_id, _) = db.neighborhoods.find(it => it.name, unicode.name_key(name)) else return
  if holder_id != id {
    fail calls.invalid("There's already a neighborhood with that name.", field: "name")
  }
}
