// Getting tanker water to the homes that a repair can't save.
import calls { Seen }
import server/backend { Tx, User }
import ../share/repair { Repair }
import ../share/tank { Figures, Reading, SomeLiters }
import ./access
import ./history { Version }
import ./jordan
import ./neighborhoods
import ./state { State }

export mutation deliver(
  user: User,
  edit db: State,
  edit tx: Tx,
  seen: Seen<Version>,
  liters: SomeLiters,
) {
  // A second person who saw the same page can't add the same water again.
  claim if succeeds {
    (old db).requests.row(seen.value.id)?.revision == seen.value.revision
      and db.requests.row(seen.value.id)?.revision == seen.value.revision + 1
  }

  today = jordan.today(tx.now)
  var changed = access.request_for_tanker(db, user, seen, :deliver, today)
  schedule = neighborhoods.find(db, changed.neighborhood_id).schedule

  // The leak stays in the figures of a repaired home, in case it's reopened.
  filled = changed.reading_in_force(schedule).topped_up(liters, today, schedule)
  daily_loss = changed.reading.figures.daily_loss
  changed.reading = Reading { ..filled, figures: Figures { ..filled.figures, daily_loss } }
  changed.repair = changed.repair.map(made => Repair { ..made, is_before_reading: true })
  history.save(edit db, tx, seen.value.id, changed, :delivered(liters))
}
