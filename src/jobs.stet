// A job's way from the queue to its repair.
import calls { Seen }
import server/backend { Now, Tx, User }
import ../share/days { Day }
import ../share/repair { Repair }
import ../share/visits
import ./access
import ./history { Version }
import ./jordan
import ./queue
import ./request { Contact, Job }
import ./roles { Role }
import ./state { State }
import ./summary { Summary, summarize }

pub data OwnJob { summary: Summary, contact: Contact? }

// A plumber's own jobs, in the queue's order.
export query mine(user: User, now: Now, db: State) -> List<OwnJob> {
  claim succeeds == (user.role >= Role.plumber.rank())
  claim if succeeds {
    result.all(job => job.contact == access.contact(db, user, job.summary.id))
  }

  claim if succeeds {
    result.map(job => job.summary) == held_by(db, user, jordan.today(now))
  }

  access.check_works_here(user)
  held_by(db, user, jordan.today(now))
    .map(it => OwnJob { summary: it, contact: access.contact(db, user, it.id) })
}

fn held_by(db: State, user: User, today: Day) -> List<Summary> {
  claim every id: Text {
    queue.lists(result, id)
      == (db.requests.row(id)?.status is some(:taken(job)) and job.plumber_id == user.id)
  }

  claim queue.has_no_repeats(result)
  claim every it in result { it.is_true_to(db, today) }
  claim queue.has_driest_first(result) and queue.has_fair_ties(result)

  queue.ranked(access.own_jobs(db, user).map(((id, saved)) => summarize(db, id, saved, today)))
}

export mutation take_job(user: User, edit db: State, edit tx: Tx, id: Text) {
  var changed = access.request_for(db, user, tx.now, id, :take_job)
  access.check_still_plumber(tx)
  changed.status = :taken(Job { plumber_id: tx.user_id })
  history.save(edit db, tx, id, changed, :taken)
}

export mutation plan(user: User, edit db: State, edit tx: Tx, seen: Seen<Version>, day: Day) {
  var changed = access.request_as_seen(db, user, tx.now, seen, :plan)
  if not visits.possible_days(jordan.today(tx.now)).has(day) {
    fail calls.invalid("Choose a day in the next two weeks.", field: "day")
  }

  plumber_id = changed.plumber_id() else panic("only a job that's taken can be planned")
  changed.status = :taken(Job { plumber_id, visit: day })
  history.save(edit db, tx, seen.value.id, changed, :planned(day))
}

export mutation release(user: User, edit db: State, edit tx: Tx, seen: Seen<Version>) {
  var changed = access.request_as_seen(db, user, tx.now, seen, :release)
  changed.status = :waiting
  history.save(edit db, tx, seen.value.id, changed, :released)
}

export mutation finish(user: User, edit db: State, edit tx: Tx, seen: Seen<Version>) {
  var changed = access.request_as_seen(db, user, tx.now, seen, :finish)
  changed.mark_repaired(jordan.today(tx.now))
  history.save(edit db, tx, seen.value.id, changed, :repaired)
}

// For someone who has stopped being a plumber, so that no home goes on waiting for her.
pub fn release_all(edit db: State, tx: Tx, plumber_id: Str) {
  for id in db.requests.all_with_key(it => it.plumber, plumber_id).keys() {
    // No event has gone, and each request that has changed so far has a new one that says so.
    invariant every key: (Text, Int) {
      if (old db).history.has(key) { db.history.has(key) }
    }

    invariant every other: Text {
      identical(db.requests.row(other), (old db).requests.row(other))
        or (db.requests.row(other) is some(row)
          and row.status is :waiting
          and row.booking == (old db).requests.row(other)?.booking
          and db.history.row((other, row.revision))?.what is some(:released)
          and not (old db).history.has((other, row.revision)))
    }

    var changed = db.requests.get(id) else continue
    changed.status = :waiting
    history.save(edit db, tx, id, changed, :released)
  }
}
