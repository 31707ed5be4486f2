// The order in which homes are served. It's worked out afresh for each query, so it follows the
// date, the water days and the figures with nothing to keep in step.
import server/backend { Now, User }
import ../share/days { Day }
import ./access
import ./jordan
import ./state { State }
import ./summary { Summary, summarize }

export query list(user: User, now: Now, db: State) -> List<Summary> {
  claim if succeeds { has_driest_first(result) }

  access.check_works_here(user)
  ranked(open_requests(db, jordan.today(now)))
}

// A request's place in the queue, from 1, or none if it's closed.
export query place(user: User, now: Now, db: State, id: Text) -> Int? {
  _ = access.visible_request(db, user, id)
  ranked(open_requests(db, jordan.today(now))).find_where(it => it.id == id).map(at => at + 1)
}

// A home facing more dry days always ranks above one facing fewer.
pub spec fn has_driest_first(queue: [Summary]) -> Bool {
  every i in 0..queue.size {
    every j in 0..queue.size {
      if queue[i].forecast.dry_days() > queue[j].forecast.dry_days() { i < j }
    }
  }
}

pub fn ranked(requests: [Summary]) -> List<Summary> {
  claim has_driest_first(result)
  claim is_permutation(result, requests)

  requests.sorted_by(it => (-it.forecast.dry_days(), it.forecast.empties_on(), it.number))
}

fn open_requests(db: State, today: Day) -> List<Summary> {
  db.requests.all_by(it => it.open).map(row => summarize(db, row.key(), row.value(), today))
}
