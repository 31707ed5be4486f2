// The order in which homes are served. It's worked out afresh for each query, so it follows the
// date, the water days and the figures with nothing to keep in step.
import server/backend { Now, User }
import ../share/days { Day }
import ./access
import ./jordan
import ./roles { Role }
import ./state { State }
import ./summary { Summary, summarize }

export query list(user: User, now: Now, db: State) -> List<Summary> {
  claim succeeds == (user.role >= Role.plumber.rank())
  claim if succeeds { has_driest_first(result) }
  claim if succeeds { result == whole_queue(db, jordan.today(now)) }

  access.check_works_here(user)
  whole_queue(db, jordan.today(now))
}

// A request's place in the queue, from 1, or none if it's closed.
export query place(user: User, now: Now, db: State, id: Text) -> Int? {
  claim succeeds
    == (db.requests.row(id) is some(saved)
      and (saved.customer_id == user.id or user.role >= Role.plumber.rank()))
  claim if succeeds { (result is not none) == is_queued(db, id) }
  claim if succeeds and result is some(number) {
    whole_queue(db, jordan.today(now)).get(number - 1)?.id == id
  }

  _ = access.visible_request(db, user, id)
  whole_queue(db, jordan.today(now)).find_where(it => it.id == id).map(at => at + 1)
}

fn whole_queue(db: State, today: Day) -> List<Summary> {
  claim every id: Text { is_queued(db, id) == lists(result, id) }
  claim has_no_repeats(result)
  claim every it in result { it.is_true_to(db, today) }
  claim has_driest_first(result) and has_fair_ties(result)

  ranked(open_requests(db, today))
}

pub fn ranked(requests: [Summary]) -> List<Summary> {
  claim has_driest_first(result) and has_fair_ties(result)
  claim is_permutation(result, requests)

  requests.sorted_by(it => (-it.forecast.dry_days(), it.forecast.empties_on(), it.number))
}

fn open_requests(db: State, today: Day) -> List<Summary> {
  claim every id: Text { is_queued(db, id) == lists(result, id) }
  claim has_no_repeats(result)
  claim every it in result { it.is_true_to(db, today) }

  rows = db.requests.all_with_key(it => it.open, state.open_key).to_list()
  rows.map(((id, saved)) => summarize(db, id, saved, today))
}

// ## What the claims mean

spec fn is_queued(db: State, id: Str) -> Bool {
  db.requests.row(id) is some(saved) and saved.status is not :repaired | :canceled
}

pub spec fn lists(queue: [Summary], id: Str) -> Bool {
  any it in queue { it.id == id }
}

pub spec fn has_no_repeats(queue: [Summary]) -> Bool {
  every i in 0..queue.size {
    every j in 0..i { queue[i].id != queue[j].id }
  }
}

// A home facing more dry days always ranks above one facing fewer.
pub spec fn has_driest_first(queue: [Summary]) -> Bool {
  every i in 0..queue.size {
    every j in 0..queue.size {
      if queue[i].forecast.dry_days() > queue[j].forecast.dry_days() { i < j }
    }
  }
}

// Among homes facing as many, the tank that empties sooner goes first, and then the lower number.
pub spec fn has_fair_ties(queue: [Summary]) -> Bool {
  every j, below in queue {
    every i in 0..j {
      above = queue[i]
      if above.forecast.dry_days() == below.forecast.dry_days() {
        (above.forecast.empties_on(), above.number) <= (below.forecast.empties_on(), below.number)
      }
    }
  }
}
