// What the rules in `State.rules` test, in the order that it lists them. Each is given the data
// before a change and after it, and looks only at the rows that changed.
import time
import server/saved_state { Tx }
import ./history
import ./request { Job, Request }
import ./roles
import ./state { State }

pub fn is_by_dispatcher(tx: Tx) -> Bool { roles.with_rank(tx.role) is :dispatcher }

// ## Names and neighborhoods

pub fn sets_only_own_name(before: State, after: State, tx: Tx) -> Bool {
  after.names.all_changes(before.names, (member_id, _, _) => member_id == tx.user_id)
}

pub fn keeps_shown_names(before: State, after: State) -> Bool {
  after.names.all_changes(before.names, (member_id, old_name, _) => {
    old_name is none or not history.is_named(before.requests, before.history, member_id)
  })
}

pub fn keeps_neighborhoods(before: State, after: State) -> Bool {
  after.neighborhoods.all_changes(before.neighborhoods, (_, _, _) => false)
}

// ## Requests

pub fn reports_in_own_name(before: State, after: State, tx: Tx) -> Bool {
  is_dispatcher = is_by_dispatcher(tx)
  after.requests.all_new_values(
    before.requests,
    it => it.customer_id,
    customer_id => if customer_id is some(id) { id == tx.user_id } else { is_dispatcher },
  )
}

pub fn keeps_requests_in_place(before: State, after: State) -> Bool {
  after.requests.all_changes(before.requests, (_, old_request, new_request) => {
    was = old_request else return true
    new_request is some(changed)
      and changed.customer_id == was.customer_id
      and changed.neighborhood_id == was.neighborhood_id
  })
}

pub fn takes_jobs_fairly(before: State, after: State, tx: Tx) -> Bool {
  after.requests.all_changes(before.requests, (_, old_request, new_request) => {
    plumber_id = new_request?.plumber_id() else return true
    was = old_request else return false
    was.plumber_id() == plumber_id
      or (was.status is :waiting
        and plumber_id == tx.user_id
        and roles.with_rank(tx.role) is :plumber)
  })
}

// `tx.role` is from when the call arrived, so this goes by the accounts as they are now.
pub fn leaves_jobs_with_plumbers(before: State, after: State, tx: Tx) -> Bool {
  goes_to_plumber = after.requests.all_new_values(
    before.requests,
    it => it.plumber_id(),
    holder => {
      id = holder else return true
      roles.with_rank(tx.members.get(id)?.role else tx.role) is :plumber
    },
  )

  goes_to_plumber and tx.members.new_roles().all(given => {
    roles.with_rank(given.role) is :plumber
      or after.requests.count_by(it => it.plumber, given.id) == 0
  })
}

// Taking a job is the one change that someone else may make.
pub fn changes_only_own_requests(before: State, after: State, tx: Tx) -> Bool {
  after.requests.all_changes(before.requests, (_, old_request, new_request) => {
    was = old_request else return true
    job = Job { plumber_id: tx.user_id }
    taken = Request { ..was, status: :taken(job), revision: was.revision + 1 }
    was.customer_id == tx.user_id or was.plumber_id() == tx.user_id or new_request == taken
  })
}

pub fn changes_only_own_addresses(before: State, after: State, tx: Tx) -> Bool {
  after.households.all_changes(
    before.households,
    (id, _, _) => after.requests.get(id)?.customer_id == tx.user_id,
  )
}

// ## The history

pub fn records_each_change(before: State, after: State) -> Bool {
  after.requests.all_changes(before.requests, (id, _, new_request) => {
    revision = new_request?.revision else return false
    after.history.has((id, revision)) and not before.history.has((id, revision))
  })
}

pub fn signs_each_event(before: State, after: State, tx: Tx) -> Bool {
  after.history.all_new_values(before.history, it => it.user_id, id => id == tx.user_id)
}

// `history.which_are_named` goes by these events to decide whom a history may name.
pub fn job_matches_its_event(before: State, after: State) -> Bool {
  after.requests.all_changes(before.requests, (id, old_request, new_request) => {
    changed = new_request else return true
    event = after.history.get((id, changed.revision)) else return true
    is_taken = changed.status is :taken(_)
    match event.what {
      :taken => is_taken
      :released | :repaired | :canceled => not is_taken
      else => is_taken == (old_request?.status is some(:taken(_)))
    }
  })
}

pub fn is_within_daily_limit(before: State, after: State) -> Bool {
  after.history.all_new_values(
    before.history,
    event => (event.user_id, time.date(event.at)),
    key => after.history.count_by(it => it.user_and_day, key) <= state.max_daily_changes,
  )
}

pub fn keeps_old_events(before: State, after: State) -> Bool {
  after.history.all_old_rows(before.history, _ => false)
}

// ## Bookings

// A delivery or a canceled request ends a booking, and no other event touches it unless it's the
// dispatcher's.
pub fn booking_matches_its_event(before: State, after: State, tx: Tx) -> Bool {
  is_dispatcher = is_by_dispatcher(tx)
  after.requests.all_changes(before.requests, (id, old_request, new_request) => {
    changed = new_request else return true
    event = after.history.get((id, changed.revision)) else return true
    match event.what {
      :booked(booking) | :rebooked(booking) => is_dispatcher and changed.booking == booking
      :unbooked(_) => is_dispatcher and changed.booking is none
      :delivered(_) =>
        (is_dispatcher or changed.customer_id == tx.user_id) and changed.booking is none
      :canceled => changed.booking is none
      else => changed.booking == old_request?.booking
    }
  })
}
