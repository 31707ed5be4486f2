// What the server saves, and the rules that it follows. Rows are held in memory, and each change is
// synced to a log on disk before the reply is sent.
import time
import unicode
import server/members
import server/private_rows { Private }
import server/saved_state
import server/store
import ../share/supply { Schedule }
import ./history { is_named }
import ./request { Event, Household, Job, Name, Request }
import ./roles { Role }

pub data Neighborhood { name: Name, schedule: Schedule }

pub data NeighborhoodIndexes { name: store.Index<Text> }

pub NeighborhoodIndexes is store.Indexes<Text, Neighborhood> {
  fn add_keys(edit self, _id: Text, neighborhood: Neighborhood) {
    @name.add_unique(unicode.name_key(neighborhood.name))
  }
}

// Every open request has this one key in `open`, since a walk of one key is known to repeat no row.
// `open_or_repaired` has old repairs too, since whether one is followed depends on the water days.
pub const open_key = 0

pub data RequestIndexes {
  open: store.Index<Int>,
  open_or_repaired: store.Index<Int>,
  customer: store.Index<Text>,
  plumber: store.Index<Text>,
  neighborhood: store.Index<Text>,
}

pub RequestIndexes is store.Indexes<Text, Request> {
  fn add_keys(edit self, _id: Text, request: Request) {
    if request.is_open() { @open.add(open_key) }
    if request.is_open() or request.repair is not none { @open_or_repaired.add(open_key) }
    if request.customer_id is some(id) { @customer.add(id) }
    if request.plumber_id() is some(id) { @plumber.add(id) }
    @neighborhood.add(request.neighborhood_id)
  }
}

// Anyone can join, and no request or event is ever deleted, so what a customer adds is limited.
pub const max_daily_changes = 50

// The day is UTC's, so that a row's key doesn't depend on the tz database.
pub data EventIndexes { user_and_day: store.Index<(Text, time.Date)> }

pub EventIndexes is store.Indexes<(Text, Int), Event> {
  fn add_keys(edit self, _key: (Text, Int), event: Event) {
    @user_and_day.add((event.user_id, time.date(event.at)))
  }
}

pub type Requests = store.Table<Text, Request, store.InMemory, RequestIndexes>
pub type History = store.Table<(Text, Int), Event, store.InMemory, EventIndexes>

pub type State {
  // By user id. Show these to others, and not email addresses.
  pub names: store.Table<Text, Name> = store.Table(),
  pub neighborhoods: store.Table<Text, Neighborhood, store.InMemory, NeighborhoodIndexes> =
    store.Table(),
  pub requests: Requests = store.Table(),

  // By the request's id, which is also the row's owner. Only `access.contact` can look inside.
  pub households: store.Table<Text, Private<Household>> = store.Table(),

  // By the request's id, and the revision that the event made.
  pub history: History = store.Table(),
}

pub State is store.Tables

pub const database = saved_state.Database<State>.new()

// Users sign in with an email address that they've shown is theirs. Their session is in a cookie.
pub const store_options: saved_state.Options = saved_state.Options {
  members: members.Options {
    token_transport: :cookie,
    names: :confirmed_emails,
    // This lets one dispatcher remove another who has left.
    top_role: Role.dispatcher.rank(),
  },
}

pub State is saved_state.Stored {
  keeps_members = true
  keeps_jobs = true
  staff_role = Role.dispatcher.rank()  // The lowest rank for an export that takes `Staff`.

  // This runs after every change, whichever mutation, job or sign-up made it. If a rule is broken,
  // nothing is saved.
  fn rules(before: State, after: State, edit tx: saved_state.Tx) {
    State { names, neighborhoods, requests, households, history } = after
    role = roles.with_rank(tx.role)
    is_dispatcher = role is :dispatcher

    only_own_name = names.all_changes(before.names, (member_id, _, _) => member_id == tx.user_id)
    tx.guard_rule("only the dispatcher can set someone else's name", only_own_name or is_dispatcher)

    is_unnamed = names.all_changes(before.names, (member_id, old_name, _) => {
      old_name is none or not is_named(before.requests, before.history, member_id)
    })

    kept_names = tx.keeps_rule(
      "only the dispatcher changes a name that a history shows",
      is_dispatcher or is_unnamed,
    )
    proved require kept_names

    kept_neighborhoods = tx.keeps_rule(
      "only the dispatcher changes neighborhoods",
      is_dispatcher or neighborhoods.all_changes(before.neighborhoods, (_, _, _) => false),
    )
    proved require kept_neighborhoods

    is_own_report = requests.all_new_values(
      before.requests,
      request => request.customer_id,
      customer_id => if customer_id is some(id) { id == tx.user_id } else { is_dispatcher },
    )
    kept_reporters = tx.keeps_rule("nobody reports a leak in another's name", is_own_report)
    proved require kept_reporters

    stays_put = requests.all_changes(before.requests, (_, old_request, new_request) => {
      was = old_request else return true
      new_request is some(request)
        and request.customer_id == was.customer_id
        and request.neighborhood_id == was.neighborhood_id
    })

    kept_in_place = tx.keeps_rule("a request is never deleted or moved", stays_put)
    proved require kept_in_place

    taken_fairly = requests.all_changes(before.requests, (_, old_request, new_request) => {
      plumber_id = new_request?.plumber_id() else return true
      was = old_request else return false
      was.plumber_id() == plumber_id
        or (was.status is :waiting and plumber_id == tx.user_id and role is :plumber)
    })

    kept_taking = tx.keeps_rule("a plumber takes a job herself, while it's waiting", taken_fairly)
    proved require kept_taking

    // `tx.role` is from when the call arrived, so this goes by the accounts as they are now.
    goes_to_plumber = requests.all_new_values(
      before.requests,
      it => it.plumber_id(),
      holder => {
        id = holder else return true
        roles.with_rank(tx.members.get(id)?.role else tx.role) is :plumber
      },
    )

    leaves_no_job = tx.members.new_roles().all(given => {
      roles.with_rank(given.role) is :plumber or requests.count_by(it => it.plumber, given.id) == 0
    })

    tx.guard_rule("only a plumber has a job", goes_to_plumber and leaves_no_job)

    by_its_people = requests.all_changes(before.requests, (_, old_request, new_request) => {
      was = old_request else return true
      job = Job { plumber_id: tx.user_id }
      taken = Request { ..was, status: :taken(job), revision: was.revision + 1 }
      was.customer_id == tx.user_id or was.plumber_id() == tx.user_id or new_request == taken
    })

    kept_requests = tx.keeps_rule(
      "only its customer, its plumber and the dispatcher change a request",
      is_dispatcher or by_its_people,
    )
    proved require kept_requests

    by_its_customer = households.all_changes(
      before.households,
      (id, _, _) => requests.get(id)?.customer_id == tx.user_id,
    )
    kept_households = tx.keeps_rule(
      "only its customer and the dispatcher change an address",
      is_dispatcher or by_its_customer,
    )
    proved require kept_households

    is_recorded = requests.all_changes(before.requests, (id, _, new_request) => {
      revision = new_request?.revision else return false
      history.has((id, revision)) and not before.history.has((id, revision))
    })

    kept_recording = tx.keeps_rule("every change to a request is in its history", is_recorded)
    proved require kept_recording

    is_signed = history.all_new_values(before.history, it => it.user_id, id => id == tx.user_id)
    kept_signing = tx.keeps_rule("an event is in the name of whoever caused it", is_signed)
    proved require kept_signing

    // `history.credited` goes by these events to decide whom it may name.
    follows_the_job = requests.all_changes(before.requests, (id, old_request, new_request) => {
      request = new_request else return true
      event = history.get((id, request.revision)) else return true
      is_taken = request.status is :taken(_)
      match event.what {
        :taken => is_taken
        :released | :repaired | :canceled => not is_taken
        else => is_taken == (old_request?.status is some(:taken(_)))
      }
    })

    kept_jobs =
      tx.keeps_rule("the history says when a job is taken and when it ends", follows_the_job)
    proved require kept_jobs

    follows_the_booking = requests.all_changes(before.requests, (id, old_request, new_request) => {
      request = new_request else return true
      event = history.get((id, request.revision)) else return true
      match event.what {
        :booked(booking) | :rebooked(booking) => is_dispatcher and request.booking == booking
        :unbooked(_) => is_dispatcher and request.booking is none
        :delivered(_) =>
          (is_dispatcher or request.customer_id == tx.user_id) and request.booking is none
        :canceled => request.booking is none
        else => request.booking == old_request?.booking
      }
    })

    kept_bookings = tx.keeps_rule(
      "the dispatcher keeps a booking, until she or its customer records a delivery or cancels",
      follows_the_booking,
    )
    proved require kept_bookings

    is_within_limit = history.all_new_values(
      before.history,
      event => (event.user_id, time.date(event.at)),
      key => history.count_by(it => it.user_and_day, key) <= max_daily_changes,
    )
    kept_limit = tx.keeps_rule(
      "a customer makes only so many changes in a day",
      role is not :customer or is_within_limit,
    )
    proved require kept_limit

    is_fixed = history.all_old_rows(before.history, _ => false)
    kept_history = tx.keeps_rule("the history is never rewritten", is_fixed)
    proved require kept_history
  }

  fn invariants(before: State, after: State, edit checks: saved_state.Checks) {
    State { neighborhoods, requests, .. } = after

    is_served = requests.all_new_values(
      before.requests,
      it => it.neighborhood_id,
      id => neighborhoods.has(id),
    )
    checks.guard_rule("a request's neighborhood exists", is_served)

    is_unused = neighborhoods.all_changes(before.neighborhoods, (id, _, _) => {
      neighborhoods.has(id) or requests.count_by(it => it.neighborhood, id) == 0
    })

    checks.guard_rule("a neighborhood that has requests isn't removed", is_unused)
  }
}
