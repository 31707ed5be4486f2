// What the server saves, and the rules that it follows. Rows are held in memory, and each change is
// synced to a log on disk before the reply is sent.
import time
import unicode
import server/members
import server/private_rows { Private }
import server/saved_state
import server/store
import ../share/supply { Schedule }
import ./request { Event, Household, Name, Request }
import ./roles { Role }
import ./rules

pub data Neighborhood { name: Name, schedule: Schedule }

pub data NeighborhoodIndexes { name: store.Index<Text> }

pub NeighborhoodIndexes is store.Indexes<Text, Neighborhood> {
  fn add_keys(edit self, _id: Text, neighborhood: Neighborhood) {
    @name.add_unique(unicode.name_key(neighborhood.name))
  }
}

// Every open request has this one key in `open`, since a walk of one key is known to repeat no row.
// `open_or_repaired` has old repairs too, since whether one is followed depends on the water days.
pub const open_key = 0

pub data RequestIndexes {
  open: store.Index<Int>,
  open_or_repaired: store.Index<Int>,
  customer: store.Index<Text>,
  plumber: store.Index<Text>,
  neighborhood: store.Index<Text>,
}

pub RequestIndexes is store.Indexes<Text, Request> {
  fn add_keys(edit self, _id: Text, request: Request) {
    if request.is_open() { @open.add(open_key) }
    if request.is_open() or request.repair is not none { @open_or_repaired.add(open_key) }
    if request.customer_id is some(id) { @customer.add(id) }
    if request.plumber_id() is some(id) { @plumber.add(id) }
    @neighborhood.add(request.neighborhood_id)
  }
}

// Anyone can join, and no request or event is ever deleted, so what a customer adds is limited.
pub const max_daily_changes = 50

// The day is UTC's, so that a row's key doesn't depend on the tz database.
pub data EventIndexes { user_and_day: store.Index<(Text, time.Date)> }

pub EventIndexes is store.Indexes<(Text, Int), Event> {
  fn add_keys(edit self, _key: (Text, Int), event: Event) {
    @user_and_day.add((event.user_id, time.date(event.at)))
  }
}

pub type Requests = store.Table<Text, Request, store.InMemory, RequestIndexes>
pub type History = store.Table<(Text, Int), Event, store.InMemory, EventIndexes>

pub type State {
  // By user id. Show these to others, and not email addresses.
  pub names: store.Table<Text, Name> = store.Table(),
  pub neighborhoods: store.Table<Text, Neighborhood, store.InMemory, NeighborhoodIndexes> =
    store.Table(),
  pub requests: Requests = store.Table(),

  // By the request's id, which is also the row's owner. Only `access.contact` can look inside.
  pub households: store.Table<Text, Private<Household>> = store.Table(),

  // By the request's id, and the revision that the event made.
  pub history: History = store.Table(),
}

pub State is store.Tables

pub const database = saved_state.Database<State>.new()

// Users sign in with an email address that they've shown is theirs. Their session is in a cookie.
pub const store_options: saved_state.Options = saved_state.Options {
  members: members.Options {
    token_transport: :cookie,
    names: :confirmed_emails,
    // This lets one dispatcher remove another who has left.
    top_role: Role.dispatcher.rank(),
  },
}

pub State is saved_state.Stored {
  keeps_members = true
  keeps_jobs = true
  staff_role = Role.dispatcher.rank()  // The lowest rank for an export that takes `Staff`.

  // This runs after every change, whichever mutation, job or sign-up made it. If a rule is broken,
  // nothing is saved. Those with `proved require` are also proved of every route. rules.stet has
  // what each one tests.
  fn rules(before: State, after: State, edit tx: saved_state.Tx) {
    // A new table won't compile until it's listed here, so that its rules aren't forgotten.
    State { names: _, neighborhoods: _, requests: _, households: _, history: _ } = after
    is_dispatcher = rules.is_by_dispatcher(tx)

    // Names and neighborhoods
    tx.guard_rule(
      "only the dispatcher can set someone else's name",
      is_dispatcher or rules.sets_only_own_name(before, after, tx),
    )

    kept_names = tx.keeps_rule(
      "only the dispatcher changes a name that a history shows",
      is_dispatcher or rules.keeps_shown_names(before, after),
    )
    proved require kept_names

    kept_neighborhoods = tx.keeps_rule(
      "only the dispatcher changes neighborhoods",
      is_dispatcher or rules.keeps_neighborhoods(before, after),
    )
    proved require kept_neighborhoods

    // Requests
    kept_reporters = tx.keeps_rule(
      "nobody reports a leak in another's name",
      rules.reports_in_own_name(before, after, tx),
    )
    proved require kept_reporters

    kept_in_place = tx.keeps_rule(
      "a request is never deleted or moved",
      rules.keeps_requests_in_place(before, after),
    )
    proved require kept_in_place

    kept_taking = tx.keeps_rule(
      "a plumber takes a job herself, while it's waiting",
      rules.takes_jobs_fairly(before, after, tx),
    )
    proved require kept_taking

    tx.guard_rule("only a plumber has a job", rules.leaves_jobs_with_plumbers(before, after, tx))

    kept_requests = tx.keeps_rule(
      "only its customer, its plumber and the dispatcher change a request",
      is_dispatcher or rules.changes_only_own_requests(before, after, tx),
    )
    proved require kept_requests

    kept_households = tx.keeps_rule(
      "only its customer and the dispatcher change an address",
      is_dispatcher or rules.changes_only_own_addresses(before, after, tx),
    )
    proved require kept_households

    // The history
    kept_recording = tx.keeps_rule(
      "every change to a request is in its history",
      rules.records_each_change(before, after),
    )
    proved require kept_recording

    kept_signing = tx.keeps_rule(
      "an event is in the name of whoever caused it",
      rules.signs_each_event(before, after, tx),
    )
    proved require kept_signing

    kept_jobs = tx.keeps_rule(
      "the history says when a job is taken and when it ends",
      rules.job_matches_its_event(before, after),
    )
    proved require kept_jobs

    kept_limit = tx.keeps_rule(
      "a customer makes only so many changes in a day",
      roles.with_rank(tx.role) is not :customer or rules.is_within_daily_limit(before, after),
    )
    proved require kept_limit

    kept_history =
      tx.keeps_rule("the history is never rewritten", rules.keeps_old_events(before, after))
    proved require kept_history

    // Bookings
    kept_bookings = tx.keeps_rule(
      "only the dispatcher makes or cancels a booking, and she or its customer records a delivery",
      rules.booking_matches_its_event(before, after, tx),
    )
    proved require kept_bookings
  }

  fn invariants(before: State, after: State, edit checks: saved_state.Checks) {
    State { neighborhoods, requests, .. } = after

    is_served = requests.all_new_values(
      before.requests,
      it => it.neighborhood_id,
      id => neighborhoods.has(id),
    )
    checks.guard_rule("a request's neighborhood exists", is_served)

    is_unused = neighborhoods.all_changes(before.neighborhoods, (id, _, _) => {
      neighborhoods.has(id) or requests.count_by(it => it.neighborhood, id) == 0
    })

    checks.guard_rule("a neighborhood that has requests isn't removed", is_unused)
  }
}
