// Who may see and do what. Queries and mutations get their requests and addresses from these
// functions, and don't test the user themselves.
import calls { CallError, Seen }
import time
import server/backend { Tx, User }
import server/private_rows
import ./history { Version }
import ./jordan
import ./neighborhoods
import ./request { Contact, Request, Status }
import ./roles { Role }
import ./state { State }

pub fn role_of(user: User) -> Role { roles.with_rank(user.role) }

// ## Seeing

pub fn check_works_here(user: User) {
  if role_of(user) is :customer {
    fail calls.forbidden("Only the cooperative's plumbers and dispatcher can see this.")
  }
}

// A stranger can't tell a request from one that doesn't exist.
pub fn visible_request(db: State, user: User, id: Str) -> Request {
  if db.requests.get(id) is some(found) {
    if found.customer_id == user.id or role_of(user) is not :customer { return found }
  }

  fail calls.not_found("We can't find that request.")
}

// The requests for the user's own home, with their ids, newest first.
pub fn own_requests(db: State, user: User) -> List<(Text, Request)> {
  db.requests.all_with_key(it => it.customer, user.id).reversed().to_list()
}

pub fn own_jobs(db: State, user: User) -> List<(Text, Request)> {
  db.requests.all_with_key(it => it.plumber, user.id).to_list()
}

// Whose a new request is. The dispatcher enters those that come by phone, which have no account.
pub fn customer_for_report(user: User) -> Text? {
  if role_of(user) is :dispatcher { none } else { user.id }
}

// The brief's rule, for claims. It shares no code with `contact`, which it checks.
pub spec fn may_see_address(db: State, user: User, id: Str) -> Bool {
  db.requests.row(id) is some(row)
    and (row.customer_id == user.id
      or user.role >= Role.dispatcher.rank()
      or (user.role >= Role.plumber.rank()
        and row.status is :taken(job)
        and job.plumber_id == user.id))
}

// The only way to read a saved address. Returns none if the user may not see it.
pub fn contact(db: State, user: User, id: Str) -> Contact? {
  claim (result is not none)
    == (may_see_address(db, user, id) and db.households.row(id)?.owner == id)
  claim if result is not none {
    db.households.row(id) is some(row) and result == row.read(private_rows.read_as(id))?.contact
  }

  found = try db.requests.get(id)
  if not (found.customer_id == user.id or is_in_charge(user, found)) { return none }
  stored = try db.households.get(id)
  stored.read(private_rows.read_as(id))?.contact
}

// Whether the user is the dispatcher or the job's plumber.
fn is_in_charge(user: User, found: Request) -> Bool {
  match role_of(user) {
    :dispatcher => true
    :plumber => found.plumber_id() == user.id
    :customer => false
  }
}

// ## Doing

pub type Action =
  | take_job
  | plan
  | release
  | finish
  | cancel
  | reopen
  | correct
  | readdress
  | book
  | unbook
  | deliver

// The page offers just these.
pub fn allowed(user: User, found: Request, is_followed: Bool) -> List<Action> {
  Action.all.filter(action => refusal(user, found, action, is_followed) is none)
}

// Returns the request if the user may do `action` to it. Otherwise the page shows why not.
pub fn request_for(db: State, user: User, now: Moment, id: Str, action: Action) -> Request {
  found = visible_request(db, user, id)

  // Only a repaired home needs its water days looked up.
  is_followed = found.status is :repaired
    and found.is_followed(jordan.today(now), neighborhoods.find(db, found.neighborhood_id).schedule)
  if refusal(user, found, action, is_followed) is some(reason) { fail reason }
  found
}

// The same, but it's also refused if the request has changed since the user saw it.
pub fn request_as_seen(
  db: State,
  user: User,
  now: Moment,
  seen: Seen<Version>,
  action: Action,
) -> Request {
  found = request_for(db, user, now, seen.value.id, action)
  seen.check_unchanged(Version { id: seen.value.id, revision: found.revision })
  found
}

// A call that's under way is stopped if its user is demoted, but not if she's promoted.
pub fn check_still_plumber(tx: Tx) {
  member = tx.members.get(tx.user_id) else panic("whoever is signed in has an account")
  if roles.with_rank(member.role) is not :plumber {
    fail calls.forbidden("Only a plumber can take a job.")
  }
}

pub fn check_daily_limit(db: State, tx: Tx) {
  if roles.with_rank(tx.role) is not :customer { return }
  made_today = db.history.count_by(it => it.user_and_day, (tx.user_id, time.date(tx.now)))
  if made_today >= state.max_daily_changes {
    fail calls.invalid("You've made too many changes today. Call us, or try again tomorrow.")
  }
}

// The history is the only record of who has seen an address, so its names have to stay true.
pub fn may_rename_self(db: State, user: User) -> Bool {
  match role_of(user) {
    :dispatcher => true
    :plumber => false
    :customer => not history.is_named(db.requests, db.history, user.id)
  }
}

// The part that the user plays in this request. Anyone is a customer at her own home until the job
// is taken, which is how the history shows her too.
pub fn standing(user: User, found: Request) -> Role {
  if found.customer_id == user.id and found.status is :waiting { return :customer }
  if is_in_charge(user, found) { role_of(user) } else { :customer }
}

// The status comes first, since it's what explains a button on a screen that's out of date.
fn refusal(user: User, found: Request, action: Action, is_followed: Bool) -> CallError? {
  if status_refusal(action, found.status, is_followed) is some(reason) { return reason }

  role = role_of(user)
  speaks_for_home = found.customer_id == user.id or role is :dispatcher
  match action {
    :take_job if role is :plumber => none
    :take_job => calls.forbidden("Only a plumber can take a job.")
    :plan | :release | :finish if is_in_charge(user, found) => none
    :plan | :release | :finish =>
      calls.forbidden("Only the job's plumber or the dispatcher can do that.")
    :cancel | :reopen | :readdress | :deliver if speaks_for_home => none
    :cancel | :reopen | :readdress | :deliver =>
      calls.forbidden("Only the customer or the dispatcher can do that.")
    :book | :unbook if role is not :dispatcher =>
      calls.forbidden("Only the dispatcher can book or cancel a load.")
    :unbook if found.booking is none => calls.forbidden("No load is booked for this home now.")
    :book | :unbook => none
    :correct if is_in_charge(user, found) => none
    :correct if not speaks_for_home =>
      calls.forbidden("Only the job's plumber can correct its figures.")
    :correct if found.status is :waiting => none
    :correct =>
      calls.forbidden("A plumber has this job. Give her or the dispatcher your new figures.")
  }
}

// A closed request can only be reopened, except that a followed home can still get a tanker.
table status_refusal(action: Action, status: Status, is_followed: Bool) -> CallError? {
  :reopen                      | :repaired or :canceled | _    => none
  :reopen                      | _                      | _    => calls.forbidden("This request is already open.")
  :book or :unbook or :deliver | :repaired              | true => none
  _                            | :repaired              | _    => calls.forbidden("This leak has already been repaired.")
  _                            | :canceled              | _    => calls.forbidden("This request has been canceled.")
  :take_job                    | :taken(_)              | _    => calls.forbidden("This job has already been taken.")
  :plan or :release or :finish | :waiting               | _    => calls.forbidden("No plumber has this job now.")
  _                            | _                      | _    => none
}
