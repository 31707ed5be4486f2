// Who may see and do what. Queries and mutations get their requests and addresses from these
// functions, and don't test the user themselves.
import calls
import server/backend { User }
import server/private_rows
import ./request { Contact, Request }
import ./roles { Role }
import ./state { State }

pub fn role_of(user: User) -> Role { roles.with_rank(user.role) }

pub fn check_works_here(user: User) {
  if role_of(user) is :customer {
    fail calls.forbidden("Only the cooperative's plumbers and dispatcher can see this.")
  }
}

// A stranger can't tell a request from one that doesn't exist.
pub fn visible_request(db: State, user: User, id: Str) -> Request {
  if db.requests.get(id) is some(found) {
    if found.customer_id == user.id or role_of(user) is not :customer { return found }
  }

  fail calls.not_found("We can't find that request.")
}

// The ids of the requests for the user's own home, newest first.
pub fn own_requests(db: State, user: User) -> List<Text> {
  db.requests.all_with_key(it => it.customer, user.id).reversed().keys()
}

// Whose a new request is. The dispatcher enters those that come by phone, which have no account.
pub fn customer_for_report(user: User) -> Text? {
  if role_of(user) is :dispatcher { none } else { user.id }
}

// The only way to read a saved address. Returns none if the user may not see it.
pub fn contact(db: State, user: User, id: Str) -> Contact? {
  spec is_entitled = db.requests.row(id) is some(row)
    and (row.customer_id == user.id
      or user.role >= Role.dispatcher.rank()
      or (user.role >= Role.plumber.rank()
        and row.status is :taken(job)
        and job.plumber_id == user.id))
  claim (result is not none) == (is_entitled and db.households.row(id)?.owner == id)

  found = try db.requests.get(id)
  if not (found.customer_id == user.id or is_in_charge(user, found)) { return none }
  stored = try db.households.get(id)
  stored.read(private_rows.read_as(id))?.contact
}

// Whether the user is the dispatcher or the job's plumber.
fn is_in_charge(user: User, found: Request) -> Bool {
  match role_of(user) {
    :dispatcher => true
    :plumber => found.plumber_id() == user.id
    :customer => false
  }
}
