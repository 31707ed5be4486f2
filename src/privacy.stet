// Proves that an address makes no difference to anyone who may not see it. Each proof calls the
// real exports twice, with two different addresses. Nothing runs this code.
import server/backend { Now, Tx, User }
import server/private_rows { Private }
import ./access
import ./account
import ./jobs
import ./neighborhoods
import ./queue
import ./request { Contact, Household }
import ./requests
import ./state { State }

// A refusal could give an address away too, so it's compared like any other reply.
type Outcome<T, E> = replied(T) | refused(E)

fn outcome<T, E>(call: fn() -> T fails E) -> Outcome<T, E> {
  :replied(call() catch refusal { return :refused(refusal) })
}

// The same data, but with another address for one request.
fn moved(db: State, id: Str, take contact: Contact) -> State {
  var other = copy db
  other.households.put(id, Private(id, Household { contact }))
  other
}

// Every query that reads the data and isn't just for the dispatcher. Add a case for each new one.
pub type Query =
  | me
  | all_neighborhoods
  | neighborhood(id: Text)
  | queue
  | place(id: Text)
  | my_jobs
  | my_requests
  | request(id: Text)

pub fn no_query_tells(
  db: State,
  user: User,
  now: Now,
  query: Query,
  home_id: Text,
  elsewhere: Contact,
) -> ProofOnly<Bool> fails nothing {
  claim result

  other = moved(db, home_id, elsewhere)
  is_same = match query {
    :me => agree(db, other, it => account.me(user, it))
    :all_neighborhoods => agree(db, other, it => neighborhoods.list(user, it))
    :neighborhood(id) => agree(db, other, it => neighborhoods.one(user, it, id))
    :queue => agree(db, other, it => queue.list(user, now, it))
    :place(id) => agree(db, other, it => queue.place(user, now, it, id))
    :my_jobs => agree(db, other, it => jobs.mine(user, now, it))
    :my_requests => agree(db, other, it => requests.mine(user, now, it))
    :request(id) => agree(db, other, it => requests.one(user, now, it, id))
  }

  proof_only(is_same or access.may_see_address(db, user, home_id))
}

fn agree<T, E>(db: State, other: State, ask: fn(State) -> T fails E) -> ProofOnly<Bool> {
  (first, second) = (outcome(() => ask(db)), outcome(() => ask(other)))
  proof_only(identical(first, second))
}
