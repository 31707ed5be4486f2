// Proves that an address makes no difference to anyone who may not see it. The proofs call the
// real exports twice, with two different addresses. Nothing runs this code.
import calls { CallError, Edit, Seen }
import error
import time
import server/backend { Now, Tx, User }
import server/private_rows { Private }
import ../share/days { Day }
import ../share/tank { Figures, SomeLiters }
import ../share/tanker { Booking }
import ./access
import ./account
import ./corrections
import ./history { Version }
import ./jobs
import ./neighborhoods
import ./queue
import ./request { Contact, Household, Name, Request }
import ./requests { Report }
import ./state { State }
import ./summary { summarize }
import ./tankers

// A refusal could give an address away too, so it's compared like any other reply.
type Outcome<T, E> = replied(T) | refused(E)

fn outcome<T, E>(call: fn() -> T fails E) -> Outcome<T, E> {
  :replied(call() catch refusal { return :refused(refusal) })
}

// The same data, but with another address for one request.
fn moved(db: State, id: Str, take contact: Contact) -> State {
  var other = copy db
  other.households.put(id, Private(id, Household { contact }))
  other
}

// ## Reading

// Every query that reads the data and isn't just for the dispatcher. Add a case for each new one.
pub type Query =
  | me
  | may_rename
  | all_neighborhoods
  | neighborhood(id: Text)
  | queue
  | place(id: Text)
  | my_jobs
  | my_requests
  | request(id: Text)

// An outsider's reply is the same wherever the home is.
pub fn no_query_tells(
  db: State,
  user: User,
  now: Now,
  query: Query,
  home_id: Text,
  elsewhere: Contact,
) -> ProofOnly<Bool> fails nothing {
  claim result

  other = moved(db, home_id, elsewhere)
  is_same = match query {
    :me => agree(db, other, it => account.me(user, it))
    :may_rename => agree(db, other, it => account.may_rename(user, it))
    :all_neighborhoods => agree(db, other, it => neighborhoods.list(user, it))
    :neighborhood(id) => agree(db, other, it => neighborhoods.one(user, it, id))
    :queue => agree(db, other, it => queue.list(user, now, it))
    :place(id) => agree(db, other, it => queue.place(user, now, it, id))
    :my_jobs => agree(db, other, it => jobs.mine(user, now, it))
    :my_requests => agree(db, other, it => requests.mine(user, now, it))
    :request(id) => agree(db, other, it => requests.one(user, now, it, id))
  }

  proof_only(is_same or access.may_see_address(db, user, home_id))
}

fn agree<T, E>(db: State, other: State, ask: fn(State) -> T fails E) -> ProofOnly<Bool> {
  (first, second) = (outcome(() => ask(db)), outcome(() => ask(other)))
  proof_only(identical(first, second))
}

// ## Writing

// Every mutation that takes the data and isn't just for the dispatcher. Add a case for a new one.
pub type Mutation =
  | rename(Edit<Name>)
  | report(given: Report, checked_on: Day?)
  | cancel(Seen<Version>)
  | reopen(Seen<Version>)
  | take_job(id: Text)
  | plan(seen: Seen<Version>, day: Day)
  | release(Seen<Version>)
  | finish(Seen<Version>)
  | correct(id: Text, typed: Edit<Figures>, checked_on: Day?)
  | readdress(id: Text, typed: Edit<Contact>)
  | book(seen: Seen<Version>, booking: Booking)
  | unbook(Seen<Version>)
  | deliver(seen: Seen<Version>, liters: SomeLiters, is_another: Bool)

// An outsider's reply, and what she saves, are the same wherever the home is.
pub fn no_mutation_tells(
  db: State,
  tx: Tx,
  user: User,
  mutation: Mutation,
  home_id: Text,
  elsewhere: Contact,
) -> ProofOnly<Bool> fails nothing {
  claim result

  (reply, after) = dry_run(db, tx, user, mutation)
  (other_reply, other_after) = dry_run(moved(db, home_id, elsewhere), tx, user, mutation)
  spec is_same = identical(reply, other_reply) and differ_only_in_addresses(after, other_after)

  // These go first, since one search for all the cases takes too long.
  prove if mutation is :rename(_) { is_same }
  prove if mutation is :report(_, _) { is_same }
  prove if mutation is :correct(_, _, _) { is_same }
  prove if mutation is :book(_, _) { is_same }
  prove if mutation is :unbook(_) { is_same }
  prove if mutation is :deliver(_, _, _) { is_same }
  prove if mutation is :cancel(_) | :reopen(_) { is_same }
  prove if mutation is :take_job(_) | :plan(_, _) { is_same }
  prove if mutation is :release(_) | :finish(_) { is_same }
  proof_only(is_same or access.may_see_address(db, user, home_id))
}

// Nor can she get the address into another request, where she might be allowed to read it.
pub fn no_mutation_copies(
  db: State,
  tx: Tx,
  user: User,
  mutation: Mutation,
  home_id: Text,
  elsewhere: Contact,
  other_id: Text,
) -> ProofOnly<Bool> fails nothing {
  claim result

  if other_id == home_id { return proof_only(true) }
  (_, after) = dry_run(db, tx, user, mutation)
  (_, other_after) = dry_run(moved(db, home_id, elsewhere), tx, user, mutation)
  spec is_same = identical(after.households.row(other_id), other_after.households.row(other_id))
  prove is_same or access.may_see_address(db, user, home_id) by { cases mutation }
  proof_only(is_same or access.may_see_address(db, user, home_id))
}

// Nothing of a new address goes in the tables that any query can read.
pub fn report_keeps_no_copy(
  db: State,
  tx: Tx,
  user: User,
  given: Report,
  checked_on: Day?,
  elsewhere: Contact,
) -> ProofOnly<Bool> fails nothing {
  claim result

  (_, after) = dry_run(db, tx, user, :report(given, checked_on))
  (_, other_after) =
    dry_run(db, tx, user, :report(Report { ..given, contact: elsewhere }, checked_on))
  proof_only(differ_only_in_addresses(after, other_after))
}

// The history shows that an address changed, but not what it was or what it became.
pub fn readdress_keeps_no_copy(
  db: State,
  tx: Tx,
  user: User,
  id: Text,
  typed: Edit<Contact>,
  other_typed: Edit<Contact>,
  elsewhere: Contact,
) -> ProofOnly<Bool> fails nothing {
  claim result

  (_, after) = dry_run(db, tx, user, :readdress(id, typed))
  (_, other_after) = dry_run(moved(db, id, elsewhere), tx, user, :readdress(id, other_typed))
  spec are_both_recorded =
    not differ_only_in_addresses(after, db) and not differ_only_in_addresses(other_after, db)
  proof_only(if are_both_recorded { differ_only_in_addresses(after, other_after) })
}

type Reply =
  | done
  | text(Text)
  | figures(Figures)
  | contact(Contact)
  | refused(CallError)
  | failed(error.Error)

// The reply to a mutation, and the data that it would leave.
fn dry_run(db: State, tx: Tx, user: User, mutation: Mutation) -> (Reply, State) {
  var after = copy db, trial = copy tx

  // allow(lost-edit): nothing is meant to be saved.
  reply = send(edit after, edit trial, user, mutation) catch failure {
    match failure {
      CallError(refusal) => :refused(refusal)
      error.Error(cause) => :failed(cause)
    }
  }

  (reply, after)
}

fn send(edit db: State, edit tx: Tx, user: User, mutation: Mutation) -> Reply {
  match mutation {
    :rename(typed) => return :text(account.rename(user, edit db, typed))
    :report(given, checked_on) =>
      return :text(requests.report(user, edit db, edit tx, given, checked_on))
    :cancel(seen) => requests.cancel(user, edit db, edit tx, seen)
    :reopen(seen) => requests.reopen(user, edit db, edit tx, seen)
    :take_job(id) => jobs.take_job(user, edit db, edit tx, id)
    :plan(seen, day) => jobs.plan(user, edit db, edit tx, seen, day)
    :release(seen) => jobs.release(user, edit db, edit tx, seen)
    :finish(seen) => jobs.finish(user, edit db, edit tx, seen)
    :correct(id, typed, checked_on) =>
      return :figures(corrections.correct(user, edit db, edit tx, id, typed, checked_on))
    :readdress(id, typed) =>
      return :contact(corrections.readdress(user, edit db, edit tx, id, typed))
    :book(seen, booking) => tankers.book(user, edit db, edit tx, seen, booking)
    :unbook(seen) => tankers.unbook(user, edit db, edit tx, seen)
    :deliver(seen, liters, is_another) =>
      tankers.deliver(user, edit db, edit tx, seen, liters, is_another)
  }

  :done
}

spec fn differ_only_in_addresses(db: State, other: State) -> Bool {
  State { names, neighborhoods: places, requests: leaks, households: _, history: events } = db
  identical(names, other.names)
    and identical(places, other.neighborhoods)
    and identical(leaks, other.requests)
    and identical(events, other.history)
}

// ## Whose home it is

// Neither a request's summary nor an outsider's buttons say. `history.credited` covers the history.
pub proof fn customer_is_not_shown(
  db: State,
  user: User,
  id: Text,
  saved: Request,
  other: Request,
  today: time.DayNumber,
  is_followed: Bool,
) {
  require db.neighborhoods.has(saved.neighborhood_id)
  require other == Request { ..saved, customer_id: other.customer_id }
  require saved.customer_id != user.id and other.customer_id != user.id

  claim summarize(db, id, saved, today) == summarize(db, id, other, today)
  claim access.allowed(user, saved, is_followed) == access.allowed(user, other, is_followed)
}
