// These tests break each rule in `State.rules` on purpose. The mutations never do, so nothing else
// would notice if a rule were weakened or removed.
import ../share/days { march }
import ../share/repair { Repair }
import ../share/supply { weekly }
import ../share/tank { Reading, figures }
import ../share/tanker { Booking }
import ./request { Contact, Happening, Job, Status }

// Dina is the dispatcher, Rana and Lina are plumbers, and everyone else is a customer.
table role_of(user_id: Str) -> Role {
  "dina"           => :dispatcher
  "rana" or "lina" => :plumber
  else             => :customer
}

fn neighborhood(name: Name) -> Neighborhood {
  Neighborhood { name, schedule: Schedule { rota: weekly([:thursday]) } }
}

fn leak_at(customer_id: Text?, status: Status = :waiting) -> Request {
  Request {
    number: 1,
    customer_id,
    neighborhood_id: "marka",
    leak: :pipe,
    reported_at: Moment.epoch(),
    estimate: Reading { figures: figures(900, 200, 100), day: 0 },
    estimated_by: :customer,
    status,
  }
}

fn taken_by(plumber_id: Str) -> Status { :taken(Job { plumber_id }) }

// Huda has one request that's waiting, and one that Rana has taken.
fn sample_state() -> State {
  var db = State {}
  db.names.insert("rana", "Rana")
  db.neighborhoods.insert("marka", neighborhood("Marka"))
  db.neighborhoods.insert("wehdat", neighborhood("Wehdat"))
  db.requests.insert("waiting", leak_at("huda"))
  db.requests.insert("taken", leak_at("huda", taken_by("rana")))
  db.history.insert(("taken", 0), some_event())
  db
}

fn some_event() -> Event { Event { at: Moment.epoch(), user_id: "rana", what: :taken } }

// Returns the name of the rule that the edit breaks, or "" if it breaks none.
fn broken_rule(user_id: Str, make_edit: fn(edit State)) -> Text {
  before = sample_state()
  var after = copy before
  var tx = saved_state.fake_tx(user_id, Moment.epoch(), role_of(user_id).rank())
  make_edit(edit after)
  saved_state.run_rules(before, after, edit tx)
  if tx.broken_rule is some(rule) { "{rule.text()}" } else { "" }
}

fn is_allowed(user_id: Str, make_edit: fn(edit State)) -> Bool {
  broken_rule(user_id, make_edit).is_empty()
}

// The same for saving a request, along with an event that fits.
fn rule_against(user_id: Str, id: Str, request: Request) -> Text {
  what: Happening = if request.status is :taken(_) { :taken } else { :released }
  rule_against_event(user_id, id, request, Event { at: Moment.epoch(), user_id, what })
}

fn rule_against_event(user_id: Str, id: Str, request: Request, event: Event) -> Text {
  broken_rule(user_id, db => {
    db.requests.put(id, Request { ..request, revision: 1 })
    db.history.insert((id, 1), event)
  })
}

test "only the dispatcher can set someone else's name" {
  expect is_allowed(each("huda", "dina"), db => db.names.put("huda", "Huda"))
  expect not is_allowed(each("omar", "rana"), db => db.names.put("huda", "Huda"))
}

test "only the dispatcher changes a name that a history shows" {
  expect is_allowed("dina", db => db.names.put("rana", "Lina"))
  expect broken_rule("rana", db => db.names.put("rana", "Lina")).contains("a history shows")
  expect broken_rule("rana", db => db.names.remove("rana")).contains("a history shows")
}

test "only the dispatcher changes neighborhoods" {
  sahab = neighborhood("Sahab")
  expect is_allowed("dina", db => db.neighborhoods.put("sahab", sahab))
  id = each("marka", "sahab")
  expect not is_allowed(each("huda", "rana"), db => db.neighborhoods.put(id, sahab))
}

test "nobody reports a leak in another's name" {
  expect rule_against("omar", "new", leak_at("omar")) == ""
  expect rule_against("dina", "new", leak_at(none)) == ""
  expect rule_against(each("omar", "dina"), "new", leak_at("huda")).contains("another's name")
  expect rule_against("rana", "new", leak_at(none)).contains("another's name")
}

test "a request is never deleted or moved" {
  moved = Request { ..leak_at("huda"), neighborhood_id: "wehdat" }
  expect rule_against("dina", "waiting", moved).contains("moved")
  expect rule_against("dina", "waiting", leak_at("dina")).contains("moved")
  expect broken_rule("dina", db => db.requests.remove("waiting")).contains("deleted")
}

test "a plumber takes a job herself, while it's waiting" {
  linas = leak_at("huda", taken_by("lina"))
  expect rule_against("lina", "waiting", linas) == ""
  expect rule_against("lina", "taken", linas).contains("takes a job")
  expect rule_against(each("rana", "dina", "huda"), "waiting", linas).contains("takes a job")
  expect rule_against("omar", "waiting", leak_at("huda", taken_by("omar"))).contains("takes a job")
}

test "nobody keeps a job when she's given another role" {
  role = each(Role.all)
  var db = sample_state(), tx = saved_state.fake_tx("dina", Moment.epoch(), Role.dispatcher.rank())
  maha = members.add_account(edit tx, "maha@example.com", members.no_password(), database)
  db.requests.put("taken", leak_at("huda", taken_by(maha.id)))
  members.set_role(edit tx, maha.id, role.rank(), members.allowed_by_app(), database)
  saved_state.run_rules(db, db, edit tx)
  expect (tx.broken_rule is none) == (role is :plumber)
}

test "only its customer, its plumber and the dispatcher change a request" {
  repaired = leak_at("huda", :repaired)
  expect rule_against(each("huda", "rana", "dina"), "taken", repaired) == ""
  expect rule_against(each("omar", "lina"), "taken", repaired).contains("change a request")
}

test "only its customer and the dispatcher change an address" {
  contact = Contact { name: "Huda", phone: "079", address: "Elsewhere" }
  moved = Private("taken", Household { contact })
  expect is_allowed(each("huda", "dina"), db => db.households.put("taken", moved))
  expect not is_allowed(each("omar", "rana"), db => db.households.put("taken", moved))
}

test "every change is in the history, which is never rewritten" {
  id = each("waiting", "taken")
  expect not is_allowed("huda", db => db.requests.put(id, leak_at("huda", :canceled)))
  expect not is_allowed("dina", db => db.history.remove(("taken", 0)))
  forged = Event { ..some_event(), user_id: "lina" }
  expect not is_allowed("dina", db => db.history.put(("taken", 0), forged))
}

test "an event is in the name of whoever caused it" {
  ranas = leak_at("huda", taken_by("rana"))
  expect rule_against_event("rana", "taken", ranas, some_event()) == ""
  expect rule_against_event(each("huda", "dina"), "taken", ranas, some_event())
    .contains("caused it")
}

test "the history says when a job is taken and when it ends" {
  (waiting, ranas) = (leak_at("huda"), leak_at("huda", taken_by("rana")))
  planned = Event { ..some_event(), what: :planned(0) }
  repaired = Event { ..some_event(), what: :repaired }
  expect rule_against_event("rana", "taken", ranas, planned) == ""
  expect rule_against_event("rana", "waiting", ranas, each(planned, repaired))
    .contains("when a job")
  expect rule_against_event("rana", "taken", waiting, each(planned, some_event()))
    .contains("when a job")
}

test "only the dispatcher books a load, and the history says so" {
  booking = Booking { liters: 900, day: 1 }
  booked = Request { ..leak_at("huda", taken_by("rana")), booking }
  user_id = each("dina", "huda", "rana")
  event = Event {
    ..some_event(),
    user_id,
    what: each(Happening.booked(booking), :rebooked(booking)),
  }

  expect rule_against_event(user_id, "taken", booked, event).contains("booking")
    == (user_id != "dina")
  expect rule_against(user_id, "taken", Request { ..booked, status: :waiting }).contains("booking")
}

test "a booking ends if the dispatcher cancels it, or she or its customer records a delivery" {
  booking = Booking { liters: 900, day: 1 }
  (what, may_end_it) = each(
    (Happening.unbooked(booking), "dina"),
    (Happening.delivered(900), "dina huda"),
    (Happening.planned(1), ""),
  )
  user_id = each("dina", "huda", "rana")
  var before = sample_state()
  _ = before.requests.update("taken", request => { request.booking = booking })
  var after = sample_state()
  _ = after.requests.update("taken", request => { request.revision = 1 })
  after.history.insert(("taken", 1), Event { ..some_event(), user_id, what })
  var tx = saved_state.fake_tx(user_id, Moment.epoch(), role_of(user_id).rank())
  saved_state.run_rules(before, after, edit tx)
  expect (tx.broken_rule is none) == may_end_it.contains(user_id)
}

test "a repair that an older build saved isn't followed" {
  (saved, schedule) = (leak_at("huda", :repaired), neighborhood("Marka").schedule)
  expect not saved.is_followed(0, schedule)
  expect saved.forecast_start(schedule) == saved.estimate
}

test "a delivery that an older build added into the estimate stands, as does the repair before it" {
  schedule = neighborhood("Marka").schedule
  var saved = Request {
    ..leak_at("huda", :repaired),
    estimate: Reading { figures: figures(900, 200, 100), day: march(2) },
    repair: Repair { day: march(1), has_delivery_since: true },
  }

  expect saved.forecast_start(schedule) == Reading { figures: figures(900, 200, 0), day: march(2) }
  saved.add_delivery(50, march(3))
  expect saved.forecast_start(schedule).figures == figures(750, 200, 0)
  saved.reopen()
  expect saved.forecast_start(schedule).figures == figures(750, 200, 100)
}

test "a customer makes only 50 changes in a day" {
  (user_id, count) = (each("huda", "lina", "dina"), each(50, 51))
  is_saved = is_allowed(user_id, db => {
    for i in 1..=count {
      db.history.insert(("taken", i), Event { ..some_event(), user_id })
    }
  })

  expect is_saved == (count == 50 or user_id != "huda")
}

test "a request's neighborhood exists" {
  expect rule_against("huda", "new", Request { ..leak_at("huda"), neighborhood_id: "?" }) != ""
  expect is_allowed("dina", db => db.neighborhoods.remove("wehdat"))
  expect not is_allowed("dina", db => db.neighborhoods.remove("marka"))
}
