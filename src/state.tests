// These tests break each rule in `State.rules` on purpose. The mutations never do, so nothing else
// would notice if a rule were weakened or removed.
import ../share/supply { weekly }

// Dina is the dispatcher, Rana and Lina are plumbers, and everyone else is a customer.
table role_of(user_id: Str) -> Role {
  "dina"           => :dispatcher
  "rana" or "lina" => :plumber
  else             => :customer
}

fn neighborhood(name: Name) -> Neighborhood {
  Neighborhood { name, schedule: Schedule { rota: weekly([:thursday]) } }
}

fn sample_state() -> State {
  var db = State {}
  db.neighborhoods.insert("marka", neighborhood("Marka"))
  db
}

fn is_allowed(user_id: Str, make_edit: fn(edit State)) -> Bool {
  before = sample_state()
  var after = copy before
  var tx = saved_state.fake_tx(user_id, Moment.epoch(), role_of(user_id).rank())
  make_edit(edit after)
  saved_state.run_rules(before, after, edit tx)
  tx.broken_rule is none
}

test "only the dispatcher can set someone else's name" {
  expect is_allowed(each("huda", "dina"), db => db.names.put("huda", "Huda"))
  expect not is_allowed(each("omar", "rana"), db => db.names.put("huda", "Huda"))
}

test "only the dispatcher changes neighborhoods" {
  sahab = neighborhood("Sahab")
  expect is_allowed("dina", db => db.neighborhoods.put("sahab", sahab))
  id = each("marka", "sahab")
  expect not is_allowed(each("huda", "rana"), db => db.neighborhoods.put(id, sahab))
}
