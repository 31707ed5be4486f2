import calls { Edit }
import test_tabs { css }
import server/access_test { Customer }
import server/request_search
import server/scenarios { Reply, TestClient, anonymous, wait }
import server/two_worlds
import ../share/days { march }
import ../share/supply { weekly }
import ../share/tank { Figures, figures }
import ../share/tanker { Booking }
import ./corrections
import ./helpers {
  Opening, add_weekly, as_seen, contact_at, dispatcher, invited, joined, opening, plumber,
  report_leak,
}
import ./jobs
import ./main { play }
import ./neighborhoods { Details }
import ./people
import ./requests
import ./tankers

// This fails if a user can see or change what's another's, or use what's only for staff. It finds
// each export by itself. What users are meant to share is listed here.
test "each route keeps users apart" with scenarios {
  set_time_limit(5m)
  access_test.run(play, set_up_users, [
    :shared("/_calls/account/join"),
    :shared("/_calls/reset/*"),
    :shared("/_calls/neighborhoods/list"),
    :shared("/_calls/neighborhoods/one"),
    :shared_reply("POST /_calls/queue/place"),  // A place depends on the other homes.
    :shared_input("POST /_calls/requests/report", "neighborhood_id"),
  ])
}

// The test above lets a `:shared` route send anything. So each test that uses `two_worlds` plays a
// scene twice, changing only a secret, and fails if any route then sends an outsider something
// different.
test "only the dispatcher can tell what a member's email address is" with scenarios {
  set_time_limit(5m)
  two_worlds.run(play, worlds => {
    (desk, (bo, _)) = (dispatcher(), invited("bo"))
    _ = worlds.secretly_either(
      owner: desk,
      outsiders: [bo, anonymous()],
      () => desk.post_call(Server.people.invite("Ann", "ann@example.com", :customer)),
      () => desk.post_call(Server.people.invite("Ann", "amy@example.com", :customer)),
    )
  })
}

test "nothing that an outsider reads or does depends on a home's address" with scenarios {
  set_time_limit(5m)
  two_worlds.run(play, worlds => {
    Opening { huda, id, .. } = opening()
    (rana, lina) = (plumber("Rana"), plumber("Lina"))
    lina.send(Server.jobs.take_job(id))
    lina.send(Server.jobs.release(as_seen(lina, id)))
    rana.send(Server.jobs.take_job(id))

    first = contact_at("12 Olive Street")
    other = Contact { name: "Abu Sami", phone: "06 555", address: "9 Vine Road", note: "Upstairs" }
    _ = worlds.secretly_either(
      owner: rana,
      outsiders: [lina, joined("Omar"), anonymous()],
      () => huda.post_call(
        Server.corrections.readdress(id, Edit.of(first, contact_at("4 Fig Lane")))
      ),
      () => huda.post_call(Server.corrections.readdress(id, Edit.of(first, other))),
    )

    // A right guess is refused just as a wrong one is.
    _ = lina.post_call(Server.corrections.readdress(id, Edit.of(other, first)))
  })
}

// The ways in which a worker stops being allowed to see an address.
type Loss = given_role(Role) | disabled | job_ended(Action)

test "an address leaves every open screen of someone who may no longer see it"
    with scenarios, test_tabs {
  set_time_limit(5m)
  play(() => {
    (role, loss) = each(
      (Role.dispatcher, Loss.given_role(:plumber)),
      (Role.dispatcher, Loss.given_role(:customer)),
      (Role.dispatcher, Loss.disabled),
      (Role.plumber, Loss.given_role(:customer)),
      (Role.plumber, Loss.disabled),
      (Role.plumber, Loss.job_ended(:release)),
      (Role.plumber, Loss.job_ended(:finish)),
      (Role.plumber, Loss.job_ended(:cancel)),
    )
    Opening { desk, id, .. } = opening()
    (worker, worker_id) = invited("Maha", role)
    if role is :plumber { worker.send(Server.jobs.take_job(id)) }

    // She has the request open, and each screen that her navigation bar leads to.
    var tabs = List<test_tabs.BrowserTab>()
    tabs.push(worker.open_tab("/requests/{id}"))
    for label in tabs[0].texts(css("header nav a")) {
      tab = worker.open_tab("/account")
      tab.click(label)
      tabs.push(tab)
    }

    expect tabs.count(tab => tab.screen().contains("Olive")) >= 2
    match loss {
      :given_role(other) => desk.send(Server.people.set_role(worker_id, other))
      :disabled => desk.send(Server.people.set_disabled(worker_id, true))
      :job_ended(action) => attempt(desk, action, as_seen(desk, id))
    }

    wait(5s)
    for tab in tabs {
      for secret in ["Olive", "Khaled", "555 0101", "gate"] {
        expect not tab.screen().contains(secret)
      }
    }
  })
}

test "an outsider can't tell that a job is at its own plumber's home" with scenarios {
  set_time_limit(5m)
  two_worlds.run(play, worlds => {
    Opening { huda, marka, .. } = opening()
    rana = plumber("Rana")
    _ = worlds.secretly_either(
      owner: rana,
      outsiders: [plumber("Lina"), joined("Omar"), anonymous()],
      () => do_everything(marka, customer: rana, fitter: rana),
      () => do_everything(marka, customer: huda, fitter: rana),
    )
  })
}

// Puts every kind of event in a new request's history, and leaves the job with `fitter`.
fn do_everything(neighborhood_id: Str, customer: TestClient, fitter: TestClient) -> Reply {
  id = report_leak(customer, neighborhood_id, figures(1_800, 200, 300))
  take_turn(customer, id, [:correct])
  take_turn(fitter, id, [:take_job, :plan, :correct, :release])
  take_turn(customer, id, [:correct])
  take_turn(fitter, id, [:take_job])
  take_turn(customer, id, [:cancel, :reopen, :correct])
  take_turn(fitter, id, [:take_job, :finish])
  take_turn(customer, id, [:reopen, :correct])
  take_turn(fitter, id, [:take_job])
  take_turn(dispatcher(), id, [:book, :unbook, :book, :book])
  take_turn(customer, id, [:readdress, :deliver])
  take_turn(fitter, id, [:correct])
  fitter.post_call(Server.requests.one(id))
}

test "an outsider can't tell that a home is a dispatcher's" with scenarios {
  set_time_limit(5m)
  two_worlds.run(play, worlds => {
    Opening { huda, marka, .. } = opening()
    ((dina, dina_id), rana) = (invited("Dina"), plumber("Rana"))
    _ = worlds.secretly_either(
      owner: dina,
      outsiders: [plumber("Lina")],
      () => report_and_promote(marka, customer: dina, fitter: rana, promoted: (dina, dina_id)),
      () => report_and_promote(marka, customer: huda, fitter: rana, promoted: (dina, dina_id)),
    )
  })
}

// Someone is made a dispatcher after the leak is reported, and then works on it.
fn report_and_promote(
  neighborhood_id: Str,
  customer: TestClient,
  fitter: TestClient,
  promoted: (TestClient, Text),
) -> Reply {
  (desk, desk_id) = promoted
  id = report_leak(customer, neighborhood_id, figures(1_800, 200, 300))
  dispatcher().send(Server.people.set_role(desk_id, :dispatcher))
  take_turn(fitter, id, [:take_job])
  take_turn(desk, id, [:plan, :correct, :book, :book, :unbook, :finish])
  take_turn(customer, id, [:deliver, :reopen, :correct])
  desk.post_call(Server.requests.one(id))
}

// Does each of these from a fresh screen. A correction takes a liter off the water that's shown.
fn take_turn(person: TestClient, id: Str, actions: [Action]) {
  for action in actions {
    detail = person.send(Server.requests.one(id))
    shown = detail.summary.forecast.figures
    lower = Figures { ..shown, water_left: shown.water_left - 1 }
    attempt(person, action, Seen.of(detail.version), new_figures: Edit.of(shown, lower))
  }
}

test "no request breaks a rule" (seed: request_search.Seed) with scenarios {
  set_time_limit(5m)
  request_search.run(play, seed, set_up_users)
}

// What each person may do to Huda's request, whose plumber is Rana. A load was booked.
table may_do(stage: Str, name: Str) -> Str {
  "waiting"  | "huda"           => "cancel correct readdress deliver"
  "waiting"  | "desk"           => "cancel correct readdress book unbook deliver"
  "waiting"  | "rana" or "lina" => "take_job"
  "taken"    | "huda"           => "cancel readdress deliver"
  "taken"    | "desk"           => "plan release finish cancel correct readdress book unbook deliver"
  "taken"    | "rana"           => "plan release finish correct"
  "repaired" | "huda"           => "reopen deliver"
  "repaired" | "desk"           => "reopen book unbook deliver"
  "canceled" | "huda" or "desk" => "reopen"
  _          | _                => ""
}

test "the page offers what each person may do, and the server refuses the rest" with scenarios {
  set_time_limit(2m)
  play(() => {
    Opening { desk, huda, id, .. } = opening()
    (rana, lina, omar) = (plumber("Rana"), plumber("Lina"), joined("Omar"))
    attempt(desk, :book, as_seen(desk, id))
    stage = each("waiting", "taken", "repaired", "canceled")
    if stage != "waiting" { attempt(rana, :take_job, as_seen(desk, id)) }
    if stage == "repaired" { attempt(desk, :finish, as_seen(desk, id)) }
    if stage == "canceled" { attempt(desk, :cancel, as_seen(desk, id)) }

    seen = as_seen(desk, id)
    for (name, person) in [("huda", huda), ("desk", desk), ("rana", rana), ("lina", lina)] {
      offered = person.send(Server.requests.one(id)).allowed
      expect offered.map(action => Text(action.name)).join(" ") == may_do(stage, name)
      for action in Action.all.filter(it => not offered.has(it)) {
        expect attempt(person, action, seen) fails e and e.kind is :forbidden
      }
    }

    for action in Action.all {
      expect attempt(omar, action, seen) fails e and e.kind is :not_found
    }
  })
}

fn attempt(
  person: TestClient,
  action: Action,
  seen: Seen<Version>,
  new_figures: Edit<Figures> = Edit.of(figures(1_800, 200, 300), figures(0, 200, 300)),
) {
  id = seen.value.id
  new_address = Edit.of(contact_at("12 Olive Street"), contact_at("4 Fig Lane"))
  match action {
    :take_job => person.send(Server.jobs.take_job(id))
    :plan => person.send(Server.jobs.plan(seen, march(2)))
    :release => person.send(Server.jobs.release(seen))
    :finish => person.send(Server.jobs.finish(seen))
    :cancel => person.send(Server.requests.cancel(seen))
    :reopen => person.send(Server.requests.reopen(seen))
    :correct => _ = person.send(Server.corrections.correct(id, new_figures))
    :readdress => _ = person.send(Server.corrections.readdress(id, new_address))
    :book => person.send(Server.tankers.book(seen, Booking { liters: 100, day: march(2) }))
    :unbook => person.send(Server.tankers.unbook(seen))
    :deliver => person.send(Server.tankers.deliver(seen, 100))
  }
}

const only_for_dispatchers = """
  /_calls/people/* /_calls/records/* /_calls/neighborhoods/* /_calls/tankers/*
  except /_calls/neighborhoods/list /_calls/neighborhoods/one /_calls/neighborhoods/today
  """

// This is called for each of two customers, on one server.
fn set_up_users(name: Str) -> Customer {
  (user, signed_out, desk) = (joined(name), joined("old-{name}"), dispatcher())
  expect signed_out.post("/_calls/sign_out", "").status() == 204
  (fitter, (leaver, leaver_id)) = (plumber("fitter-{name}"), invited("left-{name}", :dispatcher))

  // Neighborhoods are public, so this one is named for no more than its customer's initial.
  area = add_weekly(desk, "Area {name[..1]}", :sunday)
  id = report_leak(user, area, figures(900, 200, 100), contact_at("{name} Street"))
  for action in [Action.take_job, :plan, :release, :take_job, :finish] {
    attempt(fitter, action, as_seen(desk, id))
  }

  for action in [Action.book, :unbook, :book] { attempt(desk, action, as_seen(desk, id)) }
  for action in [Action.deliver, :reopen] { attempt(user, action, as_seen(user, id)) }
  moving = Edit.of(contact_at("{name} Street"), contact_at("{name} Road"))
  _ = user.send(Server.corrections.readdress(id, moving))
  change_and_remove_neighborhood(desk)
  _ = desk.send(Server.people.rename(leaver_id, Edit.of("left-{name}", "gone-{name}")))
  Customer {
    people: [user],
    staff: [copy desk, copy fitter],
    staff_only: [
      "/_calls/people/*", "/_calls/queue/list", "/_calls/records/*", "/_calls/jobs/*",
      "/_calls/neighborhoods/add", "/_calls/neighborhoods/change", "/_calls/neighborhoods/set_day",
      "/_calls/neighborhoods/remove", "/_calls/tankers/list", "/_calls/tankers/book",
      "/_calls/tankers/unbook",
    ],
    refused: [(signed_out, "/_calls/account/me"), (fitter, only_for_dispatchers)],
    leavers: [(leaver, desk.new_call(Server.people.set_disabled(leaver_id, true)))],
  }
}

fn change_and_remove_neighborhood(desk: TestClient) {
  spare = add_weekly(desk, "Spare", :monday)
  (was, now) = (
    Details { name: "Spare", rota: weekly([:monday]) },
    Details { name: "Spare", rota: weekly([:friday]) },
  )
  _ = desk.send(Server.neighborhoods.change(spare, Edit.of(was, now)))
  desk.send(Server.neighborhoods.remove(Seen.of(desk.send(Server.neighborhoods.one(spare)))))
}
