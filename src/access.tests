import server/access_test { Customer }
import server/scenarios { anonymous }
import server/two_worlds
import ../share/tank { figures }
import ./account { dispatcher, joined }
import ./main { play }
import ./neighborhoods { add_weekly }
import ./people { invited, plumber }
import ./requests { report_leak }

// This fails if a user can see or change what's another's, or use what's only for staff. It finds
// each export by itself. What the app is meant to share is listed here.
test "each route keeps users apart" with scenarios {
  set_time_limit(5m)
  access_test.run(play, set_up_users, [
    :shared("/_calls/account/join"),
    :shared("/_calls/reset/*"),
    :shared("/_calls/neighborhoods/list"),
    :shared("/_calls/neighborhoods/one"),
    :shared_reply("POST /_calls/queue/place"),  // A place depends on the other homes.
    :shared_input("POST /_calls/requests/report", "neighborhood_id"),
  ])
}

// The test above lets a `:shared` route send anything. This one plays a scene twice, changing only
// a secret, and fails if any route then sends an outsider something different. Copy it for each
// thing that your app hides, such as a private title or a bid.
test "only the dispatcher can tell what a member's email address is" with scenarios {
  set_time_limit(5m)
  two_worlds.run(play, worlds => {
    (desk, (bo, _)) = (dispatcher(), invited("bo"))
    _ = worlds.secretly_either(
      owner: desk,
      outsiders: [bo, anonymous()],
      () => desk.post_call(Server.people.invite("Ann", "ann@example.com", :customer)),
      () => desk.post_call(Server.people.invite("Ann", "amy@example.com", :customer)),
    )
  })
}

const only_for_dispatchers = """
  /_calls/people/* /_calls/records/* /_calls/neighborhoods/*
  except /_calls/neighborhoods/list /_calls/neighborhoods/one /_calls/neighborhoods/today
  """

// This is called for each of two customers, on one server.
fn set_up_users(name: Str) -> Customer {
  (user, signed_out, desk) = (joined(name), joined("old-{name}"), dispatcher())
  expect signed_out.post("/_calls/sign_out", "").status() == 204
  (fitter, (leaver, leaver_id)) = (plumber("fitter-{name}"), invited("left-{name}", :dispatcher))
  _ = report_leak(
    user,
    add_weekly(desk, "Area {name[..1]}", :sunday),
    figures(900, 200, 100),
    "{name} Street",
  )
  Customer {
    people: [user],
    staff: [copy desk, copy fitter],
    staff_only: [
      "/_calls/people/*", "/_calls/queue/list", "/_calls/records/*", "/_calls/jobs/*",
      "/_calls/neighborhoods/add", "/_calls/neighborhoods/change", "/_calls/neighborhoods/set_day",
      "/_calls/neighborhoods/remove",
    ],
    refused: [(signed_out, "/_calls/account/me"), (fitter, only_for_dispatchers)],
    leavers: [(leaver, desk.new_call(Server.people.set_disabled(leaver_id, true)))],
  }
}
