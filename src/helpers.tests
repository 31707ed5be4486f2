// What the scenes share. `Server.FILE.NAME(…)` makes the call that the page would. A client's
// `send` sends it and returns the result, or fails as it would on the page. `post_call` returns the
// whole reply.
import calls { Seen }
import test_tabs { BrowserTab, css }
import server/scenarios {
  Checkpoint, Reply, TestClient, anonymous, as_user, becomes_true, checkpoint, last_as_reply,
}
import ../share/days { Day, Weekday, march }
import ../share/supply { Rota, weekly }
import ../share/tank { Figures, SomeLiters, figures }
import ../share/tanker { Booking, Need }
import ./account
import ./history { Version }
import ./jobs
import ./neighborhoods { Details }
import ./people
import ./request { Contact, Leak, Name }
import ./requests { Report }
import ./reset
import ./roles { Role }
import ./tankers

// Where most scenes begin. It's Monday the 1st, and Marka gets water on Sunday the 7th. Huda's tank
// will be dry from Thursday, unless her leak is repaired by Tuesday.
pub data Opening { desk: TestClient, huda: TestClient, marka: Text, id: Text }

pub fn opening() -> Opening {
  (desk, huda) = (dispatcher(), joined("Huda"))
  marka = add_weekly(desk, "Marka", :sunday)
  id = report_leak(huda, marka, figures(1_800, 200, 300))
  Opening { desk, huda, marka, id }
}

// Adds five requests to Huda's. Sorting them by age, water left or loss gives the wrong order.
pub fn busy_monday() -> Opening {
  scene = opening()
  sahab = add_weekly(scene.desk, "Sahab", :tuesday)
  _ = report_leak(scene.desk, sahab, figures(0, 200, 900))  // Empty, but water comes tomorrow.
  _ = report_leak(scene.desk, scene.marka, figures(2_000, 200, 20))  // It lasts.
  _ = report_leak(scene.desk, scene.marka, figures(900, 200, 400))  // Dry from Tuesday.
  _ = report_leak(scene.desk, scene.marka, figures(1_500, 200, 300))  // It ties with Huda's.
  _ = report_leak(scene.desk, sahab, figures(500, 200, 20))  // It only just lasts.
  scene
}

// ## People

// The settings in `play` add her account.
pub fn dispatcher() -> TestClient { signed_in("dispatcher") }

pub fn plumber(name: Str) -> TestClient { invited(name, :plumber).0 }

pub fn joined(name: Str) -> TestClient {
  since = checkpoint()
  _ = post_join(name, none)
  as_user(name).with_login(post_join(name, mailed_code(name, since)))
}

// Returns someone whom the dispatcher has invited, and their account's id.
pub fn invited(name: Str, role: Role = :customer) -> (TestClient, Text) {
  (desk, since) = (dispatcher(), checkpoint())
  desk.send(Server.people.invite(name, "{name.lower_ascii()}@example.com", role))
  anonymous().send(Server.reset.set_password(mailed_code(name, since), "a-password"))
  (signed_in(name), id_of(desk, name.lower_ascii()))
}

pub fn signed_in(name: Str) -> TestClient {
  signing_in = Server.account.sign_in("{name.lower_ascii()}@example.com", "a-password")
  as_user(name).with_login(anonymous().post_call(signing_in))
}

pub fn post_join(name: Str, code: Text?) -> Reply {
  anonymous()
    .post_call(Server.account.join(name, "{name.lower_ascii()}@example.com", "a-password", code))
}

// Returns the code in the newest mail to them, which starts with that or with a link that ends in
// it.
pub fn mailed_code(name: Str, since: Checkpoint) -> Text {
  to_them: Text = "MAIL {name.lower_ascii()}@example.com"
  expect becomes_true(20s, () => not since.outgoing_calls(to_them).is_empty())
  line = copy last_as_reply(since.outgoing_calls(to_them)).body.lines()[0]
  Text(line.cut('#').1 else line)
}

pub fn id_of(staff: TestClient, name: Str) -> Text {
  everyone = staff.send(Server.people.list())
  copy (everyone.first_where(it => it.email == "{name}@example.com") else panic("not listed")).id
}

// ## Neighborhoods

// Adds a neighborhood that gets water once a week, and returns its id.
pub fn add_weekly(desk: TestClient, name: Name, weekday: Weekday) -> Text {
  desk.send(Server.neighborhoods.add(Details { name, rota: weekly([weekday]) }))
}

// Zarqa has water on the Monday when scenes start, and on the day after.
pub fn add_zarqa(desk: TestClient) -> Text {
  desk.send(Server.neighborhoods.add(Details { name: "Zarqa", rota: weekly([:monday, :tuesday]) }))
}

// Ajloun's next water is on Friday the 26th.
pub fn add_ajloun(desk: TestClient) -> Text {
  rota = Rota { weekdays: [:friday], every_weeks: 4, counted_from: days.date(march(26)) }
  desk.send(Server.neighborhoods.add(Details { name: "Ajloun", rota }))
}

// Adds or cancels one day's water. Like each helper's `day`, it's a date in March.
pub fn set_water(desk: TestClient, neighborhood_id: Str, day: Int, has_water: Bool) {
  desk.send(Server.neighborhoods.set_day(neighborhood_id, march(day), has_water))
}

// ## Requests

pub fn contact_at(address: Str) -> Contact {
  Contact { name: "Umm Khaled", phone: "079 555 0101", address, note: "The blue gate" }
}

// Reports a leak, and returns the request's id.
pub fn report_leak(
  customer: TestClient,
  neighborhood_id: Str,
  figures: Figures,
  contact: Contact = contact_at("12 Olive Street"),
  leak: Leak = :pipe,
  checked_on: Day? = march(1),
) -> Text {
  given = Report { neighborhood_id, leak, figures, contact }
  customer.send(Server.requests.report(given, checked_on))
}

pub fn as_seen(person: TestClient, id: Str) -> Seen<Version> {
  Seen.of(person.send(Server.requests.one(id)).version)
}

pub fn take_and_repair(fitter: TestClient, id: Str) {
  fitter.send(Server.jobs.take_job(id))
  fitter.send(Server.jobs.finish(as_seen(fitter, id)))
}

pub fn record_delivery(person: TestClient, id: Str, liters: SomeLiters, is_another: Bool = false) {
  person.send(Server.tankers.deliver(as_seen(person, id), liters, is_another))
}

pub fn book_load(person: TestClient, id: Str, liters: SomeLiters, day: Int) {
  person.send(Server.tankers.book(as_seen(person, id), Booking { liters, day: march(day) }))
}

// The water in the tank, the dry days that the home faces, and its load.
pub fn outlook(person: TestClient, id: Str) -> (Int, Int, Need) {
  home = person.send(Server.requests.one(id)).summary.forecast
  (home.figures.water_left, home.dry_days(), tanker.need_of(home))
}

// Each home that's listed, as its request's number and its dry days.
pub fn on_tankers_page(desk: TestClient) -> List<(Int, Int)> {
  desk.send(Server.tankers.list()).map(it => (it.summary.number, it.summary.forecast.dry_days()))
}

// ## The page

pub const been_and_gone = "Today's water has been and gone"

pub fn sign_in_by_form(tab: BrowserTab, name: Str, password: Str) {
  tab.type("Email", "{name}@example.com")
  tab.type("Password", password)
  tab.click("Sign in")
}

pub fn fill_in_report(tab: BrowserTab) {
  tab.type("Neighborhood", "Marka")
  tab.type("What's wrong", "Running toilet")
  tab.type("Water left (liters)", "1500")
  tab.type("Daily use (liters)", "160")
  tab.type("Daily loss (liters)", "150")
  tab.type("Phone", "078 555 0199")
  tab.type("Address", "4 Fig Lane")
}

// The requests' numbers, in the order that the page lists them.
pub fn numbers(tab: BrowserTab) -> Text {
  tab.texts(css(".request-number")).map(text => text.replace("Request ", "")).join(" ")
}

pub fn bookings(tab: BrowserTab) -> List<Text> { tab.texts(css(".booking")) }

// Whether any of it was left in English.
pub fn is_untranslated(text: Str) -> Bool { text.bytes.any(byte => byte is 'a'..='z') }
