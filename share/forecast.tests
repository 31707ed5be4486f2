import ./days { march }
import ./supply { weekly }
import ./tank { after_water, figures }

// Today is Monday the 1st, and the water comes on Sunday the 7th.
pub fn six_days_on(given: Figures) -> Forecast {
  Forecast(
    Reading { figures: given, day: march(1) },
    Schedule { rota: weekly([:sunday]) },
    march(1),
  )
}

test "a leak that empties the tank on Thursday has to be mended by Tuesday" {
  home = six_days_on(figures(1_800, 200, 300))
  expect home.days().map(day => home.water_after(day)) == [1_300, 800, 300, 0, 0, 0]
  expect home.dry_days() == 3 and home.empties_on() == march(4)
  expect home.deadline() == :repair_by(march(2))
  expect home.dry_days(march(3)) == 2 and home.last_useful_repair() == march(3)
}

test "a tank that lasts to the last liter has no dry day" {
  expect six_days_on(figures(1_800, 200, 100)).deadline() == :not_needed
  expect six_days_on(figures(1_799, 200, 100)).deadline() == :repair_by(march(5))
}

test "no repair helps a tank that's empty, or one that doesn't leak" {
  home = six_days_on(each(figures(0, 200, 300), figures(500, 200, 0)))
  expect home.deadline() == :saves_no_day and home.last_useful_repair() is none
}

test "a burst pipe can't wait for tonight, but stopping it now saves every day" {
  home = six_days_on(figures(2_000, 200, 5_000))
  expect home.deadline() == :stop_now(6, 0) and home.dry_days(march(1)) == 6
  expect home.dry_days_if_stopped_now() == 0 and home.is_last_chance()
}

test "on a water day, the forecast starts tomorrow with a full tank" {
  reading = Reading { figures: figures(0, 330, 170), day: march(1) }
  home = Forecast(reading, Schedule { rota: weekly([:monday]) }, march(1))
  expect home.days().filter(day => home.is_dry(day)) == [march(6), march(7)]
  expect home.deadline() == :repair_by(march(1))
}

fn burst_pipe() -> Reading { Reading { figures: figures(0, 300, 2_000), day: march(1) } }

fn zarqa() -> Schedule { Schedule { rota: weekly([:monday, :tuesday]) } }

test "water days in a row are one turn, and a burst pipe has to be mended before it ends" {
  home = Forecast(burst_pipe(), zarqa(), march(1))
  expect home.dry_days() == 5 and home.empties_on() == march(3) and home.next_water == march(8)
  expect home.deadline() == :repair_by(march(2)) and home.last_useful_repair() == march(2)
  expect home.turn_ends() == march(2) and not home.is_last_chance()
}

test "a day that's added makes a turn longer, and one that's canceled makes it shorter" {
  (day, has_water, dry_days, last_day) = each((3, true, 4, 3), (2, false, 6, 1))
  var schedule = zarqa()
  schedule.set_day(march(day), has_water)
  home = Forecast(burst_pipe(), schedule, march(1))
  expect home.dry_days() == dry_days and home.deadline() == :repair_by(march(last_day))
}

test "a break in daily water counts once it's a week off" {
  var schedule = Schedule { rota: weekly(days.Weekday.all) }
  schedule.set_day(march(9), false)
  before = Forecast(burst_pipe(), schedule, march(1))
  expect before.dry_days() == 0 and before.next_water == march(2) and before.turn_ends() is none
  after = Forecast(burst_pipe(), schedule, march(2))
  expect after.dry_days() == 1 and after.next_water == march(10)
  expect after.deadline() == :repair_by(march(8))
}

test "tomorrow's water fills a tank that today's didn't" {
  reading = Reading { figures: after_water(100, 200, 300), day: march(1) }
  home = Forecast(reading, zarqa(), march(each(1, 2)))
  expect home.figures.water_left == 100 and home.water_after(march(2)) == 2_000
  expect home.dry_days() == 1 and home.deadline() == :repair_by(march(5))
}

// A plain model, which lives through each day. It gives each evening's water, and the dry days.
fn live_through(home: Forecast, repair: Day?) -> (List<Int>, Int) {
  var water = Int(home.figures.water_left), is_leaking = true
  var evenings = List<Int>(), dry_days = 0
  for day in home.today..home.next_water {
    water -= home.figures.daily_use
    if is_leaking { water -= home.figures.daily_loss }
    if day < home.tank_from { water = home.figures.tank_size }
    if day == home.today and day < home.tank_from and home.figures.is_after_water {
      water = home.figures.water_left
    }

    if water < 0 { (water, dry_days) = (0, dry_days + 1) }
    if repair == day { is_leaking = false }
    evenings.push(water)
  }

  (evenings, dry_days)
}

type Gap = Int where 1 <= it <= 20
type Turn = Int where 0 <= it <= 7

test "the forecast agrees with living through each day" (
  left: u8,
  used: u8,
  lost: u8,
  gap: Gap,
  water_days: Turn,
  is_after_water: Bool,
) {
  given = Figures { ..figures(Int(left) * 7, Int(used) + 1, Int(lost)), is_after_water }
  home = Forecast {
    figures: given,
    today: march(1),
    tank_from: march(1) + min(water_days, gap),
    next_water: march(1) + gap,
  }

  expect live_through(home, none)
    == (home.days().map(day => home.water_after(day)), home.dry_days())
  for repair in home.days() {
    (evenings, dry_days) = live_through(home, repair)
    expect evenings == home.days().map(day => home.water_after(day, repair))
    expect dry_days == home.dry_days(repair)
    expect (dry_days < home.dry_days())
      == (home.last_useful_repair() is some(last) and repair <= last)
    expect (dry_days == 0) == match home.deadline() {
      :not_needed => true
      :repair_by(last) => repair <= last
      :stop_now(_, _) | :saves_no_day => false
    }
  }
}
