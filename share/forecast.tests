import ./days { march }
import ./supply { weekly }
import ./tank { figures }

// Today is Monday the 1st, and the water comes on Sunday the 7th.
pub fn six_days_on(given: Figures) -> Forecast {
  Forecast(
    Reading { figures: given, day: march(1) },
    Schedule { rota: weekly([:sunday]) },
    march(1),
  )
}

test "a leak that empties the tank on Thursday has to be mended by Tuesday" {
  home = six_days_on(figures(1_800, 200, 300))
  expect home.days().map(day => home.water_after(day)) == [1_300, 800, 300, 0, 0, 0]
  expect home.dry_days() == 3 and home.empties_on() == march(4)
  expect home.deadline() == :repair_by(march(2))
  expect home.dry_days(march(3)) == 2 and home.last_useful_repair() == march(3)
}

test "a tank that lasts to the last liter has no dry day" {
  expect six_days_on(figures(1_800, 200, 100)).deadline() == :not_needed
  expect six_days_on(figures(1_799, 200, 100)).deadline() == :repair_by(march(5))
}

test "no repair helps a tank that's empty, or one that doesn't leak" {
  home = six_days_on(each(figures(0, 200, 300), figures(500, 200, 0)))
  expect home.deadline() == :too_late and home.last_useful_repair() is none
}

test "a burst pipe can't wait for tonight, but stopping it now saves every day" {
  home = six_days_on(figures(2_000, 200, 5_000))
  expect home.deadline() == :too_late and home.dry_days(march(1)) == 6
  expect home.dry_days_if_stopped_now() == 0 and home.is_last_chance()
}

test "on a water day, the forecast starts tomorrow with a full tank" {
  reading = Reading { figures: figures(0, 330, 170), day: march(1) }
  home = Forecast(reading, Schedule { rota: weekly([:monday]) }, march(1))
  expect home.days().filter(day => home.is_dry(day)) == [march(6), march(7)]
  expect home.deadline() == :repair_by(march(1))
}

// A plain model, which lives through each day. It gives each evening's water, and the dry days.
fn live_through(home: Forecast, repair: Day?) -> (List<Int>, Int) {
  var water = Int(home.figures.water_left), is_leaking = true
  var evenings = List<Int>(), dry_days = 0
  for day in home.today..home.next_water {
    water -= home.figures.daily_use
    if is_leaking { water -= home.figures.daily_loss }
    if day == home.today and home.has_water_today { water = home.figures.tank_size }
    if water < 0 { (water, dry_days) = (0, dry_days + 1) }
    if repair == day { is_leaking = false }
    evenings.push(water)
  }

  (evenings, dry_days)
}

type Gap = Int where 1 <= it <= 20

test "the forecast agrees with living through each day" (
  left: u8,
  used: u8,
  lost: u8,
  gap: Gap,
  has_water_today: Bool,
) {
  given = figures(Int(left) * 7, Int(used) + 1, Int(lost))
  home = Forecast { figures: given, today: march(1), has_water_today, next_water: march(1) + gap }
  expect live_through(home, none)
    == (home.days().map(day => home.water_after(day)), home.dry_days())
  for repair in home.days() {
    (evenings, dry_days) = live_through(home, repair)
    expect evenings == home.days().map(day => home.water_after(day, repair))
    expect dry_days == home.dry_days(repair)
    expect (dry_days < home.dry_days())
      == (home.last_useful_repair() is some(last) and repair <= last)
    expect (dry_days == 0) == match home.deadline() {
      :not_needed => true
      :repair_by(last) => repair <= last
      :too_late => false
    }
  }
}
