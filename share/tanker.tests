import ./days { march }
import ./forecast { six_days_on }
import ./supply { Rota, weekly }
import ./tank { Figures, after_water, figures }

pub fn load(liters: SomeLiters, day: Int, lasts_through: Int) -> Need {
  :load(Load { liters, day: march(day), lasts_through: march(lasts_through) })
}

test "a load makes up what the tank lacks, from its first dry day until the next water" {
  expect need_of(six_days_on(figures(1_800, 200, 300))) == load(1_200, 4, 6)
  expect need_of(six_days_on(figures(0, 300, 0))) == load(1_800, 1, 6)
  expect need_of(six_days_on(figures(1_799, 200, 100))) == load(1, 6, 6)
  expect need_of(six_days_on(figures(1_800, 200, 100))) == :no_load
}

// Its next water is on Friday the 26th.
fn home_in_ajloun() -> Forecast {
  rota = Rota { weekdays: [:friday], every_weeks: 4, counted_from: days.date(march(26)) }
  Forecast(Reading { figures: figures(2_000, 300, 20), day: march(1) }, Schedule { rota }, march(1))
}

test "a load covers only the whole days that fit in the tank" {
  expect need_of(home_in_ajloun()) == load(1_840, 7, 12)
  expect need_of(six_days_on(figures(500, 300, 1_700))) == load(1_500, 1, 1)
  expect need_of(six_days_on(figures(500, 300, 1_701))) == :tank_too_small
}

test "a load allows for water that has been and gone" {
  reading = Reading { figures: after_water(500, 200, 50), day: march(1) }
  expect need_of(Forecast(reading, Schedule { rota: weekly([:monday]) }, march(1)))
    == load(1_000, 4, 7)
}

// A plain model, which lives through the days until the next water, and gives those that are dry.
fn dry_days_with(home: Forecast, liters: Int, delivered_on: Day) -> List<Day> {
  var water = Int(home.figures.water_left), dry = List<Day>()
  for day in home.today..home.next_water {
    if day == delivered_on { water = min(water + liters, home.figures.tank_size) }
    if day < home.tank_from {
      if day > home.today or not home.figures.is_after_water { water = home.figures.tank_size }
      continue
    }

    water -= home.figures.daily_use + home.figures.daily_loss
    if water < 0 { dry.push(day) }
    water = max(0, water)
  }

  dry
}

type Gap = Int where 1 <= it <= 28
type Turn = Int where 0 <= it <= 7

test "the load agrees with trying every amount" (
  size: u8,
  left: u8,
  used: u8,
  lost: u8,
  gap: Gap,
  water_days: Turn,
  is_after_water: Bool,
) {
  home = Forecast {
    figures: Figures {
      tank_size: Int(size) + 1,
      water_left: min(left, size),
      daily_use: Int(used) / 4 + 1,
      daily_loss: Int(lost) / 4,
      is_after_water,
    },
    today: march(1),
    tank_from: march(1) + min(water_days, gap),
    next_water: march(1) + gap,
  }

  var best: Need = :no_load
  if dry_days_with(home, 0, home.today).first() is some(day) {
    best = :tank_too_small
    var dry_from = day
    for liters in 1..=Int(home.figures.tank_size) {
      put_off_to = dry_days_with(home, liters, day).first() else home.next_water
      if put_off_to > dry_from {
        (best, dry_from) = (:load(Load { liters, day, lasts_through: put_off_to - 1 }), put_off_to)
      }
    }
  }

  expect need_of(home) == best
}

test "a booking is late if it was missed or follows the first dry day, unless it isn't needed" {
  bookings = List.filled_by(7, day => Booking { liters: 1_200, day: march(day) })
  expect bookings.map(it => it.timing(six_days_on(figures(1_800, 200, 300))))
    == [:late, :in_time, :in_time, :in_time, :in_time, :late, :late]
  expect bookings.all(it => it.timing(six_days_on(figures(1_800, 200, 100))) is :not_needed)
}

// The dates in March that a booking leaves dry.
fn left_dry(home: Forecast, liters: SomeLiters, day: Int) -> List<Int>? {
  left = try Booking { liters, day: march(day) }.dry_days_left(home)
  left.map(it => it - march(0))
}

test "a booking leaves the dry days before it, and those that it's too small for" {
  home = six_days_on(figures(1_800, 200, 300))
  expect left_dry(home, 1_200, 4) == some([]) and left_dry(home, 1_199, 4) == some([6])
  expect left_dry(home, 1_200, 5) == some([4]) and left_dry(home, 500, 4) == some([5, 6])
  expect left_dry(home, 500, 5) == some([4, 6])
  expect left_dry(home_in_ajloun(), 1_840, 7) == List.filled_by(13, i => 13 + i)
}

test "a booking loses what doesn't fit in the tank" {
  home = six_days_on(figures(1_800, 200, 300))
  expect left_dry(home, each(200, 1_200, 100_000), 1) == some([5, 6])
  expect left_dry(six_days_on(figures(500, 300, 2_000)), 2_000, 2) == some([1, 2, 3, 4, 5, 6])
}

test "a booking that was missed has no count, and one from the next water on adds nothing" {
  home = six_days_on(figures(1_800, 200, 300))
  expect left_dry(home, 1_200, 0) is none
  expect left_dry(home, 1_200, each(7, 8, 3_000_000)) == some([4, 5, 6])
}

test "a booking on a water day only helps if no more water will fill the tank" {
  reading = Reading { figures: after_water(500, 400, 100), day: march(1) }
  sahab = Schedule { rota: weekly([:monday]) }
  expect left_dry(Forecast(reading, sahab, march(1)), 1_000, 1) == some([5, 6, 7])

  filling = Forecast(Reading { figures: figures(500, 400, 100), day: march(1) }, sahab, march(1))
  expect left_dry(filling, 1_000, 1) == some([6, 7])
  zarqa = Forecast(reading, Schedule { rota: weekly([:monday, :tuesday]) }, march(1))
  expect left_dry(zarqa, 1_000, each(1, 2)) == some([7])
}

// The same plain model, with a repair too. It gives each evening's water, or none if it's a dry
// day.
fn evenings_with(home: Forecast, booking: Booking, repair: Day?) -> List<Int?> {
  var water = Int(home.figures.water_left), loss = Int(home.figures.daily_loss)
  var evenings = List<Int?>()
  for day in home.today..home.next_water {
    if day == booking.day { water = min(water + booking.liters, home.figures.tank_size) }
    if day >= home.tank_from {
      water -= home.figures.daily_use + loss
    } else if day > home.today or not home.figures.is_after_water {
      water = home.figures.tank_size
    }

    evenings.push(if water < 0 { none } else { water })
    water = max(0, water)
    if repair == day { loss = 0 }
  }

  evenings
}

test "a booked load agrees with living through each day, whenever it and the repair come" (
  left: u8,
  used: u8,
  lost: u8,
  liters: u8,
  gap: Gap,
  water_days: Turn,
  is_after_water: Bool,
) {
  home = Forecast {
    figures: Figures { ..figures(Int(left) * 7, Int(used) * 2 + 1, Int(lost) * 2), is_after_water },
    today: march(1),
    tank_from: march(1) + min(water_days, gap),
    next_water: march(1) + gap,
  }

  for booked_for in home.today..=home.next_water + 1 {
    booked = Booking { liters: Int(liters) * 9 + 1, day: booked_for }
    expect booked.dry_days_left(home) == dry_days_with(home, booked.liters, booked_for)
    for repair in home.days() {
      for i, evening in evenings_with(home, booked, repair) {
        expect home.is_dry(home.today + i, repair, booked) == (evening is none)
        expect home.water_after(home.today + i, repair, booked) == (evening else 0)
      }
    }
  }
}

test "each day's bookings are added up, with the days in order" {
  booked = [(500, 4), (1_200, 3), (500, 4), (1_500, 3), (7, 0)]
  totals = liters_by_day(booked.map(((liters, day)) => Booking { liters, day: march(day) }))
  expect totals.map(it => (it.day, it.liters))
    == [(march(0), 7), (march(3), 2_700), (march(4), 1_000)]
}
