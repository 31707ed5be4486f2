import ./days { march }
import ./forecast { six_days_on }
import ./supply { Rota, weekly }
import ./tank { Figures, after_water, figures }

pub fn load(liters: SomeLiters, day: Int, lasts_through: Int) -> Need {
  :load(Load { liters, day: march(day), lasts_through: march(lasts_through) })
}

test "a load makes up what the tank lacks, from its first dry day until the next water" {
  expect need_of(six_days_on(figures(1_800, 200, 300))) == load(1_200, 4, 6)
  expect need_of(six_days_on(figures(0, 300, 0))) == load(1_800, 1, 6)
  expect need_of(six_days_on(figures(1_799, 200, 100))) == load(1, 6, 6)
  expect need_of(six_days_on(figures(1_800, 200, 100))) == :no_load
}

test "a load covers only the whole days that fit in the tank" {
  rota = Rota { weekdays: [:friday], every_weeks: 4, counted_from: days.date(march(26)) }
  reading = Reading { figures: figures(2_000, 300, 20), day: march(1) }
  expect need_of(Forecast(reading, Schedule { rota }, march(1))) == load(1_840, 7, 12)
  expect need_of(six_days_on(figures(500, 300, 1_700))) == load(1_500, 1, 1)
  expect need_of(six_days_on(figures(500, 300, 1_701))) == :tank_too_small
}

test "a load allows for water that has been and gone" {
  reading = Reading { figures: after_water(500, 200, 50), day: march(1) }
  expect need_of(Forecast(reading, Schedule { rota: weekly([:monday]) }, march(1)))
    == load(1_000, 4, 7)
}

// A plain model, which lives through the days until the next water, and gives those that are dry.
fn dry_days_with(home: Forecast, liters: Int, delivered_on: Day) -> List<Day> {
  var water = Int(home.figures.water_left), dry = List<Day>()
  for day in home.today..home.next_water {
    if day == delivered_on { water = min(water + liters, home.figures.tank_size) }
    if day < home.tank_from {
      if day > home.today or not home.figures.is_after_water { water = home.figures.tank_size }
      continue
    }

    water -= home.figures.daily_use + home.figures.daily_loss
    if water < 0 { dry.push(day) }
    water = max(0, water)
  }

  dry
}

type Gap = Int where 1 <= it <= 28
type Turn = Int where 0 <= it <= 7

test "the load agrees with trying every amount" (
  size: u8,
  left: u8,
  used: u8,
  lost: u8,
  gap: Gap,
  water_days: Turn,
  is_after_water: Bool,
) {
  home = Forecast {
    figures: Figures {
      tank_size: Int(size) + 1,
      water_left: min(left, size),
      daily_use: Int(used) / 4 + 1,
      daily_loss: Int(lost) / 4,
      is_after_water,
    },
    today: march(1),
    tank_from: march(1) + min(water_days, gap),
    next_water: march(1) + gap,
  }

  var best: Need = :no_load
  if dry_days_with(home, 0, home.today).first() is some(day) {
    best = :tank_too_small
    var dry_from = day
    for liters in 1..=Int(home.figures.tank_size) {
      put_off_to = dry_days_with(home, liters, day).first() else home.next_water
      if put_off_to > dry_from {
        (best, dry_from) = (:load(Load { liters, day, lasts_through: put_off_to - 1 }), put_off_to)
      }
    }
  }

  expect need_of(home) == best
}

test "a booking is late if it was missed or follows the first dry day, unless it isn't needed" {
  bookings = List.filled_by(7, day => Booking { liters: 1_200, day: march(day) })
  expect bookings.map(it => it.timing(six_days_on(figures(1_800, 200, 300))))
    == [:late, :in_time, :in_time, :in_time, :in_time, :late, :late]
  expect bookings.all(it => it.timing(six_days_on(figures(1_800, 200, 100))) is :not_needed)
}

test "each day's bookings are added up, with the days in order" {
  booked = [(500, 4), (1_200, 3), (500, 4), (1_500, 3), (7, 0)]
  totals = liters_by_day(booked.map(((liters, day)) => Booking { liters, day: march(day) }))
  expect totals.map(it => (it.day, it.liters))
    == [(march(0), 7), (march(3), 2_700), (march(4), 1_000)]
}
