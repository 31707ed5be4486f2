// The water that a home needs from a tanker.
import time
import ./days { Day }
import ./forecast { Forecast }
import ./supply { Schedule }
import ./tank { Reading, SomeLiters }

pub data Load { liters: SomeLiters, day: Day, lasts_through: Day }

pub type Need =
  | no_load
  | load(Load)
  | tank_too_small  // Even a full tank wouldn't last a day.

pub fn need_of(home: Forecast) -> Need {
  spec each_day = home.figures.daily_use + home.figures.daily_loss
  claim (result is :no_load) == (home.dry_days() == 0)
  claim (result is :tank_too_small) == (home.dry_days() > 0 and each_day > home.figures.tank_size)

  // It's wanted on the first dry day.
  claim if result is :load(load) {
    home.today <= load.day <= load.lasts_through < home.next_water
      and home.is_dry(load.day)
      and every day in home.today..load.day { not home.is_dry(day) }
  }

  // It lasts until the next water, unless one more day's water wouldn't fit.
  claim if result is :load(load) {
    load.lasts_through == home.next_water - 1
      or (load.lasts_through + 2 - load.day) * each_day > home.figures.tank_size
  }

  // With what's left that morning, it's just those days' water, and fits in the tank.
  claim if result is :load(load) {
    water_before(home, load.day) + load.liters == (load.lasts_through + 1 - load.day) * each_day
      and water_before(home, load.day) + load.liters <= home.figures.tank_size
  }

  day = home.empties_on()
  if day >= home.next_water { return :no_load }
  daily = Int(home.figures.daily_use) + home.figures.daily_loss
  if daily > home.figures.tank_size { return :tank_too_small }

  days_covered = min(home.figures.tank_size / daily, home.next_water - day)
  liters = days_covered * daily - water_before(home, day)
  :load(Load { liters, day, lasts_through: day + days_covered - 1 })
}

fn water_before(home: Forecast, day: Day) -> Int {
  if day == home.today { home.figures.water_left } else { home.water_after(day - 1) }
}

// The load fits in the tank on its day. Delivered then, it covers each `day` that it's said to,
// and a liter less wouldn't cover the last. This follows the tank itself, and not the forecast.
pub proof fn is_just_enough(
  home: Forecast,
  reading: Reading,
  schedule: Schedule,
  load: Load,
  day: time.DayNumber,
) {
  require time.DayNumber.of(reading.day) is not none and reading.day <= home.today
  require home.is_for(reading, schedule, home.today) and need_of(home) == :load(load)
  require load.day <= day <= load.lasts_through

  spec each_day = reading.figures.daily_use + reading.figures.daily_loss
  claim reading.water_on(load.day, schedule) + load.liters <= reading.figures.tank_size
  claim reading.topped_up(load.liters, load.day, schedule).water_on(day, schedule) >= each_day
  claim not schedule.has_water(load.lasts_through)
    and reading.topped_up(load.liters - 1, load.day, schedule)
        .water_on(load.lasts_through, schedule)
      < each_day

  prove home.tank_from <= load.day
  is_the_mornings_water(home, reading, schedule, load.day)
  spec whole = reading.topped_up(load.liters, load.day, schedule)
  spec short = reading.topped_up(load.liters - 1, load.day, schedule)
  tank.runs_down(whole, schedule, load.day, day)
  tank.runs_down(short, schedule, load.day, load.lasts_through)
}

proof fn is_the_mornings_water(
  home: Forecast,
  reading: Reading,
  schedule: Schedule,
  day: time.DayNumber,
) {
  require reading.day <= home.today and home.is_for(reading, schedule, home.today)
  require home.tank_from <= day < home.next_water

  claim water_before(home, day) == reading.water_on(day, schedule)

  if day > home.tank_from {
    forecast.hides_no_dry_day(home, reading, schedule, home.tank_from, day - 1)
  }
}

// ## Bookings

pub data Booking { liters: SomeLiters, day: Day }

pub type Timing = in_time | late | not_needed

pub fn Booking.timing(self, home: Forecast) -> Timing {
  spec follows_a_dry_day = any day in home.today..@day { home.is_dry(day) }
  claim (result is :not_needed) == (home.dry_days() == 0)
  claim (result is :late) == (home.dry_days() > 0 and (@day < home.today or follows_a_dry_day))

  if home.dry_days() == 0 { return :not_needed }
  if home.today <= @day <= home.empties_on() { :in_time } else { :late }
}

pub type Fault = too_large | wrong_day

// Why this load can't be booked now, if it can't.
pub fn Booking.fault(self, home: Forecast) -> Fault? {
  if @liters > home.figures.tank_size { return :too_large }
  if home.today <= @day < home.next_water { none } else { :wrong_day }
}

pub fn Booking.is_missed(self, home: Forecast) -> Bool { @day < home.today }

// The days until the next water that are dry even with this load, or none if it was missed.
pub fn Booking.dry_days_left(self, home: Forecast) -> List<Day>? {
  claim (result is none) == (@day < home.today)

  // They're just the days that the chart shows dry, with this load and no repair, once and in
  // order.
  claim if result is some(left) {
    every day: Day {
      left.has(day) == (home.tank_from <= day < home.next_water and home.is_dry(day, none, self))
    }
  }

  claim if result is some(left) {
    every i in 1..left.size { left[i - 1] < left[i] }
  }

  // A load never adds a dry day, and one that comes with the next water or after it saves none.
  claim if result is some(left) {
    every day in left { home.is_dry(day) }
  }

  claim if result is some(left) and @day >= home.next_water {
    every day in home.today..home.next_water { left.has(day) == home.is_dry(day) }
  }

  if @is_missed(home) { return none }
  prove every day in home.today..home.next_water { home.days()[day - home.today] == day }
  home.days().filter(day => home.is_dry(day, booked: self))
}

// No home is promised water that it won't have. If the load is delivered as it was booked, each
// `day` goes just as the line and the chart said. This follows the tank itself, and not the
// forecast.
pub proof fn does_what_it_says(
  home: Forecast,
  reading: Reading,
  schedule: Schedule,
  booking: Booking,
  day: time.DayNumber,
) {
  require time.DayNumber.of(reading.day) is not none and reading.day <= home.today
  require home.is_for(reading, schedule, home.today)
  require home.today <= booking.day < home.next_water and home.tank_from <= day < home.next_water

  spec morning = if day < booking.day {
    reading.water_on(day, schedule)
  } else {
    reading.topped_up(booking.liters, booking.day, schedule).water_on(day, schedule)
  }

  spec left = morning - reading.figures.daily_use - reading.figures.daily_loss
  claim home.is_dry(day, none, booking) == (left < 0)
  claim home.water_after(day, none, booking) == max(0, left)

  is_the_mornings_water(home, reading, schedule, day)
  if day >= booking.day {
    spec start = max(booking.day, home.tank_from)
    is_the_mornings_water(home, reading, schedule, start)
    tank.runs_down(reading.topped_up(booking.liters, booking.day, schedule), schedule, start, day)
  }
}

pub data DayTotal { key day: Day, liters: Int }

// The days that have bookings, in order.
pub fn liters_by_day(bookings: [Booking]) -> List<DayTotal> {
  var totals = Map<Day, Int>()
  for booking in bookings { totals.get_or_insert(booking.day, 0) += booking.liters }
  totals.map((day, liters) => DayTotal { day, liters }).sorted_by(it => it.day)
}
