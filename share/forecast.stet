// How a home fares until its next turn of water, which is one water day or several in a row. The
// server ranks by this, and the page draws it.
//
// A `repair` is the day that the leak is mended, or none if it isn't. The leak is counted through
// the whole of that day, since the plumber may come in the evening. A `booked` load is added
// on the morning of its day. The dry days that a home faces, and so its rank, allow for neither.
import time
import ./days { Day }
import ./supply { Schedule }
import ./tank { Figures, Reading }
import ./tanker { Booking }

// `figures` are this morning's, or tonight's if they're from after today's water. The home has
// piped water until the day `tank_from`, and then only its tank until `next_water`. If the water
// won't stop within a week, both of those are tomorrow.
pub data Forecast {
  figures: Figures,
  today: time.DayNumber,
  tank_from: time.DayNumber,
  next_water: time.DayNumber,
} where today < next_water and today <= tank_from <= next_water

// Whether this is today's forecast for a home with that reading and those water days.
pub spec fn Forecast.is_for(self, reading: Reading, schedule: Schedule, today: Day) -> Bool {
  is_unbroken = every day in today..=today + 7 { schedule.has_water(day) }
  @today == today
    and @figures.water_left == reading.water_on(today, schedule)
    and @figures.tank_size == reading.figures.tank_size
    and @figures.daily_use == reading.figures.daily_use
    and @figures.daily_loss == reading.figures.daily_loss
    and @figures.is_after_water == (reading.figures.is_after_water and reading.day == today)
    and (every day in @today..@tank_from { schedule.has_water(day) })
    and (every day in @tank_from..@next_water { not schedule.has_water(day) })
    and schedule.has_water(@next_water)
    and if is_unbroken { @next_water == today + 1 } else { @tank_from < @next_water }
}

pub fn Forecast.new(reading: Reading, schedule: Schedule, today: Day) -> Forecast {
  claim result.is_for(reading, schedule, today)

  (tank_from, next_water) = match schedule.first_without(today) {
    some(day) => (day, schedule.next_after(day))
    none => (today + 1, today + 1)
  }

  Forecast { figures: reading.as_of(today, schedule), today, tank_from, next_water }
}

pub fn Forecast.has_water_today(self) -> Bool { @today < @tank_from }

// Whether today's water is still expected to fill the tank.
pub fn Forecast.fills_today(self) -> Bool { @has_water_today() and not @figures.is_after_water }

// The last day of the turn that's under way, if there is one and it ends within a week.
pub fn Forecast.turn_ends(self) -> Day? {
  if @today < @tank_from < @next_water { @tank_from - 1 } else { none }
}

// What the tank holds on the morning of `tank_from`.
fn Forecast.first_water(self) -> Int {
  if @fills_today() or @tank_from > @today + 1 { @figures.tank_size } else { @figures.water_left }
}

// Today, and each day after it that comes before the next water.
pub fn Forecast.days(self) -> List<Day> { List.filled_by(@next_water - @today, i => @today + i) }

// What would be left at the end of `day`. It's negative if the tank can't cover that much.
fn Forecast.balance(self, day: Day, repair: Day?) -> Int {
  days_of_use = max(0, day + 1 - @tank_from)
  days_of_loss = max(@tank_from, min(day, repair else day) + 1) - @tank_from
  @first_water() - days_of_use * @figures.daily_use - days_of_loss * @figures.daily_loss
}

// The same, with a load. The dry days before it take none of its water, and what doesn't fit is
// lost.
fn Forecast.balance_with(self, day: Day, repair: Day?, booked: Booking?) -> Int {
  without = @balance(day, repair)
  booking = booked else return without
  if not (@today <= booking.day <= day) { return without }

  before = @balance(booking.day - 1, repair)
  morning = min(max(0, before) + booking.liters, @figures.tank_size)
  morning - (before - without)
}

// The water in the tank at the end of `day`.
pub fn Forecast.water_after(self, day: Day, repair: Day? = none, booked: Booking? = none) -> Int {
  claim 0 <= result <= @figures.tank_size

  if day == @today and @has_water_today() and @figures.is_after_water {
    return min(@figures.water_left + liters_on(day, booked), @figures.tank_size)
  }

  max(0, @balance_with(day, repair, booked))
}

fn liters_on(day: Day, booked: Booking?) -> Int {
  if booked is some(booking) and booking.day == day { booking.liters } else { 0 }
}

pub fn Forecast.is_dry(self, day: Day, repair: Day? = none, booked: Booking? = none) -> Bool {
  @balance_with(day, repair, booked) < 0
}

// The sums above agree with living through the days one at a time.
pub proof fn follows_from_the_day_before(
  home: Forecast,
  day: time.DayNumber,
  repair: Day?,
  booked: Booking?,
) {
  require day >= home.today

  spec overnight = if day == home.today {
    home.figures.water_left
  } else {
    home.water_after(day - 1, repair, booked)
  }

  spec delivered = if booked is some(booking) and booking.day == day { booking.liters } else { 0 }
  spec morning = min(overnight + delivered, home.figures.tank_size)
  spec is_mended = repair is some(made) and made < day
  spec needed = home.figures.daily_use + if is_mended { 0 } else { home.figures.daily_loss }
  spec is_piped = day < home.tank_from
  spec had_come = day == home.today and home.figures.is_after_water
  spec after_water = if had_come { morning } else { home.figures.tank_size }
  claim home.is_dry(day, repair, booked) == (not is_piped and morning < needed)
  claim home.water_after(day, repair, booked)
    == if is_piped { after_water } else { max(0, morning - needed) }
}

// If the piped water stops within a week, the forecast covers every day until it's back. Each of
// those is dry just if the tank, followed all the way from the reading, can't cover it.
pub proof fn hides_no_dry_day(
  home: Forecast,
  reading: Reading,
  schedule: Schedule,
  stops: time.DayNumber,
  day: time.DayNumber,
) {
  require reading.day <= home.today and home.is_for(reading, schedule, home.today)
  require home.today <= stops <= min(day, home.today + 7)
  require every other in home.today..=day { schedule.has_water(other) == (other < stops) }

  spec left =
    reading.water_on(day, schedule) - reading.figures.daily_use - reading.figures.daily_loss
  claim day < home.next_water
  claim home.is_dry(day) == (left < 0) and home.water_after(day) == max(0, left)

  decreases day - stops

  if day > stops { hides_no_dry_day(home, reading, schedule, stops, day - 1) }
  follows_from_the_day_before(home, day, none, none)
}

pub fn Forecast.dry_days(self, repair: Day? = none) -> Int {
  claim result == range_list(@today, @next_water).count(day => @is_dry(day, repair))

  @days().count(day => @is_dry(day, repair))
}

// Putting a repair off never saves a day, and a late repair is never worse than none.
pub proof fn sooner_is_no_worse(home: Forecast, sooner: time.DayNumber, later: time.DayNumber) {
  require sooner <= later

  claim home.dry_days(sooner) <= home.dry_days(later) <= home.dry_days()
  claim if sooner >= home.next_water { home.dry_days(sooner) == home.dry_days() }
}

// The best that can still happen, in which even today's loss is saved.
pub fn Forecast.dry_days_if_stopped_now(self) -> Int { @dry_days(repair: @today - 1) }

// How many more dry days a visit after today leaves than going now would.
pub fn Forecast.cost_of_waiting(self, day: Day) -> Int {
  // A later visit is only said to cost nothing if it leaves just the dry days that going now would.
  claim if day > @today and result <= 0 {
    every other in @today..@next_water { @is_dry(other, day) == @is_dry(other, @today - 1) }
  }

  // Nor is it blamed for more dry days than it leaves.
  claim 0 <= result <= @dry_days(max(day, @today))

  if day <= @today { return 0 }
  proof same_count_means_same_days(self, @today - 1, day, @next_water)
  @dry_days(repair: day) - @dry_days_if_stopped_now()
}

// A later repair saves no day, so if it leaves as many dry before `end`, they're the same ones.
proof fn same_count_means_same_days(home: Forecast, sooner: Day, later: Day, end: Day) {
  require sooner <= later and home.today <= end <= home.next_water

  spec fewer = range_list(home.today, end).count(day => home.is_dry(day, sooner))
  spec more = range_list(home.today, end).count(day => home.is_dry(day, later))
  claim fewer <= more
  claim if fewer == more {
    every day in home.today..end { home.is_dry(day, sooner) == home.is_dry(day, later) }
  }

  decreases end - home.today

  if end > home.today { same_count_means_same_days(home, sooner, later, end - 1) }
}

// The day that the tank gives out if nothing mends or fills it.
pub fn Forecast.empties_on(self) -> Day {
  claim @is_dry(result) and not @is_dry(result - 1)

  @tank_from + @first_water() / (@figures.daily_use + @figures.daily_loss)
}

// In the last two cases, even a repair by tonight leaves a dry day.
pub type Deadline =
  | not_needed  // The water lasts even with the leak.
  | repair_by(Day)
  | stop_now(saves: Int, leaves: Int)  // Dry days, if the leak is stopped at once.
  | saves_no_day

pub fn Forecast.deadline(self) -> Deadline {
  claim match result {
    :not_needed => @dry_days() == 0
    :repair_by(day) => day >= @today and @dry_days(day) == 0 and @dry_days(day + 1) > 0
    :stop_now(saves, leaves) => @dry_days(@today) > 0
      and saves > 0
      and leaves == @dry_days(@today - 1)
      and saves + leaves == @dry_days()
    :saves_no_day => @dry_days(@today) > 0 and @dry_days(@today - 1) == @dry_days()
  }

  // Nobody who comes before the deadline is too late either.
  claim if result is :repair_by(last) {
    every day in @today..=last { @dry_days(day) == 0 }
  }

  last_day = @next_water - 1
  if not @is_dry(last_day) { return :not_needed }
  if @is_dry(last_day, repair: @today) {
    leaves = @dry_days_if_stopped_now()
    saves = @dry_days() - leaves
    return if saves == 0 { :saves_no_day } else { :stop_now(saves, leaves) }
  }

  // The leak costs nothing while the piped water lasts.
  safe = max(@today, @tank_from - 1)
  :repair_by(safe + @balance(last_day, repair: safe) / @figures.daily_loss)
}

// The last day on which a repair still saves at least one dry day.
pub fn Forecast.last_useful_repair(self) -> Day? {
  claim if result is some(last) { @today <= last < @next_water }
  claim every day: time.DayNumber {
    if day >= @today {
      (@dry_days(day) < @dry_days()) == (result is some(last) and day <= last)
    }
  }

  unrepaired = @dry_days()
  found = @days().last_where(day => @dry_days(day) < unrepaired)
  prove every day: time.DayNumber {
    if day >= @today {
      (@dry_days(day) < unrepaired) == (found is some(last) and day <= last)
    }
  } by {
    sooner_is_no_worse(self, day, max(day, found else day))
    prove if day < @next_water { @days()[day - @today] == day }
  }

  found
}

// Whether every dry day can still be prevented, but not after today.
pub fn Forecast.is_last_chance(self) -> Bool {
  @dry_days_if_stopped_now() == 0 and @dry_days(repair: @today + 1) > 0
}
