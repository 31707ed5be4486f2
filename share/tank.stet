// What a household knows about its tank, and how that changes as days pass.
import time
import ./days { Day }
import ./supply { Schedule }

pub type Liters = Int where 0 <= it <= 100_000, "Enter from 0 to 100,000 liters."
pub type SomeLiters = Int where 1 <= it <= 100_000, "Enter from 1 to 100,000 liters."

pub data Figures {
  tank_size: SomeLiters,
  water_left: Liters,
  daily_use: SomeLiters,
  daily_loss: Liters,
  is_after_water: Bool = false,  // The day's piped water has been and gone.
} where water_left <= tank_size, "The water left can't be more than the tank holds."

// The figures as they were on the morning of `day`, or on its evening if they're from after its
// water.
pub data Reading { figures: Figures, day: Day }

// A form that's out of date may say that the water has come on a day that has none, or may mean an
// earlier day's. `checked_on` is the day on which its box was checked.
pub fn Reading.new(given: Figures, checked_on: Day?, today: Day, schedule: Schedule) -> Reading {
  is_after_water = given.is_after_water and checked_on == today and schedule.has_water(today)
  Reading { figures: Figures { ..given, is_after_water }, day: today }
}

// The water on the morning of `day`, found by living through each day since the reading.
pub spec fn Reading.water_on(self, day: Day, schedule: Schedule) -> Int {
  require day <= Int.max_value()
  decreases day - @day

  if day <= @day { return @figures.water_left }
  if schedule.has_water(day - 1) {
    had_come = day - 1 == @day and @figures.is_after_water
    return if had_come { @figures.water_left } else { @figures.tank_size }
  }

  max(0, @water_on(day - 1, schedule) - @figures.daily_use - @figures.daily_loss)
}

// Runs the figures down to this morning, from the reading or from the tank's latest filling.
pub fn Reading.as_of(self, today: time.DayNumber, schedule: Schedule) -> Figures {
  require time.DayNumber.of(@day) is not none

  claim result.water_left == @water_on(today, schedule)
  claim result.tank_size == @figures.tank_size
  claim 0 <= result.water_left <= @figures.tank_size
  claim result.daily_use == @figures.daily_use and result.daily_loss == @figures.daily_loss
  claim if today == @day { result == @figures } else { not result.is_after_water }

  // A home whose water had been and gone is never taken to have more until more has come.
  claim if @figures.is_after_water and result.water_left > @figures.water_left {
    any day in @day + 1..today { schedule.has_water(day) }
  }

  (water, since) = match @refilled_on(today, schedule) {
    some(water_day) => (Int(@figures.tank_size), water_day + 1)
    none if @figures.is_after_water and @day < today and schedule.has_water(@day) =>
      (Int(@figures.water_left), @day + 1)
    none => (Int(@figures.water_left), @day)
  }

  proof runs_down(self, schedule, since, max(since, today))

  // A reading is later than today if the server's clock has been set back.
  drawn = max(0, today - since) * (@figures.daily_use + @figures.daily_loss)
  is_after_water = @figures.is_after_water and today == @day
  Figures { ..@figures, water_left: max(0, water - drawn), is_after_water }
}

// Today's reading, with a tanker's water added. What doesn't fit is lost.
pub fn Reading.topped_up(
  self,
  liters: Liters,
  today: time.DayNumber,
  schedule: Schedule,
) -> Reading {
  require time.DayNumber.of(@day) is not none

  claim result.day == today
  claim result.figures.water_left == min(@water_on(today, schedule) + liters, @figures.tank_size)
  claim result.figures.tank_size == @figures.tank_size
    and result.figures.daily_use == @figures.daily_use
    and result.figures.daily_loss == @figures.daily_loss
    and result.figures.is_after_water == (@figures.is_after_water and @day == today)

  morning = @as_of(today, schedule)
  water_left = min(Int(morning.water_left) + liters, morning.tank_size)
  Reading { figures: Figures { ..morning, water_left }, day: today }
}

// The latest water day that has filled the tank since the reading.
pub fn Reading.refilled_on(self, today: Day, schedule: Schedule) -> Day? {
  schedule.last_between(if @figures.is_after_water { @day + 1 } else { @day }, today)
}

// With no water day between two mornings, the tank loses the same amount each day until it's empty.
pub proof fn runs_down(
  reading: Reading,
  schedule: Schedule,
  first: time.DayNumber,
  last: time.DayNumber,
) {
  require reading.day <= first <= last
  require every day in first..last { not schedule.has_water(day) }

  spec drawn = (last - first) * (reading.figures.daily_use + reading.figures.daily_loss)
  claim reading.water_on(last, schedule) == max(0, reading.water_on(first, schedule) - drawn)

  decreases last - first

  if first < last { runs_down(reading, schedule, first, last - 1) }
}
