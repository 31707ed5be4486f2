// A home once its leak is mended.
import bytes { Bytes }
import time
import ./days { Day }
import ./forecast { Forecast }
import ./supply { Schedule }
import ./tank { Figures, Reading }

// A repair takes its day's loss from the tank once. If a delivery has come since, the reading that
// it left is already short of that water.
pub data Repair { day: Day, has_delivery_since: Bool = false }

pub Repair is Bytes { has_delivery_since as "is_before_reading" }

// What a tank runs down from, whether or not its leak has been repaired.
pub fn allow_for(repair: Repair?, reading: Reading, schedule: Schedule) -> Reading {
  if repair is some(made) { made.applied_to(reading, schedule) } else { reading }
}

// The reading once this repair is made, in which nothing leaks.
pub fn Repair.applied_to(self, reading: Reading, schedule: Schedule) -> Reading {
  claim result.figures.daily_loss == 0
  claim result.figures.tank_size == reading.figures.tank_size
    and result.figures.daily_use == reading.figures.daily_use
  claim result.day == if @has_delivery_since { reading.day } else { @day }
  claim result.figures.is_after_water
    == (reading.figures.is_after_water and result.day == reading.day)

  // The repair's day loses its water at once, unless it's a water day.
  claim result.figures.water_left
    == if @has_delivery_since or schedule.has_water(@day) {
      reading.water_on(result.day, schedule)
    } else {
      max(0, reading.water_on(@day, schedule) - reading.figures.daily_loss)
    }

  if @has_delivery_since {
    return Reading { ..reading, figures: Figures { ..reading.figures, daily_loss: 0 } }
  }

  morning = reading.as_of(@day, schedule)
  lost = if schedule.has_water(@day) { 0 } else { Int(morning.daily_loss) }
  water_left = max(0, Int(morning.water_left) - lost)
  Reading { figures: Figures { ..morning, water_left, daily_loss: 0 }, day: @day }
}

// Whether the next water, reckoned from the repair's day, is still to come.
pub fn Repair.awaits_water(self, today: Day, schedule: Schedule) -> Bool {
  stops = schedule.first_without(@day) else return today <= @day
  schedule.last_between(stops, today + 1) is none
}

// That's the next water that a forecast on the repair's day shows, by the same water days.
pub proof fn awaits_the_water_shown(
  repair: Repair,
  then: Forecast,
  reading: Reading,
  schedule: Schedule,
  today: time.DayNumber,
) {
  require then.is_for(reading, schedule, repair.day)

  claim repair.awaits_water(today, schedule) == (today < then.next_water)
}

// Marking a repair leaves just the dry days that the forecast had promised for a repair that day.
pub proof fn keeps_its_promise(
  before: Forecast,
  after: Forecast,
  reading: Reading,
  schedule: Schedule,
  today: time.DayNumber,
  day: time.DayNumber,
) {
  require time.DayNumber.of(reading.day) is not none
  require before.is_for(reading, schedule, today)
  require after.is_for(Repair { day: today }.applied_to(reading, schedule), schedule, today)

  claim after.next_water == before.next_water
  claim after.is_dry(day) == before.is_dry(day, repair: today)
}
