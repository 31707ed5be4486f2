// What a household knows about its tank, and how that changes as days pass.
import ./days { Day }
import ./supply { Schedule }

pub type Liters = Int where 0 <= it <= 100_000, "Enter from 0 to 100,000 liters."
pub type SomeLiters = Int where 1 <= it <= 100_000, "Enter from 1 to 100,000 liters."

pub data Figures {
  tank_size: SomeLiters,
  water_left: Liters,
  daily_use: SomeLiters,
  daily_loss: Liters,
} where water_left <= tank_size, "The water left can't be more than the tank holds."

// The figures as they were on the morning of `day`.
pub data Reading { figures: Figures, day: Day }

// Runs the figures down to this morning, from the reading or from the tank's latest filling.
pub fn Reading.as_of(self, today: Day, schedule: Schedule) -> Figures {
  claim 0 <= result.water_left <= @figures.tank_size
  claim result.daily_use == @figures.daily_use and result.daily_loss == @figures.daily_loss
  claim if today == @day { result == @figures }

  (water, since) = match @refilled_on(today, schedule) {
    some(water_day) => (Int(@figures.tank_size), water_day + 1)
    none => (Int(@figures.water_left), @day)
  }

  // A reading is later than today if the server's clock has been set back.
  drawn = max(0, today - since) * (@figures.daily_use + @figures.daily_loss)
  Figures { ..@figures, water_left: max(0, water - drawn) }
}

// The latest water day that has filled the tank since the reading.
pub fn Reading.refilled_on(self, today: Day, schedule: Schedule) -> Day? {
  water_day = try schedule.last_before(today)
  if water_day >= @day { water_day } else { none }
}
