// A tanker's water. It's saved as it came, and not as the sum that it made, since a water day
// before it may yet be added or canceled.
import ./days { Day }
import ./repair { Repair }
import ./supply { Schedule }
import ./tank { Figures, Reading, SomeLiters }

// `repair` is the request's as it stood when the water came, or none if the home was still leaking.
// It's kept here because a reopening clears the request's, and only undoes it from the last
// delivery on.
pub data Delivery { liters: SomeLiters, day: Day, repair: Repair? }

// The reading that it leaves. The repair only decides how much water it finds in the tank, and the
// tank's size, daily use and daily loss stay as they were estimated.
fn Delivery.added_to(self, before: Reading, schedule: Schedule) -> Reading {
  filled = repair.allow_for(@repair, before, schedule).topped_up(@liters, @day, schedule)
  Figures { water_left, is_after_water, .. } = filled.figures
  Reading { figures: Figures { ..before.figures, water_left, is_after_water }, day: @day }
}

// The reading on the day of the last of these, with each added in its turn.
pub fn replay(given: Reading, deliveries: [Delivery], schedule: Schedule) -> Reading {
  claim result == after_each(given, deliveries, schedule)
  claim can_add_last(given, deliveries, schedule)
  claim result.figures.daily_loss == given.figures.daily_loss

  var reading = given
  for delivery in deliveries { reading = delivery.added_to(reading, schedule) }

  reading
}

// These two let a proof take off the last delivery.
spec fn after_each(given: Reading, deliveries: [Delivery], schedule: Schedule) -> Reading {
  last = deliveries.last() else return given
  last.added_to(after_each(given, deliveries[..deliveries.size - 1], schedule), schedule)
}

spec fn can_add_last(given: Reading, deliveries: [Delivery], schedule: Schedule) -> Bool {
  last = deliveries.last() else return true
  last.added_to(after_each(given, deliveries[..deliveries.size - 1], schedule), schedule) returns _
}
