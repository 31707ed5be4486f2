// A tanker's water. It's saved as it came, and not as the sum that it made, since a water day
// before it may yet be added or canceled.
import ./days { Day }
import ./repair { Repair }
import ./supply { Schedule }
import ./tank { Figures, Reading, SomeLiters }

// `repair` is the one that was in force when it came, which a later reopening doesn't undo.
pub data Delivery { liters: SomeLiters, day: Day, repair: Repair? }

// The leak stays in the figures of a repaired home, in case it's reopened.
fn Delivery.added_to(self, reading: Reading, schedule: Schedule) -> Reading {
  before = if @repair is some(made) { made.applied_to(reading, schedule) } else { reading }
  filled = before.topped_up(@liters, @day, schedule)
  Reading {
    ..filled,
    figures: Figures { ..filled.figures, daily_loss: reading.figures.daily_loss },
  }
}

// The reading on the day of the last of these, with each added in its turn.
pub fn replay(given: Reading, deliveries: [Delivery], schedule: Schedule) -> Reading {
  claim result == after_each(given, deliveries, schedule)
  claim can_add_last(given, deliveries, schedule)
  claim result.figures.daily_loss == given.figures.daily_loss

  var reading = given
  for delivery in deliveries { reading = delivery.added_to(reading, schedule) }

  reading
}

// These two let a proof take off the last delivery.
spec fn after_each(given: Reading, deliveries: [Delivery], schedule: Schedule) -> Reading {
  last = deliveries.last() else return given
  last.added_to(after_each(given, deliveries[..deliveries.size - 1], schedule), schedule)
}

spec fn can_add_last(given: Reading, deliveries: [Delivery], schedule: Schedule) -> Bool {
  last = deliveries.last() else return true
  last.added_to(after_each(given, deliveries[..deliveries.size - 1], schedule), schedule) returns _
}
