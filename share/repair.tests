import ./days { march }
import ./supply { weekly }
import ./tank { after_water, figures }

fn sundays() -> Schedule { Schedule { rota: weekly([:sunday]) } }

// The water on each morning from the repair's, for figures that were given on Monday the 1st.
fn mornings(given: Figures, repair: Repair, schedule: Schedule) -> List<Int> {
  reading = repair.applied_to(Reading { figures: given, day: march(1) }, schedule)
  List.filled_by(3, i => Int(reading.as_of(repair.day + i, schedule).water_left))
}

test "a repair takes its day's loss at once, and nothing leaks after it" {
  expect mornings(figures(1_800, 200, 300), Repair { day: march(2) }, sundays())
    == [1_000, 800, 600]
  expect mornings(figures(500, 300, 2_000), Repair { day: march(1) }, sundays()) == [0, 0, 0]
}

test "the reading that a later delivery left doesn't lose that day's water again" {
  repair = Repair { day: march(1), has_delivery_since: true }
  expect mornings(figures(1_800, 300, 2_000), repair, sundays()) == [1_800, 1_500, 1_200]
}

test "a repair on a water day takes nothing, unless that day is then canceled" {
  var schedule = Schedule { rota: weekly([:monday]) }
  repair = Repair { day: march(1) }
  expect mornings(figures(500, 200, 50), repair, schedule) == [500, 2_000, 1_800]
  expect mornings(after_water(500, 200, 50), repair, schedule) == [500, 500, 300]
  schedule.set_day(march(1), false)
  expect mornings(after_water(500, 200, 50), repair, schedule) == [450, 250, 50]
}

test "a repaired home awaits the next turn, and not the rest of the one that it's in" {
  (weekdays, last_day) = each(
    ([days.Weekday.sunday][..], 6),
    ([days.Weekday.monday, :tuesday][..], 7),
    (days.Weekday.all[..], 1),
  )
  schedule = Schedule { rota: weekly(weekdays) }
  for day in 1..=20 {
    expect Repair { day: march(1) }.awaits_water(march(day), schedule) == (day <= last_day)
  }
}
