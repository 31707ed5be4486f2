import ./days { march }
import ./supply { weekly }

// A tank of two cubic meters, which is the usual size.
pub fn figures(water_left: Liters, daily_use: SomeLiters, daily_loss: Liters) -> Figures {
  Figures { tank_size: 2_000, water_left, daily_use, daily_loss }
}

// The same, with "Today's water has been and gone" checked.
pub fn after_water(water_left: Liters, daily_use: SomeLiters, daily_loss: Liters) -> Figures {
  Figures { ..figures(water_left, daily_use, daily_loss), is_after_water: true }
}

test "a reading runs down to nothing, and the tank is full after a water day" {
  thursdays = Schedule { rota: weekly([:thursday]) }
  reading = Reading { figures: figures(700, 200, 100), day: march(1) }
  mornings = List.filled_by(7, day => Int(reading.as_of(march(day), thursdays).water_left))
  expect mornings == [700, 700, 400, 100, 0, 2_000, 1_700]
}

test "a water day that was canceled fills nothing" {
  var schedule = Schedule { rota: weekly([:thursday]) }
  reading = Reading { figures: figures(700, 200, 100), day: march(4) }
  expect reading.as_of(march(5), schedule).water_left == 2_000
  schedule.set_day(march(4), false)
  expect reading.as_of(march(5), schedule).water_left == 400
}

test "a filling counts however long ago it was, even after the usual days change" {
  cistern = Figures { tank_size: 50_000, water_left: 100, daily_use: 200, daily_loss: 100 }
  (reading, today) = (Reading { figures: cistern, day: march(1) }, march(5) + 80)
  var schedule = Schedule { rota: weekly([:thursday]) }
  for day in march(5)..today { schedule.set_day(day, false) }
  expect reading.as_of(today, schedule).water_left == 26_000

  schedule.change_rota(weekly([:monday]), today)
  expect reading.as_of(today, schedule).water_left == 26_000
  expect reading.refilled_on(today, schedule) == march(4)
}
