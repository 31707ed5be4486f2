import ./days { march }

pub fn weekly(take weekdays: Weekdays) -> Rota {
  Rota { weekdays, every_weeks: 1, counted_from: days.date(march(1)) }
}

fn water_days_in_march(schedule: Schedule) -> List<Int> {
  List.filled_by(31, i => i + 1).filter(day => schedule.has_water(march(day)))
}

test "the next water day is never today, and nor is the last" {
  schedule = Schedule { rota: weekly([:monday, :thursday]) }
  expect schedule.next_after(march(1)) == march(4)
  expect schedule.next_after(march(4)) == march(8)
  expect schedule.last_between(march(1), march(8)) == march(4)
}

test "a fortnightly rota keeps a Saturday and its Sunday together" {
  rota = Rota { weekdays: [:sunday, :saturday], every_weeks: 2, counted_from: days.date(march(20)) }
  expect water_days_in_march(Schedule { rota }) == [6, 7, 20, 21]
}

test "single days are added, canceled and put back" {
  var schedule = Schedule { rota: weekly([:thursday]) }
  schedule.set_day(march(11), false)
  schedule.set_day(march(13), true)
  expect water_days_in_march(schedule) == [4, 13, 18, 25]

  schedule.set_day(march(11), true)
  schedule.set_day(march(13), false)
  expect schedule == Schedule { rota: weekly([:thursday]) }
}

test "a new rota keeps the past and the single days" {
  var schedule = Schedule { rota: weekly([:thursday]) }
  schedule.set_day(march(13), true)
  schedule.set_day(march(18), false)
  schedule.change_rota(weekly([:monday, :thursday]), march(9))
  expect water_days_in_march(schedule) == [4, 11, 13, 15, 22, 25, 29]
}

test "water is found even if the whole calendar is canceled" (rota: Rota, offset: u8) {
  today = march(1) + offset
  var schedule = Schedule { rota }
  for i in 0..calendar_length { schedule.set_day(calendar_start(today) + i, false) }
  expect schedule.has_water(schedule.next_after(today))
}

// Either can be saved while the server's clock is months ahead.
test "the next water day has water, however far off it is" {
  not_begun = Schedule { rota: weekly([:monday]), since: march(1) + 100 }
  expect not_begun.next_after(march(1)) == march(1) + 105

  var canceled = Schedule { rota: Rota { ..weekly([:monday]), every_weeks: 4 } }
  for days_on in [28, 56, 84] { canceled.set_day(march(1) + days_on, false) }
  expect canceled.next_after(march(1)) == march(1) + 112
}
