// The days on which a neighborhood gets piped water.
import time
import ./days { Day, Weekday }

pub type Weekdays = List<Weekday> where 1 <= it.size <= 7, "Choose at least one day."
pub type Weeks = Int where 1 <= it <= 4, "Choose from one to four weeks."

// The usual water days. The seven days from `counted_from` are one of the weeks with water.
pub data Rota { weekdays: Weekdays, every_weeks: Weeks, counted_from: time.Date }

// `rota` applies from the day `since`. The water days of an earlier rota are kept in `added`.
pub data Schedule { rota: Rota, since: Day = 0, added: List<Day> = [], canceled: List<Day> = [] }

// How many past days are kept whole when the rota changes.
const days_kept = 70

// The most days from one usual water day to the next.
const longest_gap = 28

// The dispatcher's calendar has last week, this week and the four after it.
pub const calendar_length = 42

pub fn calendar_start(today: Day) -> Day { days.start_of_week(today) - 7 }

pub fn is_on_calendar(day: Day, today: Day) -> Bool {
  calendar_start(today) <= day < calendar_start(today) + calendar_length
}

fn Rota.includes(self, day: Day) -> Bool {
  week = (day - @counted_from.day_number()).floor_div(7)
  week.floor_mod(@every_weeks) == 0 and @weekdays.has(days.weekday(day))
}

proof fn comes_round(rota: Rota, after: time.DayNumber) {
  claim any day in after + 1..=after + longest_gap { rota.includes(day) }

  start = rota.counted_from.day_number()
  first = start + (Int(rota.weekdays[0]) - Int(days.weekday(start))).floor_mod(7)
  next = after + 1 + (first - after - 1).floor_mod(7 * rota.every_weeks)
  prove rota.includes(next) by { cases rota.every_weeks }
}

pub fn Schedule.is_usual(self, day: Day) -> Bool { day >= @since and @rota.includes(day) }

pub fn Schedule.has_water(self, day: Day) -> Bool {
  @added.has(day) or (@is_usual(day) and not @canceled.has(day))
}

pub fn Schedule.next_after(self, today: Day) -> Day {
  claim today < result and @has_water(result)
  claim every day in today + 1..result { not @has_water(day) }

  // Canceling the whole calendar can't put it off by more than 70 days.
  spec calendar_end = calendar_start(today) + calendar_length
  claim if @since <= today and @canceled.all(day => day < calendar_end) { result <= today + 70 }

  // After this day, nothing stands in the rota's way.
  settled: time.DayNumber = max(max(today, @since), @canceled.max() else today)
  for day in today + 1..settled + longest_gap {
    if @has_water(day) { return day }
  }

  proof comes_round(@rota, settled)
  settled + longest_gap
}

// The first day with no water, among today and the seven days after it.
pub fn Schedule.first_without(self, today: time.DayNumber) -> Day? {
  claim if result is some(found) { today <= found <= today + 7 and not @has_water(found) }
  claim every day in today..(result else (today + 8)) { @has_water(day) }

  for day in today..=today + 7 {
    if not @has_water(day) { return day }
  }

  none
}

// The latest water day before today, looking back as far as `first`.
pub fn Schedule.last_between(self, first: Day, today: Day) -> Day? {
  claim if result is some(found) { first <= found < today and @has_water(found) }
  claim every day in first..today {
    if @has_water(day) { result is some(found) and day <= found }
  }

  for day in reverse first..today {
    if @has_water(day) { return day }
  }

  none
}

// Adds or cancels one day.
pub fn Schedule.set_day(edit self, day: Day, has_water: Bool) {
  claim @has_water(day) == has_water
  claim every other: time.DayNumber {
    if other != day { @has_water(other) == (old self).has_water(other) }
  }

  @added.retain(other => other != day)
  @canceled.retain(other => other != day)
  if has_water == @is_usual(day) { return }
  if has_water { @added.push(day) } else { @canceled.push(day) }
}

// The past has to stay as it was, or a tank would be taken to have filled on a day with no water.
pub fn Schedule.change_rota(edit self, rota: Rota, today: Day) {
  claim @rota == rota
  claim every day in today - days_kept..today { @has_water(day) == (old self).has_water(day) }

  // However old a reading is, the day that last filled its tank stays the same.
  claim every first in 0..today {
    @last_between(first, today) == (old self).last_between(first, today)
  }

  claim every day: time.DayNumber {
    if day >= today {
      @has_water(day)
        == ((old @added).has(day) or (rota.includes(day) and not (old @canceled).has(day)))
    }
  }

  added = @added.filter(day => day >= today) + @days_to_keep(today)
  self = Schedule { rota, since: today, added, canceled: @canceled.filter(day => day >= today) }

  // No past day has gained water, and one that has lost it comes before another that hasn't.
  spec older = (old self).last_between(0, today - days_kept)
  prove every day in 0..today {
    if @has_water(day) { (old self).has_water(day) }
  }

  prove every day in (older else 0)..today { @has_water(day) == (old self).has_water(day) }
}

// The recent water days, and the last one before them.
fn Schedule.days_to_keep(self, today: Day) -> List<Day> {
  claim every day in result { day < today and @has_water(day) }
  claim every day in today - days_kept..today {
    if @has_water(day) { result.has(day) }
  }

  claim if @last_between(0, today - days_kept) is some(day) { result.has(day) }

  var kept = List<Day>()
  if @last_between(0, today - days_kept) is some(day) { kept.push(day) }
  for day in today - days_kept..today {
    if @has_water(day) { kept.push(day) }
  }

  kept
}
