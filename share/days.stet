// Days are plain numbers here, which keeps the sums and their proofs simple.
import time

// A calendar day, counted from 1 January 1970.
pub type Day = Int

// Jordan's week starts on Sunday.
pub type Weekday = sunday | monday | tuesday | wednesday | thursday | friday | saturday

// Day 0 was a Thursday.
fn days_since_sunday(day: Day) -> Int { (day + 4).floor_mod(7) }

pub fn weekday(day: Day) -> Weekday { Weekday.all[days_since_sunday(day)] }

pub fn start_of_week(day: Day) -> Day { day - days_since_sunday(day) }

pub fn date(day: Day) -> time.Date { time.Date.from_day_number(day) }
