import tzdata
import ../share/days { Day }

// The day in Jordan, which begins three hours before the day in UTC.
pub fn today(now: Moment) -> Day {
  amman = tzdata.load("Asia/Amman") else panic("the tz database has Amman")
  amman.to_local(now).date.day_number()
}
