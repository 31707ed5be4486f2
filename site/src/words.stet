// Words that several screens use.
import locale
import messages { Part, translate }
import ../../share/days { Day, Weekday }
import ../../share/forecast { Forecast }
import ../../share/supply { Rota }
import ../../share/tanker { Booking }
import ../../src/request { Leak }
import ../../src/roles { Role }
import ../../src/summary { Stage, Summary }

table Say                                      | text: Literal? {
  date(weekday: Text, date: Text)              | `{weekday}, {date}`
  how_often(weeks: Int)                        | `{weeks, plural, one {Every week} other {Every # weeks}}`
  rota(days: Text, weeks: Int)                 | `{weeks, plural, one {Every {days}} other {{days}, every # weeks}}`
  dry_days(count: Int)                         | `{count, plural, =0 {No dry days} one {# dry day} other {# dry days}}`
  request_number(number: Text)                 | `Request {number}`
  has_job(plumber: Text)                       | `{plumber} has the job`
  is_coming(plumber: Text, day: Text)          | `{plumber} plans to come on {day}`
  was_due(plumber: Text, day: Text)            | `{plumber} was due on {day}`
  load(liters: Int, day: Text, last_day: Text) | `{liters, plural, one {# liter} other {# liters}} by <date>{day}</date>, lasting through <date>{last_day}</date>`
  booked(liters: Int, day: Text)               | `{liters, plural, one {# liter} other {# liters}} booked for <date>{day}</date>`
}

Say is translated

// Times are shown as they are in Jordan, wherever the reader is.
pub const jordan = "Asia/Amman"

pub fn weekday(named: Weekday, short: Bool = false) -> Text {
  locale.weekday_name(if named is :sunday { 7 } else { Int(named) }, short)
}

// As in "Thu, Mar 4".
pub fn date(of: Day) -> Text {
  say(:date(weekday(days.weekday(of), short: true), locale.date(days.date(of), :month_and_day)))
}

// The same, but with a word for today and tomorrow.
pub fn day(of: Day, today: Day) -> Text {
  match of - today {
    0 => translate("Today")
    1 => translate("Tomorrow")
    else => date(of)
  }
}

pub fn how_often(weeks: Int) -> Text { say(:how_often(weeks)) }

pub fn rota(usual: Rota) -> Text {
  names = Weekday.all.filter(it => usual.weekdays.has(it)).map(it => weekday(it))
  say(:rota(locale.list(names), usual.every_weeks))
}

pub fn role_name(role: Role) -> Text {
  match role {
    :customer => translate("Customer")
    :plumber => translate("Plumber")
    :dispatcher => translate("Dispatcher")
  }
}

pub fn request_number(number: Int) -> Text { say(:request_number("{number}")) }

pub fn leak(kind: Leak) -> Text {
  match kind {
    :tank => translate("Cracked tank")
    :float_valve => translate("Overflowing tank")
    :pipe => translate("Leaking pipe")
    :toilet => translate("Running toilet")
    :tap => translate("Dripping tap")
    :heater => translate("Leaking water heater")
    :unknown => translate("Hidden or other leak")
  }
}

pub fn after_water_was_checked() -> Text {
  translate("“Today's water has been and gone” was checked.")
}

pub fn dry_days(count: Int) -> Text { say(:dry_days(count)) }

pub fn deadline(home: Forecast, is_followed: Bool = false) -> Text {
  if is_followed { return stage(:repaired) }
  match home.deadline() {
    :not_needed => translate("No deadline")
    :repair_by(last_day) => day(last_day, home.today)
    :stop_now(_, 0) => translate("At once")
    :stop_now(_, _) => translate("Right away")
    :saves_no_day => translate("Saves no day")
  }
}

pub fn dry_from(home: Forecast) -> Text {
  if home.dry_days() == 0 { "–" } else { day(home.empties_on(), home.today) }
}

// A sentence whose dates each stay on one line.
pub view Sentence(parts: List<Part>) {
  for i, part in parts key i {
    if part.tag == "date" { <span class="date">{part.text}</span> } else { {part.text} }
  }
}

pub fn need(home: Forecast) -> List<Part> {
  match tanker.need_of(home) {
    :no_load => [Part { tag: "", text: translate("No load is needed.") }]
    :tank_too_small => [Part { tag: "", text: translate("A full tank won't last a day.") }]
    :load(load) =>
      say_parts(:load(load.liters, by_day(load.day, home.today), date(load.lasts_through)))
  }
}

fn by_day(of: Day, today: Day) -> Text {
  if of == today { translate("today") } else { date(of) }
}

pub fn booking(booked: Booking) -> List<Part> {
  say_parts(:booked(booked.liters, date(booked.day)))
}

pub fn stage(reached: Stage) -> Text {
  match reached {
    :waiting => translate("Waiting")
    :taken => translate("Taken")
    :repaired => translate("Repaired")
    :canceled => translate("Canceled")
  }
}

pub fn progress(request: Summary) -> Text {
  if request.stage is :waiting { return translate("Waiting for a plumber") }
  plumber = request.plumber else return stage(request.stage)
  match request.visit {
    none => say(:has_job(plumber))
    some(visit) if visit < request.forecast.today => say(:was_due(plumber, date(visit)))
    some(visit) => say(:is_coming(plumber, date(visit)))
  }
}
