// Words that several screens use.
import locale
import messages { translate }
import ../../share/days { Day, Weekday }
import ../../share/supply { Rota }
import ../../src/roles { Role }

table Say                         | text: Literal? {
  date(weekday: Text, date: Text) | `{weekday}, {date}`
  how_often(weeks: Int)           | `{weeks, plural, one {Every week} other {Every # weeks}}`
  rota(days: Text, weeks: Int)    | `{weeks, plural, one {Every {days}} other {{days}, every # weeks}}`
}

Say is translated

pub fn weekday(named: Weekday, short: Bool = false) -> Text {
  locale.weekday_name(if named is :sunday { 7 } else { Int(named) }, short)
}

// As in "Thu, Mar 4".
pub fn date(of: Day) -> Text {
  say(:date(weekday(days.weekday(of), short: true), locale.date(days.date(of), :month_and_day)))
}

// The same, but with a word for today and tomorrow.
pub fn day(of: Day, today: Day) -> Text {
  match of - today {
    0 => translate("Today")
    1 => translate("Tomorrow")
    else => date(of)
  }
}

pub fn how_often(weeks: Int) -> Text { say(:how_often(weeks)) }

pub fn rota(usual: Rota) -> Text {
  names = Weekday.all.filter(it => usual.weekdays.has(it)).map(it => weekday(it))
  say(:rota(locale.list(names), usual.every_weeks))
}

pub fn role_name(role: Role) -> Text {
  match role {
    :customer => translate("Customer")
    :plumber => translate("Plumber")
    :dispatcher => translate("Dispatcher")
  }
}
