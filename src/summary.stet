// A request as the page shows it in a list. It has nothing about whose home it is.
import ../share/days { Day }
import ../share/forecast { Forecast }
import ../share/tanker { Booking }
import ./account
import ./request { Leak, Request }
import ./roles { Role }
import ./state { State }

pub type Stage = waiting | taken | repaired | canceled

pub data Summary {
  key id: Text,
  number: Int,
  neighborhood_id: Text,
  neighborhood: Text,
  leak: Leak,
  reported_at: Moment,
  estimated_by: Role,
  stage: Stage,
  plumber: Text?,
  visit: Day?,
  is_followed: Bool,
  booking: Booking?,
  forecast: Forecast,
}

// Whether it has its saved request's number and booking, and today's forecast from that request's
// own figures, its repair and its own neighborhood's water days.
pub spec fn Summary.is_true_to(self, db: State, today: Day) -> Bool {
  db.requests.row(@id) is some(saved)
    and db.neighborhoods.row(saved.neighborhood_id) is some(place)
    and @number == saved.number
    and @booking == saved.booking
    and @is_followed == saved.is_followed(today, place.schedule)
    and @forecast.is_for(saved.forecast_start(place.schedule), place.schedule, today)
}

pub fn summarize(db: State, id: Str, saved: Request, today: Day) -> Summary {
  claim result.id == id
  claim if db.requests.row(id) == saved { result.is_true_to(db, today) }

  place = db.neighborhoods.get(saved.neighborhood_id) else panic("an invariant keeps it there")
  Summary {
    id,
    number: saved.number,
    neighborhood_id: saved.neighborhood_id,
    neighborhood: place.name,
    leak: saved.leak,
    reported_at: saved.reported_at,
    estimated_by: saved.estimated_by,
    stage: stage_of(saved),
    plumber: saved.plumber_id().map(plumber_id => account.name_of(db, plumber_id)),
    visit: if saved.status is :taken(job) { job.visit } else { none },
    is_followed: saved.is_followed(today, place.schedule),
    booking: saved.booking,
    forecast: Forecast(saved.forecast_start(place.schedule), place.schedule, today),
  }
}

pub fn stage_of(saved: Request) -> Stage {
  match saved.status {
    :waiting => :waiting
    :taken(_) => :taken
    :repaired => :repaired
    :canceled => :canceled
  }
}
