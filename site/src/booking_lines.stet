// A booked load, and the dry days that it leaves.
import icons { Icon }
import messages { translate }
import ../../share/forecast { Forecast }
import ../../share/tanker { Booking }
import ../../src/summary { Summary }
import ./words { Sentence }

table Say                       | text: Literal? {
  leaves_none                   | `Leaves no dry day`
  leaves(count: Int, day: Text) | `Leaves {count, plural, one {# dry day} other {# dry days}}, from <date>{day}</date>`
}

Say is translated

// A request's booking, if it has one, as a card shows it.
pub view BookingWithIcon(request: Summary, shows_dry_days: Bool) {
  booking = request.booking else return

  <div class="with-icon">
    <Icon name={icons.truck}/>
    <div>
      <BookingLines booking={booking} home={request.forecast} shows_dry_days={shows_dry_days}/>
    </div>
  </div>
}

pub view BookingLines(booking: Booking, home: Forecast, shows_dry_days: Bool) {
  <p class="booking">
    <Sentence parts={words.booking(booking)}/>" "
    match booking.timing(home) {
      :late => <span class="badge danger">{translate("late")}</span>
      :not_needed => <span class="badge">{translate("not needed")}</span>
      :in_time => {}
    }
  </p>
  if shows_dry_days { <DryDaysLeft booking={booking} home={home}/> }
}

// What a load will do. A booking that was missed has no such line.
pub view DryDaysLeft(booking: Booking, home: Forecast) {
  left = booking.dry_days_left(home) else return

  if left.first() is some(first) {
    <div class="leaves danger">
      <Sentence parts={say_parts(:leaves(left.size, words.date(first)))}/>
    </div>
  } else {
    <div class="leaves success">{say(:leaves_none)}</div>
  }
}
