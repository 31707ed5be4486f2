// A request in a short list, such as a customer's own.
import icons { Icon }
import messages { translate }
import ../../share/forecast { Forecast }
import ../../share/tanker { Booking, Timing }
import ../../src/queue
import ../../src/summary { Stage, Summary }
import ./outlook { Milestones }
import ./tank_gauge { TankGauge }
import ./words { Sentence }

table Say                       | text: Literal? {
  place(number: Int)            | `Number {number, number} in the queue`
  visit_costs(count: Int)       | `Waiting until then costs {count, plural, one {# dry day} other {# dry days}}`
  leaves_none                   | `Leaves no dry day`
  leaves(count: Int, day: Text) | `Leaves {count, plural, one {# dry day} other {# dry days}}, from <date>{day}</date>`
}

Say is translated

pub view RequestCard(request: Summary, children: view()) {
  live home = request.forecast

  <li class="card stack">
    <div class="top">
      <TankGauge figures={@home.figures}/>
      <div>
        <h2><a href="/requests/{request.id}">{words.leak(request.leak)}</a></h2>
        <p class="muted">
          <bdi>{request.neighborhood}</bdi>" · {words.request_number(request.number)}"
        </p>
        <DryDaysBadge count={@home.dry_days()}/>
      </div>
    </div>
    <Milestones forecast={@home} is_followed={request.is_followed}/>
    <BookingLine request={request}/>
    children()
  </li>
}

pub view BookingLine(request: Summary, shows_dry_days: Bool = false) {
  if request.booking is some(booking) {
    <div class="with-icon">
      <Icon name={icons.truck}/>
      <div>
        <p class="booking">
          <Sentence parts={words.booking(booking)}/>" "
          <TimingBadge timing={booking.timing(request.forecast)}/>
        </p>
        if shows_dry_days { <DryDaysLeft booking={booking} home={request.forecast}/> }
      </div>
    </div>
  }
}

// What a load will do. A booking that was missed has no such line.
pub view DryDaysLeft(booking: Booking, home: Forecast) {
  left = booking.dry_days_left(home) else return

  if left.first() is some(first) {
    <div class="leaves danger">
      <Sentence parts={say_parts(:leaves(left.size, words.date(first)))}/>
    </div>
  } else {
    <div class="leaves success">{say(:leaves_none)}</div>
  }
}

pub view TimingBadge(timing: Timing) {
  if timing is :late { <span class="badge danger">{translate("late")}</span> }
  if timing is :not_needed { <span class="badge">{translate("not needed")}</span> }
}

pub view DryDaysBadge(count: Int) {
  <span class="badge dry-days" class.danger={count > 0} class.success={count == 0}>
    {words.dry_days(count)}
  </span>
}

pub view StageBadge(stage: Stage) {
  <span class="badge" class.primary={stage is :waiting} class.success={stage is :repaired}>
    {words.stage(stage)}
  </span>
}

pub view Progress(request: Summary) {
  live place = Server.queue.place(request.id)

  <div class="stack progress">
    <p class="with-icon"><Icon name={icons.wrench}/>{words.progress(request)}</p>
    if request.visit is some(visit) and request.forecast.cost_of_waiting(visit) > 0 {
      <p class="with-icon warning">
        <Icon name={icons.triangle_alert}/>
        {say(:visit_costs(request.forecast.cost_of_waiting(visit)))}
      </p>
    }
    if @place is some(some(number)) {
      <p class="with-icon"><Icon name={icons.list_ordered}/>{say(:place(number))}</p>
    }
  </div>
}
