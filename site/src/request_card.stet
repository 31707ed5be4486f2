// A request in a short list, such as a customer's own.
import ../../src/summary { Summary }
import ./badges { DryDaysBadge }
import ./booking_lines { BookingWithIcon }
import ./outlook { Milestones }
import ./tank_gauge { TankGauge }
import ./words

pub view RequestCard(request: Summary, children: view()) {
  live home = request.forecast

  <li class="card stack">
    <div class="top">
      <TankGauge figures={@home.figures}/>
      <div>
        <h2><a href="/requests/{request.id}">{words.leak(request.leak)}</a></h2>
        <p class="muted">
          <bdi>{request.neighborhood}</bdi>" · {words.request_number(request.number)}"
        </p>
        <DryDaysBadge count={@home.dry_days()}/>
      </div>
    </div>
    <Milestones forecast={@home} is_followed={request.is_followed}/>
    <BookingWithIcon request={request} shows_dry_days={false}/>
    children()
  </li>
}
