// Who has a request's job, when she plans to come, and its place in the queue.
import icons { Icon }
import messages
import ../../src/queue
import ../../src/summary { Summary }
import ./words

table Say                 | text: Literal? {
  place(number: Int)      | `Number {number, number} in the queue`
  visit_costs(count: Int) | `Waiting until then costs {count, plural, one {# dry day} other {# dry days}}`
}

Say is translated

pub view Progress(request: Summary) {
  live place = Server.queue.place(request.id)

  <div class="stack progress">
    <p class="with-icon"><Icon name={icons.wrench}/>{words.progress(request)}</p>
    if request.visit is some(visit) and request.forecast.cost_of_waiting(visit) > 0 {
      <p class="with-icon warning">
        <Icon name={icons.triangle_alert}/>
        {say(:visit_costs(request.forecast.cost_of_waiting(visit)))}
      </p>
    }
    if @place is some(some(number)) {
      <p class="with-icon"><Icon name={icons.list_ordered}/>{say(:place(number))}</p>
    }
  </div>
}
