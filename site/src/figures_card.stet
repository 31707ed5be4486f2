// The figures that a forecast rests on.
import messages { translate }
import ../../src/requests { Detail }
import ../../src/roles { Role }
import ./words

table Say                       | text: Literal? {
  liters(count: Int)            | `{count, number} L`
  source(role: Role, day: Text) | `{role, select, customer {Estimated by the customer} plumber {Corrected by a plumber} other {Corrected by the dispatcher}} on {day}.`
  refilled(day: Text)           | `We count on the tank having filled on {day}.`
}

Say is translated

pub view FiguresCard(detail: Detail) {
  live figures = detail.summary.forecast.figures

  <div class="card stack">
    <h2>{translate("The figures")}</h2>
    <dl class="facts figures">
      <div><dt>{translate("Water left")}</dt><dd>{say(:liters(@figures.water_left))}</dd></div>
      <div><dt>{translate("Daily use")}</dt><dd>{say(:liters(@figures.daily_use))}</dd></div>
      <div><dt>{translate("Daily loss")}</dt><dd>{say(:liters(@figures.daily_loss))}</dd></div>
      <div><dt>{translate("Tank size")}</dt><dd>{say(:liters(@figures.tank_size))}</dd></div>
    </dl>
    <p class="muted source">
      {say(:source(detail.summary.estimated_by, words.date(detail.estimated_on)))}
      if detail.refilled_on is some(day) { " {say(:refilled(words.date(day)))}" }
    </p>
  </div>
}
