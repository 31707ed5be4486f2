// The water that a home needs from a tanker.
import messages { translate }
import ../../share/tanker
import ../../src/requests { Detail }
import ./words

pub view TankerCard(detail: Detail) {
  live need = tanker.need_of(detail.summary.forecast)

  <div class="card stack">
    <h2>{translate("Tanker")}</h2>
    <p class="load" class.muted={@need is :no_load}>{words.need(detail.summary.forecast)}</p>
  </div>
}
