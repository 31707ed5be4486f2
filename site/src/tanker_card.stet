// The water that a home needs from a tanker, and what has come.
import calls
import messages { translate }
import widgets/dialog
import ../../share/tank { SomeLiters }
import ../../src/requests { Detail }
import ../../src/tankers
import ./layout { Field, SaveOrCancel }
import ./words

pub view TankerCard(detail: Detail) {
  live home = detail.summary.forecast
  live decision = calls.deciding_on(detail.version)
  var is_recording = false

  <div class="card stack tanker">
    <h2>{translate("Tanker")}</h2>
    <p class="load" class.muted={@home.dry_days() == 0}>{words.need(@home)}</p>
    if detail.allowed.has(:deliver) {
      <div class="row">
        <button on.click={@is_recording = true}>{translate("Record a delivery")}</button>
      </div>
    }
    if @is_recording {
      <DeliveryDialog
        on.record={await Server.tankers.deliver(@decision.seen, value)}
        on.close={@is_recording = false}
      />
    }
  </div>
}

view DeliveryDialog(on.record: SomeLiters, on.close) {
  fn record(liters: SomeLiters) {
    await on.record(liters)
    await on.close()
  }

  <dialog.Dialog aria-label={translate("The delivery")} on.close={on.close()}>
    <form on.submit={await record(form)}>
      <h2>{translate("Record a delivery")}</h2>
      <Field
        label={translate("Liters that came today")}
        hint={translate("They're added to the water in the tank, up to its size.")}
        name="liters"
        inputmode="numeric"
        required
      />
      <SaveOrCancel on.cancel={on.close()}/>
    </form>
  </dialog.Dialog>
}
