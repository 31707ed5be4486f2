// The figures that a forecast rests on.
import editing { Draft }
import messages { translate }
import widgets/dialog
import ../../src/corrections
import ../../share/days { Day }
import ../../share/forecast { Forecast }
import ../../share/tank { Figures }
import ../../src/requests { Detail }
import ../../src/roles { Role }
import ./after_water_box { AfterWaterBox }
import ./layout { Field, SaveOrCancel }
import ./words

table Say                       | text: Literal? {
  liters(count: Int)            | `{count, number} L`
  source(role: Role, day: Text) | `{role, select, customer {Estimated by the customer} plumber {Corrected by a plumber} other {Corrected by the dispatcher}} on {day}.`
  delivered(day: Text)          | `A tanker's water was added on {day}.`
  refilled(day: Text)           | `We count on the tank having filled on {day}.`
}

Say is translated

pub view FiguresCard(detail: Detail) {
  live figures = detail.summary.forecast.figures
  var is_editing = false

  <div class="card stack">
    <header class="row">
      <h2>{translate("The figures")}</h2>
      if detail.allowed.has(:correct) {
        <button class="small end" on.click={@is_editing = true}>
          {translate("Correct the figures")}
        </button>
      }
    </header>
    <dl class="facts figures">
      <div><dt>{translate("Water left")}</dt><dd>{say(:liters(@figures.water_left))}</dd></div>
      <div><dt>{translate("Daily use")}</dt><dd>{say(:liters(@figures.daily_use))}</dd></div>
      <div><dt>{translate("Daily loss")}</dt><dd>{say(:liters(@figures.daily_loss))}</dd></div>
      <div><dt>{translate("Tank size")}</dt><dd>{say(:liters(@figures.tank_size))}</dd></div>
    </dl>
    <p class="muted source">
      {say(:source(detail.summary.estimated_by, words.date(detail.estimated_on)))}
      if detail.delivered_on is some(day) { " {say(:delivered(words.date(day)))}" }
      if detail.was_after_water { " {words.after_water_was_checked()}" }
      if detail.refilled_on is some(day) { " {say(:refilled(words.date(day)))}" }
    </p>
    if @is_editing {
      <FiguresEditor
        id={detail.summary.id}
        home={detail.summary.forecast}
        on.close={@is_editing = false}
      />
    }
  </div>
}

view FiguresEditor(id: Text, home: Forecast, on.close) {
  var draft = Draft.of(home.figures)

  <dialog.Dialog class="roomy" aria-label={translate("Today's figures")} on.close={on.close()}>
    <form
      edits={edit @draft}
      key={id}
      on.submit={
        await Server.corrections.correct(id, form)
        on.close()
      }
    >
      <h2>{translate("Today's figures")}</h2>
      <FigureFields
        figures={edit @draft}
        today={home.today}
        has_water_today={home.has_water_today()}
      />
      <SaveOrCancel on.cancel={on.close()}/>
    </form>
  </dialog.Dialog>
}

pub view FigureFields(edit figures: Draft<Figures>, today: Day, has_water_today: Bool) {
  <div class="field-pairs">
    <Field
      label={translate("Tank size (liters)")}
      hint={translate("A cubic meter is 1,000 liters. Add up all the tanks.")}
      value={edit @figures.tank_size}
      inputmode="numeric"
      required
    />
    <Field
      label={translate("Water left (liters)")}
      hint={translate("Lift the lid, or knock down the side to find the level.")}
      value={edit @figures.water_left}
      inputmode="numeric"
      required
    />
    <Field
      label={translate("Daily use (liters)")}
      hint={translate("About 80 for each person in the home.")}
      value={edit @figures.daily_use}
      inputmode="numeric"
      required
    />
    <Field
      label={translate("Daily loss (liters)")}
      hint={translate("A drip is about 20, a trickle 200, a stream 700.")}
      value={edit @figures.daily_loss}
      inputmode="numeric"
      required
    />
  </div>
  <AfterWaterBox
    is_checked={edit @figures.is_after_water}
    today={today}
    has_water_today={has_water_today}
  />
}
