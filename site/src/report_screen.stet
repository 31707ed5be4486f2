// The form for a new leak, with a forecast that follows what's typed.
import editing { Draft }
import messages { translate }
import router
import ../../share/days { Day }
import ../../share/forecast { Forecast }
import ../../share/tank { Figures, Reading }
import ../../src/account
import ../../src/neighborhoods { Neighborhood }
import ../../src/request { Leak, Name }
import ../../src/requests { Report }
import ./contact_card { ContactFields, PrivacyNote }
import ./figures_card { FigureFields }
import ./layout { Shell }
import ./outlook { Outlook }
import ./words

const usual_tank_size = 2_000

view ReportScreen() at "/report" in Shell {
  live me = await Server.account.me()
  live today = await Server.neighborhoods.today()
  live places = await Server.neighborhoods.list()
  live is_by_phone = @me.role is :dispatcher
  live heading = if @is_by_phone {
    translate("Enter a phone request")
  } else {
    translate("Report a leak")
  }

  <title>{@heading}</title>
  <main class="flow">
    <header>
      <hgroup>
        <h1>{@heading}</h1>
        <p>{translate("Rough figures are fine. The plumber will correct them.")}</p>
      </hgroup>
    </header>
    if @places.is_empty() {
      <p class="empty">{translate("The dispatcher hasn't added any neighborhoods yet.")}</p>
    } else {
      <ReportForm
        places={@places}
        today={@today}
        own_name={if @is_by_phone { none } else { @me.name }}
      />
    }
  </main>
}

view ReportForm(places: List<Neighborhood>, today: Day, own_name: Name?) {
  var draft = Draft<Report>.blank().preset((edit new) => {
    new.figures.tank_size.set(usual_tank_size)
    if own_name is some(name) { new.contact.name.set(name) }
  })

  live place = places.first_where(it => it.id == @draft.neighborhood_id.text())

  <form
    class="two-panes"
    edits={edit @draft}
    key={1}
    on.submit={
      id = await Server.requests.report(form)
      router.replace("/requests/{id}")
    }
  >
    <div class="stack">
      <div class="card stack">
        <h2>{translate("The leak")}</h2>
        <div class="field-pairs">
          <div>
            <label>
              {translate("Neighborhood")}
              <select value={edit @draft.neighborhood_id} required>
                <option value="">{translate("Choose…")}</option>
                for choice in places { <option value={choice.id}>{choice.name}</option> }
              </select>
            </label>
          </div>
          <div>
            <label>
              {translate("What's wrong")}
              <select value={edit @draft.leak} required>
                <option value="">{translate("Choose…")}</option>
                for leak in Leak.all key leak { <option value={leak}>{words.leak(leak)}</option> }
              </select>
            </label>
          </div>
        </div>
        <FigureFields
          figures={edit @draft.figures}
          today={today}
          has_water_today={@place?.schedule.has_water(today) == true}
        />
      </div>
      <div class="card stack">
        <h2>{translate("The home")}</h2>
        <ContactFields contact={edit @draft.contact}/>
        <PrivacyNote/>
      </div>
    </div>
    <div class="card stack preview">
      <Preview place={@place} figures={@draft.figures.value()} today={today}/>
      <button class="primary">{translate("Send the request")}</button>
    </div>
  </form>
}

view Preview(place: Neighborhood?, figures: Figures?, today: Day) {
  if place is some(chosen) and figures is some(typed) {
    reading = Reading(typed, checked_on: today, today: today, schedule: chosen.schedule)
    <Outlook forecast={Forecast(reading, chosen.schedule, today)}/>
  } else {
    <h2>{translate("Will the water last?")}</h2>
    <p class="muted">{translate("Choose the neighborhood and fill in the figures to find out.")}</p>
  }
}
