// One neighborhood's calendar, which the dispatcher can change.
import calls
import editing { Draft }
import icons { Icon }
import locale
import messages { translate }
import router
import widgets/dialog
import widgets/toasts
import ../../share/days { Day, Weekday }
import ../../share/supply
import ../../src/account
import ../../src/neighborhoods { Details, Neighborhood }
import ./layout { Field, Shell }
import ./words

view NeighborhoodScreen(id: Text) at "/water-days/{id}" in Shell {
  live me = await Server.account.me()
  live today = await Server.neighborhoods.today()
  live place = await Server.neighborhoods.one(id)
  live may_change = @me.role is :dispatcher

  <title>{@place.name}</title>
  <main class="flow">
    <header>
      <hgroup><h1>{@place.name}</h1><p>{words.rota(@place.schedule.rota)}</p></hgroup>
    </header>
    <div class="two-panes">
      <div class="card stack">
        <h2>{translate("Calendar")}</h2>
        if @may_change {
          <p class="muted">
            {translate(
              "Press a day to add or cancel its water. If it didn't come on a past day, cancel that too."
            )}
          </p>
        }
        <div class="calendar">
          for weekday in Weekday.all key weekday {
            <small>{words.weekday(weekday, short: true)}</small>
          }
          for i in 0..supply.calendar_length {
            day = supply.calendar_start(@today) + i
            <CalendarDay place={@place} day={day} today={@today} disabled={not @may_change}/>
          }
        </div>
      </div>
      if @may_change { <RotaForm place={@place} today={@today}/> }
    </div>
  </main>
}

view CalendarDay(place: Neighborhood, day: Day, today: Day, ...button) {
  live has_water = place.schedule.has_water(day)
  live is_changed = day >= place.schedule.since and @has_water != place.schedule.is_usual(day)

  <button
    class="plain"
    class.past={day < today}
    aria-label={words.date(day)}
    aria-pressed={@has_water}
    aria-current={if day == today { "date" }}
    on.click={await Server.neighborhoods.set_day(place.id, day, not @has_water)}
    ...
  >
    <span class="wide-only">{locale.date(days.date(day), :month_and_day)}</span>
    <span class="narrow-only">{locale.number(days.date(day).day)}</span>
    if @is_changed {
      <small>
        {if @has_water { translate("Extra") } else { translate("Off") }}
      </small>
    } else if @has_water {
      <Icon name={icons.droplet}/>
    }
  </button>
}

view RotaForm(place: Neighborhood, today: Day) {
  var draft = Draft.of(Details { name: place.name, rota: place.schedule.rota })

  <form
    class="card"
    edits={edit @draft}
    key={place.id}
    on.submit={
      await Server.neighborhoods.change(place.id, form)
      toasts.show(translate("Saved. These days apply from today."), kind: :success)
    }
  >
    <h2>{translate("Usual days")}</h2>
    <NeighborhoodFields details={edit @draft} today={today}/>
    <footer>
      <RemoveButton place={place}/><button class="primary">{translate("Save")}</button>
    </footer>
  </form>
}

pub view NeighborhoodFields(edit details: Draft<Details>, today: Day) {
  // A weekly rota's date is hidden, since any will do, but it has to have one.
  fn fill_hidden_date() {
    if @details.rota.every_weeks.value() == 1 and @details.rota.counted_from.value() is none {
      @details.rota.counted_from.set(days.date(today))
    }
  }

  <Field label={translate("Name")} value={edit @details.name} required/>
  <fieldset class="weekdays">
    <legend>{translate("Water comes on")}</legend>
    for weekday in Weekday.all key weekday {
      <label>
        <input type="checkbox" value={weekday} checked={edit @details.rota.weekdays}/>
        {words.weekday(weekday)}
      </label>
    }
  </fieldset>
  <label>
    {translate("How often")}
    <select value={edit @details.rota.every_weeks} on.change={fill_hidden_date()}>
      for weeks in 1..=4 { <option value={weeks}>{words.how_often(weeks)}</option> }
    </select>
  </label>
  if @details.rota.every_weeks.value() != 1 {
    <Field
      label={translate("Counting from")}
      hint={translate("The first day of any week that has water.")}
      type="date"
      value={edit @details.rota.counted_from}
      required
    />
  }
}

view RemoveButton(place: Neighborhood) {
  live decision = calls.deciding_on(place)

  <button
    type="button"
    class="ghost"
    on.click={
      question = translate("Remove this neighborhood?")
      if await dialog.confirm(question, accept: translate("Remove it"), is_destructive: true) {
        await Server.neighborhoods.remove(@decision.seen)
        router.replace("/water-days")
      }
    }
  >
    {translate("Remove")}
  </button>
}
