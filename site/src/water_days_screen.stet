// Every neighborhood's coming water days.
import editing { Draft }
import fields
import icons { Icon }
import locale
import messages { translate }
import time
import extra/data_table
import widgets/dialog
import ../../share/days { Day }
import ../../share/supply { Schedule }
import ../../src/account
import ../../src/neighborhoods { Details }
import ./layout { Shell }
import ./neighborhood_screen { NeighborhoodFields }
import ./words

data Row { id: Text, name: Text, usual: Text, next: time.Date, schedule: Schedule }

Row is fields.Fields

view WaterDaysScreen() at "/water-days" in Shell {
  live me = await Server.account.me()
  live today = await Server.neighborhoods.today()
  live served = await Server.neighborhoods.list()
  live rows = @served.map(it => Row {
    id: it.id,
    name: it.name,
    usual: words.rota(it.schedule.rota),
    next: days.date(it.schedule.next_after(@today - 1)),
    schedule: it.schedule,
  })

  live columns = [
    data_table.column("name", translate("Neighborhood")),
    data_table.column("usual", translate("Usually"), sortable: false, cell_class: "wrap"),
    data_table.column("next", translate("Next water")),
    data_table.column("coming", translate("The next two weeks"), has_data: false),
  ]
  live table = data_table.table(@rows, row => row.id, @columns, default_sort: "name")
  var is_adding = false

  <title>{translate("Water days")}</title>
  <main class="flow">
    <header>
      <hgroup>
        <h1>{translate("Water days")}</h1>
        <p>{translate("When piped water reaches each neighborhood.")}</p>
      </hgroup>
      if @me.role is :dispatcher {
        <button class="primary" on.click={@is_adding = true}>
          <Icon name={icons.plus}/>
          {translate("Add a neighborhood")}
        </button>
      }
    </header>
    <data_table.DataTable
      table={@table}
      label={translate("Water days")}
      empty={translate("The dispatcher hasn't added any neighborhoods yet.")}
    >
      view cell(row, field) {
        match field {
          "name" => <a class="row-link" href="/water-days/{row.id}">{row.name}</a>
          "next" => "{words.day(row.next.day_number(), @today)}"
          "coming" => <Fortnight schedule={row.schedule} today={@today}/>
          else => "{row.usual}"
        }
      }
    </data_table.DataTable>
    if @is_adding {
      <NewNeighborhood today={@today} on.close={@is_adding = false}/>
    }
  </main>
}

view Fortnight(schedule: Schedule, today: Day) {
  live coming = List.filled_by(14, i => today + i)
  live water_days = @coming.filter(day => schedule.has_water(day)).map(day => words.date(day))

  <span class="fortnight" role="img" aria-label={locale.list(@water_days)}>
    for day in @coming {
      <span class.water={schedule.has_water(day)}>{locale.number(days.date(day).day)}</span>
    }
  </span>
}

view NewNeighborhood(today: Day, on.close) {
  var draft = Draft<Details>.blank().preset((edit new) => {
    new.rota.every_weeks.set(1)
    new.rota.counted_from.set(days.date(today))
  })

  <dialog.Dialog aria-label={translate("New neighborhood")} on.close={on.close()}>
    <form
      edits={edit @draft}
      key={1}
      on.submit={
        _ = await Server.neighborhoods.add(form)
        on.close()
      }
    >
      <h2>{translate("New neighborhood")}</h2>
      <NeighborhoodFields details={edit @draft} today={today}/>
      <footer>
        <button type="button" on.click={on.close()}>{translate("Cancel")}</button>
        <button class="primary">{translate("Add")}</button>
      </footer>
    </form>
  </dialog.Dialog>
}
