// Every open request, in the order that the server ranked them. No column can be sorted, so that
// the driest homes are always at the top.
import fields
import icons { Icon }
import locale
import messages { translate }
import extra/data_table
import ../../share/days
import ../../share/forecast { Forecast }
import ../../src/account
import ../../src/neighborhoods
import ../../src/queue
import ../../src/summary { Summary }
import ./badges { DryDaysBadge, StageBadge }
import ./layout { Shell }
import ./tank_gauge { TankGauge }
import ./words

table Say           | text: Literal? {
  saves(count: Int) | `{count, plural, one {Going now saves # day} other {Going now saves # days}}`
  late(day: Text)   | `{day} (late)`
}

Say is translated

data Row {
  place: Int,
  leak: Text,
  number: Text,
  neighborhood: Text,
  plumber: Text,
  request: Summary,
}

Row is fields.Fields

fn Row.new(place: Int, request: Summary) -> Row {
  Row {
    place,
    leak: words.leak(request.leak),
    number: words.request_number(request.number),
    neighborhood: request.neighborhood,
    plumber: request.plumber else words.stage(:waiting),
    request,
  }
}

view QueueScreen() at "/queue" in Shell {
  live me = await Server.account.me()
  live today = await Server.neighborhoods.today()
  live ranked = await Server.queue.list()

  <title>{translate("Queue")}</title>
  <main class="flow queue">
    <header>
      <hgroup>
        <h1>{translate("Driest homes first")}</h1>
        <p>{locale.date(days.date(@today), :full)}</p>
      </hgroup>
      if @me.role is :dispatcher {
        <a class="button primary" href="/report">
          <Icon name={icons.phone}/>{translate("Enter a phone request")}
        </a>
      }
    </header>
    <Totals ranked={@ranked}/>
    <QueueTable ranked={@ranked}/>
  </main>
}

view Totals(ranked: List<Summary>) {
  live homes = ranked.map(it => it.forecast)

  <dl class="stats">
    <Total label={translate("Homes dry today")} count={@homes.count(it => it.is_dry(it.today))}/>
    <Total
      label={translate("To repair by tonight")}
      count={@homes.count(it => it.is_last_chance())}
    />
    <Total
      label={translate("Waiting for a plumber")}
      count={ranked.count(it => it.stage is :waiting)}
    />
    <Total
      label={translate("Liters lost a day")}
      count={@homes.sum(it => Int(it.figures.daily_loss))}
    />
  </dl>
}

view Total(label: Str, count: Int) {
  <div><dt>{label}</dt><dd>{locale.number(count)}</dd></div>
}

view QueueTable(ranked: List<Summary>) {
  live rows = List.filled_by(ranked.size, i => Row(i + 1, ranked[i]))
  live columns = [
    data_table.column("leak", translate("Request"), sortable: false, also_shows: ["number"]),
    data_table.column(
      "neighborhood",
      translate("Neighborhood"),
      sortable: false,
      filter: true,
      cell_class: "area-cell",
    ),
    data_table.column("dry_days", translate("Facing"), cell_class: "facing-cell", has_data: false),
    data_table.column("deadline", translate("Repair by"), has_data: false),
    data_table.column("next_water", translate("Next water"), has_data: false),
    data_table.column("plumber", translate("Plumber"), sortable: false, filter: true),
  ]
  live table = data_table.table(@rows, row => row.request.id, @columns)

  <data_table.DataTable
    table={@table}
    label={translate("Queue")}
    empty={translate("No leaks are waiting to be repaired.")}
  >
    view cell(row, field) {
      home = row.request.forecast
      match field {
        "leak" => <RequestCell row={row}/>
        "dry_days" => <DryDaysCell home={home}/>
        "deadline" => <DeadlineCell home={home}/>
        "next_water" => <NextWaterCell home={home}/>
        "plumber" => <PlumberCell request={row.request}/>
        else => "{@table.cell_text(row, field)}"
      }
    }
  </data_table.DataTable>
}

view RequestCell(row: Row) {
  <div class="request">
    <b class="place">{locale.number(row.place)}</b>
    <TankGauge figures={row.request.forecast.figures}/>
    <div class="lines">
      <a class="row-link" href="/requests/{row.request.id}">{row.leak}</a>
      <small>
        <span class="request-number">{row.number}</span>
        <span class="area">" · "<bdi>{row.neighborhood}</bdi></span>
      </small>
    </div>
  </div>
}

// The strip has a mark for each day until the water comes.
view DryDaysCell(home: Forecast) {
  <div class="lines">
    <DryDaysBadge count={home.dry_days()}/>
    <span class="strip" aria-hidden="true">
      for day in home.days() { <i class.dry={home.is_dry(day)}></i> }
    </span>
  </div>
}

view DeadlineCell(home: Forecast) {
  <div class="lines">
    <span
      class="deadline"
      class.badge={home.is_last_chance()}
      class.warning={home.is_last_chance()}
    >
      {words.deadline(home)}
    </span>
    match home.deadline() {
      :stop_now(saves, _) => <small class="saves">{say(:saves(saves))}</small>
      :saves_no_day => <small class="saves">{translate("Needs a tanker")}</small>
      :not_needed | :repair_by(_) => {}
    }
  </div>
}

view NextWaterCell(home: Forecast) {
  <div class="lines">
    <span class="next-water">{words.day(home.next_water, home.today)}</span>
    if home.fills_today() { <small>{translate("Filling today")}</small> }
  </div>
}

view PlumberCell(request: Summary) {
  live home = request.forecast

  <div class="lines plumber">
    if request.plumber is some(name) { <bdi>{name}</bdi> } else { <StageBadge stage={:waiting}/> }
    if request.visit is some(visit) {
      is_late = visit < @home.today or @home.cost_of_waiting(visit) > 0
      <small class.late={is_late}>
        {
          if is_late {
            say(:late(words.day(visit, @home.today)))
          } else {
            words.day(visit, @home.today)
          }
        }
      </small>
    }
  </div>
}
