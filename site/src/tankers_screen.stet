// The homes that need a tanker or have one booked, in the order that the server ranked them. Only
// the dispatcher can open this.
import fields
import locale
import messages { translate }
import extra/data_table
import ../../share/days { Day }
import ../../share/tanker
import ../../src/neighborhoods
import ../../src/summary { Summary }
import ../../src/tankers { Home }
import ./badges { DryDaysBadge }
import ./booking_lines { BookingLines }
import ./contact_card { PhoneLink }
import ./layout { Shell }
import ./words { Sentence }

data Row { address: Text, number: Text, neighborhood: Text, phone: Text, request: Summary }

Row is fields.Fields

fn Row.new(home: Home) -> Row {
  Row {
    address: home.contact.address,
    number: words.request_number(home.summary.number),
    neighborhood: home.summary.neighborhood,
    phone: home.contact.phone,
    request: home.summary,
  }
}

view TankersScreen() at "/tankers" in Shell {
  live today = await Server.neighborhoods.today()
  live homes = await Server.tankers.list()

  <title>{translate("Tankers")}</title>
  <main class="flow">
    <header>
      <hgroup><h1>{translate("Tankers")}</h1><p>{translate("Driest homes first")}</p></hgroup>
    </header>
    <BookedLiters homes={@homes} today={@today}/>
    <HomesTable homes={@homes}/>
  </main>
}

view BookedLiters(homes: List<Home>, today: Day) {
  live totals = tanker.liters_by_day(homes.filter_map(it => it.summary.booking))

  <h2>{translate("Liters booked")}</h2>
  if @totals.is_empty() {
    <p class="muted">{translate("No loads are booked.")}</p>
  } else {
    <dl class="stats">
      for total in @totals {
        <div>
          <dt class="date">{words.day(total.day, today)}</dt>
          <dd>{locale.number(total.liters)}</dd>
        </div>
      }
    </dl>
  }
}

view HomesTable(homes: List<Home>) {
  live rows = homes.map(home => Row(home))
  live columns = [
    data_table.column(
      "address",
      translate("Address"),
      sortable: false,
      cell_class: "typed",
      also_shows: ["number"],
    ),
    data_table.column(
      "neighborhood",
      translate("Neighborhood"),
      sortable: false,
      filter: true,
      cell_class: "typed",
    ),
    data_table.column("phone", translate("Phone"), sortable: false),
    data_table.column("dry_days", translate("Facing"), has_data: false),
    data_table.column("deadline", translate("Repair by"), has_data: false),
    data_table.column("load", translate("Load"), cell_class: "sentence", has_data: false),
    data_table.column("booking", translate("Booking"), cell_class: "sentence", has_data: false),
  ]
  live table = data_table.table(@rows, row => row.request.id, @columns)

  <data_table.DataTable
    class="in-pane tankers"
    table={@table}
    label={translate("Tankers")}
    empty={translate("No home needs a tanker now.")}
  >
    view cell(row, field) {
      home = row.request.forecast
      match field {
        "address" => <div class="lines">
          <a class="row-link" href="/requests/{row.request.id}"><bdi>{row.address}</bdi></a>
          <small class="request-number">{row.number}</small>
        </div>
        "phone" => <PhoneLink phone={row.phone}/>
        "dry_days" => <DryDaysBadge count={home.dry_days()}/>
        "deadline" => <span class="deadline date">
          {words.deadline(home, row.request.is_followed)}
        </span>
        "load" => <span class="load"><Sentence parts={words.need(home)}/></span>
        "booking" => <div class="lines">
          if row.request.booking is some(booking) {
            <BookingLines booking={booking} home={home} shows_dry_days={true}/>
          } else {
            <span class="booking muted">{translate("Not booked")}</span>
          }
        </div>
        else => "{@table.cell_text(row, field)}"
      }
    }
  </data_table.DataTable>
}
