// Every request that the cooperative has had. Only the dispatcher can open this.
import calls
import locale
import messages { translate }
import extra/data_table { FilterOption, Query }
import ../../src/records
import ../../src/summary { Stage }
import ./badges { StageBadge }
import ./contact_card { PhoneNumber }
import ./layout { Refusal, Shell }
import ./words

view RecordsScreen() at "/records" in Shell {
  // A search may be for a name or a street, so it's kept out of the page's address.
  var query = Query {}
  live latest = Server.records.search(@query)
  live found = calls.keep_previous(@latest)
  live stages =
    Stage.all.map(stage => FilterOption { value: stage.name, label: words.stage(stage) })
  live columns = [
    data_table.column("number", translate("Request"), sortable: false, has_data: false),
    data_table.column("name", translate("Customer"), sortable: false, cell_class: "typed"),
    data_table.column("address", translate("Address"), sortable: false, cell_class: "typed"),
    data_table.column("reported_at", translate("Reported"), sortable: false),
    data_table.column("stage", translate("Status"), sortable: false, options: @stages),
  ]
  live table = data_table.table(
    @found.value?.rows,
    record => record.id,
    @columns,
    @query,
    server_total: @found.value?.total else 0,
    is_loading: @found.is_stale,
    on.query: @query = value,
  )

  // `found` keeps its addresses even once the server has stopped sending them.
  if @latest.failure is some(error) and error.kind is :forbidden {
    <Refusal error={error}/>
    return
  }

  <title>{translate("Records")}</title>
  <main class="flow">
    <header>
      <hgroup>
        <h1>{translate("Records")}</h1>
        <p>{translate("Find any request by its number, name, phone or address.")}</p>
      </hgroup>
    </header>
    <data_table.DataTable
      table={@table}
      label={translate("Records")}
      empty={translate("Nobody has reported a leak yet.")}
    >
      view cell(record, field) {
        match field {
          "number" => <div class="lines">
            <a class="row-link" href="/requests/{record.id}">{words.leak(record.leak)}</a>
            <small>{words.request_number(record.number)}</small>
          </div>
          "name" => <div class="lines">
            <bdi>{record.contact.name}</bdi>
            <small><PhoneNumber phone={record.contact.phone}/></small>
          </div>
          "address" => <div class="lines">
            <bdi>{record.contact.address}</bdi><small>{record.neighborhood}</small>
          </div>
          "reported_at" => "{locale.moment_date(record.reported_at, zone: words.jordan)}"
          else => <StageBadge stage={record.stage}/>
        }
      }
    </data_table.DataTable>
  </main>
}
