// One request, for its customer, the plumbers and the dispatcher.
import ../../src/requests
import ./contact_card { ContactCard }
import ./figures_card { FiguresCard }
import ./history_list { HistoryList }
import ./job_bar { JobBar }
import ./layout { Shell }
import ./outlook { Outlook, WaterChart, has_forecast }
import ./tanker_card { TankerCard }
import ./words

view RequestScreen(id: Text) at "/requests/{id}" in Shell {
  live detail = await Server.requests.one(id)
  live request = @detail.summary

  <title>{words.request_number(@request.number)}</title>
  <main class="flow">
    <header>
      <hgroup>
        <h1>{words.leak(@request.leak)}</h1>
        <p>
          <a href="/water-days/{@request.neighborhood_id}">{@request.neighborhood}</a>
          " · {words.request_number(@request.number)}"
        </p>
      </hgroup>
    </header>
    <JobBar detail={@detail}/>
    <div class="two-panes">
      <div class="stack">
        if has_forecast(@request) {
          <div class="card stack">
            <Outlook forecast={@request.forecast} is_followed={@request.is_followed}/>
            <WaterChart
              forecast={@request.forecast}
              is_followed={@request.is_followed}
              booking={@request.booking}
              key={(@request.forecast.today, @request.forecast.next_water)}
            />
          </div>
          <TankerCard detail={@detail}/>
          <FiguresCard detail={@detail}/>
        } else {
          <HistoryList entries={@detail.history}/>
        }
      </div>
      <div class="stack">
        <ContactCard detail={@detail}/>
        if has_forecast(@request) { <HistoryList entries={@detail.history}/> }
      </div>
    </div>
  </main>
}
