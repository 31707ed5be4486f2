// The requests for the user's own home.
import icons { Icon }
import locale
import messages { translate }
import ../../src/requests
import ../../src/summary { Summary }
import ./badges { StageBadge }
import ./layout { Shell }
import ./outlook { has_forecast }
import ./progress { Progress }
import ./request_card { RequestCard }
import ./words

view MyRequestsScreen() at "/my-home" in Shell {
  live own = await Server.requests.mine()
  live current = @own.filter(it => has_forecast(it))
  live closed = @own.filter(it => not has_forecast(it))

  <title>{translate("My home")}</title>
  <main class="flow">
    <header>
      <hgroup>
        <h1>{translate("My home")}</h1>
        <p>{translate("We go first to the homes that face the most dry days.")}</p>
      </hgroup>
      <a class="button primary" href="/report">
        <Icon name={icons.plus}/>{translate("Report a leak")}
      </a>
    </header>
    if @current.is_empty() {
      <p class="empty">
        {translate("You have no open requests. If you're losing water, tell us.")}
      </p>
    } else {
      <ul class="cards">
        for request in @current {
          <RequestCard request={request}>
            <Progress request={request}/>
          </RequestCard>
        }
      </ul>
    }
    if not @closed.is_empty() {
      <h2>{translate("Earlier requests")}</h2>
      <ul class="list">
        for request in @closed { <ClosedRow request={request}/> }
      </ul>
    }
  </main>
}

view ClosedRow(request: Summary) {
  <li>
    <div>
      <a href="/requests/{request.id}">{words.leak(request.leak)}</a>
      <small>{locale.moment_date(request.reported_at, zone: words.jordan)}</small>
    </div>
    <StageBadge stage={request.stage}/>
  </li>
}
