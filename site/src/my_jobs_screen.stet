// A plumber's round: the jobs that she has taken, with their addresses.
import messages { translate }
import ../../src/jobs
import ./contact_card { ContactLines }
import ./layout { Shell }
import ./progress { Progress }
import ./request_card { RequestCard }

view MyJobsScreen() at "/my-jobs" in Shell {
  live own = await Server.jobs.mine()

  <title>{translate("My jobs")}</title>
  <main class="flow">
    <header>
      <hgroup><h1>{translate("My jobs")}</h1><p>{translate("Driest homes first")}</p></hgroup>
    </header>
    if @own.is_empty() {
      <div class="empty">
        <p>{translate("You have no jobs now.")}</p>
        <a class="button" href="/queue">{translate("Take one from the queue")}</a>
      </div>
    }
    <ul class="cards">
      for job in @own key job.summary.id {
        <RequestCard request={job.summary}>
          if job.contact is some(contact) { <ContactLines contact={contact}/> }
          <Progress request={job.summary}/>
        </RequestCard>
      }
    </ul>
  </main>
}
