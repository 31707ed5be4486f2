// Where a request stands, with a button for each thing that the server would let this person do.
import calls
import messages { translate }
import widgets/dialog
import ../../share/days { Day }
import ../../share/visits
import ../../src/jobs
import ../../src/requests { Detail }
import ../../src/summary { Summary }
import ./layout { SaveOrCancel }
import ./progress { Progress }
import ./words

table Say                       | text: Literal? {
  choice(day: Text, count: Int) | `{day}: {count, plural, =0 {no dry days} one {# dry day} other {# dry days}}`
}

Say is translated

pub view JobBar(detail: Detail) {
  live decision = calls.deciding_on(detail.version)
  var is_planning = false

  fn finish() {
    warning = translate("It leaves the queue, and its plumber no longer sees the address.")
    if await dialog.confirm(
      translate("Is the leak repaired?"),
      warning,
      accept: translate("Yes, it's repaired"),
    ) {
      await Server.jobs.finish(@decision.seen)
    }
  }

  fn release() {
    question = translate("Put this job back for another plumber?")
    if await dialog.confirm(question, accept: translate("Put it back")) {
      await Server.jobs.release(@decision.seen)
    }
  }

  fn cancel() {
    (accept, decline) = (translate("Cancel it"), translate("Keep it"))
    question = translate("Cancel this request?")
    if await dialog.confirm(question, accept: accept, decline: decline, is_destructive: true) {
      await Server.requests.cancel(@decision.seen)
    }
  }

  <div class="card row job-bar">
    <Progress request={detail.summary}/>
    <div class="row">
      if detail.allowed.has(:take_job) {
        <button class="primary" on.click={await Server.jobs.take_job(detail.summary.id)}>
          {translate("Take this job")}
        </button>
      }
      if detail.allowed.has(:finish) {
        <button class="primary" on.click={await finish()}>{translate("Mark repaired")}</button>
      }
      if detail.allowed.has(:plan) {
        <button on.click={@is_planning = true}>{translate("Plan the visit")}</button>
      }
      if detail.allowed.has(:release) {
        <button on.click={await release()}>{translate("Put back")}</button>
      }
      if detail.allowed.has(:cancel) {
        <button on.click={await cancel()}>{translate("Cancel the request")}</button>
      }
      if detail.allowed.has(:reopen) {
        <button on.click={await Server.requests.reopen(@decision.seen)}>
          {translate("It's still leaking")}
        </button>
      }
    </div>
    if @is_planning {
      <VisitDialog
        request={detail.summary}
        on.choose={await Server.jobs.plan(@decision.seen, value)}
        on.close={@is_planning = false}
      />
    }
  </div>
}

view VisitDialog(request: Summary, on.choose: Day, on.close) {
  live home = request.forecast

  fn choose(day: Day) {
    await on.choose(day)
    await on.close()
  }

  <dialog.Dialog aria-label={translate("The visit")} on.close={on.close()}>
    // allow(unchecked-edit): the call also takes the version that was seen, and refuses an old one.
    <form on.submit={await choose(form)}>
      <h2>{translate("Plan the visit")}</h2>
      <label>
        {translate("Day")}
        <select name="day" value={max(@home.today, request.visit else @home.today)}>
          for day in visits.possible_days(@home.today) {
            label = words.day(day, @home.today)
            // The forecast ends at the next water day.
            <option value={day}>
              {
                if day < @home.next_water {
                  say(:choice(label, @home.dry_days(day)))
                } else {
                  label
                }
              }
            </option>
          }
        </select>
      </label>
      <p class="muted">{translate("The customer will see the day that you choose.")}</p>
      <SaveOrCancel on.cancel={on.close()}/>
    </form>
  </dialog.Dialog>
}
