import tasks
import test_tabs { css }
import server/scenarios { TestClient, becomes_true, wait }
import ../share/days { march }
import ../share/tank { figures }
import ./helpers {
  Opening, as_seen, contact_at, invited, joined, opening, plumber, report_leak, set_water,
  take_and_repair,
}
import ./main { play }
import ./people
import ./requests

with scenarios

fn sees_address(person: TestClient, id: Str) -> Bool {
  person.post_call(Server.requests.one(id)).contains("Olive")
    or person.post_call(Server.jobs.mine()).contains("Olive")
}

test "a plumber has the address only while she has the job" {
  play(() => {
    Opening { desk, huda, id, .. } = opening()
    (rana, lina) = (plumber("Rana"), plumber("Lina"))
    rana.send(Server.jobs.take_job(id))
    expect sees_address(rana, id) and not sees_address(lina, id)
    desk.send(Server.jobs.release(as_seen(desk, id)))
    lina.send(Server.jobs.take_job(id))
    expect sees_address(lina, id) and not sees_address(rana, id)
    lina.send(Server.jobs.finish(as_seen(lina, id)))
    expect not sees_address(lina, id) and sees_address(huda, id) and sees_address(desk, id)
  })
}

test "four plumbers race for one job, and one gets it and its address" {
  play(() => {
    id = opening().id
    crew = ["Rana", "Lina", "Maha", "Suha"].map(name => plumber(name))
    simulate(only: [], () => {
      replies = tasks.map_index(crew.size, i => crew[i].post_call(Server.jobs.take_job(id)))
      expect replies.count(reply => reply.status() == 200) == 1
      for i, reply in replies { expect sees_address(crew[i], id) == (reply.status() == 200) }
    })
  })
}

test "a job is taken once, even if the server crashes or its disk fails" {
  play(() => {
    Opening { huda, id, .. } = opening()
    same_call = plumber("Rana").with_header("idempotency-key", "k1")
    _ = simulate(() => same_call.post_call(Server.jobs.take_job(id)))
    same_call.send(Server.jobs.take_job(id))
    detail = huda.send(Server.requests.one(id))
    expect detail.summary.plumber == "Rana" and detail.history.size == 2
  })
}

test "a screen that's behind can't take a job from its new plumber" {
  play(() => {
    Opening { desk, id, .. } = opening()
    (rana, lina) = (plumber("Rana"), plumber("Lina"))
    rana.send(Server.jobs.take_job(id))
    as_ranas = as_seen(desk, id)
    rana.send(Server.jobs.release(as_ranas))
    lina.send(Server.jobs.take_job(id))
    expect desk.send(Server.jobs.release(as_ranas)) fails e and e.code == "changed_elsewhere"
    expect rana.send(Server.jobs.finish(as_ranas)) fails e and e.kind is :forbidden
    expect joined("Omar").send(Server.jobs.finish(as_ranas)) fails e and e.kind is :not_found
  })
}

test "a visit can't be in the past, or more than two weeks off" {
  play(() => {
    (id, rana) = (opening().id, plumber("Rana"))
    rana.send(Server.jobs.take_job(id))
    for day in [march(0), march(15)] {
      expect rana.send(Server.jobs.plan(as_seen(rana, id), day)) fails e and e.kind is :invalid
    }

    for day in [march(1), march(14)] { rana.send(Server.jobs.plan(as_seen(rana, id), day)) }
  })
}

test "a canceled job leaves the queue and its plumber, and comes back waiting if it's reopened" {
  play(() => {
    Opening { desk, huda, id, .. } = opening()
    rana = plumber("Rana")
    rana.send(Server.jobs.take_job(id))
    huda.send(Server.requests.cancel(as_seen(huda, id)))
    expect desk.send(Server.queue.list()).is_empty() and not sees_address(rana, id)
    expect rana.send(Server.jobs.finish(as_seen(rana, id))) fails e
      and e.message == "This request has been canceled."

    huda.send(Server.requests.reopen(as_seen(huda, id)))
    expect desk.send(Server.queue.list())[0].stage is :waiting and not sees_address(rana, id)
  })
}

test "a plumber who leaves loses her jobs, and her colleague doesn't" {
  play(() => {
    Opening { desk, marka, id, .. } = opening()
    ((rana, rana_id), lina) = (invited("Rana", :plumber), plumber("Lina"))
    rana.send(Server.jobs.take_job(id))
    for taker in [copy rana, lina] {
      taker.send(Server.jobs.take_job(report_leak(desk, marka, figures(2_000, 100, 10))))
    }

    if each(true, false) {
      desk.send(Server.people.set_role(rana_id, :customer))
    } else {
      desk.send(Server.people.set_disabled(rana_id, true))
    }

    expect desk.send(Server.queue.list()).map(it => it.plumber else "nobody")
      == ["nobody", "nobody", "Lina"]
    expect not sees_address(rana, id)
  })
}

test "a plumber who is made a dispatcher just as she takes a job doesn't keep it" {
  play(() => {
    Opening { desk, id, .. } = opening()
    (rana, rana_id) = invited("Rana", :plumber)
    simulate(only: [], () => {
      replies = tasks.map_index(2, i => match i {
        0 => desk.post_call(Server.people.set_role(rana_id, :dispatcher))
        else => rana.post_call(Server.jobs.take_job(id))
      })

      expect replies[0].status() == 200
      expect desk.send(Server.requests.one(id)).summary.stage is :waiting
    })
  })
}

test "a plumber at her own home is named for her work, and not for her report" {
  play(() => {
    (marka, rana) = (opening().marka, plumber("Rana"))
    id = report_leak(rana, marka, figures(900, 200, 100))
    rana.send(Server.jobs.take_job(id))
    rana.send(Server.requests.cancel(as_seen(rana, id)))
    expect plumber("Lina").send(Server.requests.one(id)).history.map(it => it.by else "customer")
      == ["customer", "Rana", "customer"]
  })
}

// ## Through the page

test "a customer watches a plumber take, plan and finish the job, and reopens it" with test_tabs {
  play(() => {
    Opening { huda, id, .. } = opening()
    (home, van) = (huda.open_tab("/"), plumber("Rana").open_tab("/"))
    van.click("Leaking pipe")
    expect not van.received_text().contains("Olive")
    van.click("Take this job")
    expect van.is_visible("12 Olive Street")
    expect becomes_true(5s, () => home.is_visible("Rana has the job"))

    van.click("Plan the visit")
    van.type("Day", "Wed, Mar 3: 2 dry days")
    van.click("Save")
    expect becomes_true(5s, () => home.is_visible("Rana plans to come on Wed, Mar 3"))

    van.click("Mark repaired")
    van.click("Yes, it's repaired")
    expect not van.is_visible("12 Olive Street")
    expect becomes_true(5s, () => home.texts(css(".cards .progress p")) == ["Repaired"])

    home.visit("/requests/{id}")
    home.click("It's still leaking")
    expect home.texts(css(".history b"))
      == ["Reopened", "Repaired", "Visit planned for Wed, Mar 3", "Job taken", "Leak reported"]
    expect home.texts(css(".history bdi"))
      == ["The customer", "Rana", "Rana", "Rana", "The customer"]
  })
}

test "of two plumbers who both see a job as free, the slower is told that it's taken"
    with test_tabs {
  play(() => {
    page = "/requests/{opening().id}"
    (rana, lina) = (plumber("Rana").open_tab(page), plumber("Lina").open_tab(page))
    lina.set_network(:late_request(2s))
    lina.click("Take this job")
    rana.click("Take this job")
    expect becomes_true(9s, () => lina.is_visible("This job has already been taken."))
    expect becomes_true(9s, () => lina.is_visible("Rana has the job"))
    expect not lina.received_text().contains("Olive")
  })
}

test "a plumber whose reply is lost isn't told that her own job is taken" with test_tabs {
  play(() => {
    page = "/requests/{opening().id}"
    tab = plumber("Rana").open_tab(page)
    tab.set_network(:lost_reply(1))
    tab.click("Take this job")
    wait(45s)
    expect tab.is_visible("12 Olive Street") and not tab.screen().contains("already")
  })
}

test "a plumber's jobs are driest first, and one that's put back leaves her screen" with test_tabs {
  play(() => {
    Opening { desk, marka, id, .. } = opening()
    (rana, drier) =
      (plumber("Rana"), report_leak(desk, marka, figures(0, 200, 50), contact_at("4 Fig Lane")))
    tab = rana.open_tab("/my-jobs")
    expect tab.is_visible("You have no jobs now.")
    for job in [copy id, drier] { rana.send(Server.jobs.take_job(job)) }
    expect becomes_true(5s, () => tab.texts(css(".dry-days")) == ["6 dry days", "3 dry days"])
    expect tab.texts(css("address p:nth-child(2)")) == ["4 Fig Lane", "12 Olive Street"]

    office = desk.open_tab("/requests/{id}")
    office.click("Put back")
    office.click("Put it back")
    expect becomes_true(5s, () => not tab.screen().contains("Olive"))
  })
}

test "a visit that was missed says so, and the customer can give up" with test_tabs {
  play(() => {
    Opening { desk, huda, id, .. } = opening()
    rana = plumber("Rana")
    rana.send(Server.jobs.take_job(id))
    rana.send(Server.jobs.plan(as_seen(rana, id), march(1)))
    wait(24h)
    expect desk.open_tab("/").texts(css(".plumber small")) == ["Mon, Mar 1 (late)"]
    tab = huda.open_tab("/requests/{id}")
    expect tab.is_visible("Rana was due on Mon, Mar 1")
    tab.click("Cancel the request")
    tab.click("Cancel it")
    expect tab.texts(css(".job-bar p")) == ["Canceled"] and tab.count(css(".chart")) == 0
  })
}

test "a repaired home keeps its forecast until its next water, as the water days now stand"
    with test_tabs {
  play(() => {
    Opening { desk, marka, .. } = opening()
    omar = joined("Omar")
    id = report_leak(omar, marka, figures(1_000, 400, 100))
    take_and_repair(plumber("Rana"), id)
    expect omar.send(Server.queue.place(id)) is none

    var tab = omar.open_tab("/requests/{id}")
    expect tab.is_visible("4 dry days") and tab.count(css("select")) == 0
    expect tab.texts(css(".milestones dd")) == ["Repaired", "Wed, Mar 3", "Sun, Mar 7"]
    expect tab.texts(css(".advice"))
      == ["The leak is repaired, but the home needs a tanker, or to use less."]
    expect tab.is_visible("1,500 liters by Wed, Mar 3, lasting through Sat, Mar 6")
    expect tab.texts(css(".figures dd")) == ["900 L", "400 L", "0 L", "2,000 L"]
    expect tab.texts(css(".chart b")) == ["500", "100", "Dry", "Dry", "Dry", "Dry", "Water"]
    tab.close()

    wait(120h)
    tab = omar.open_tab("/")
    expect tab.is_visible("1 dry day") and tab.count(css(".list .badge")) == 0
    tab.close()

    wait(24h)
    tab = omar.open_tab("/")
    expect tab.texts(css(".list .badge")) == ["Repaired"] and tab.count(css(".cards")) == 0
    expect omar.open_tab("/requests/{id}").count(css(".chart")) == 0
    set_water(desk, marka, 7, false)
    expect becomes_true(5s, () => tab.is_visible("7 dry days"))
    tab.click("Leaking pipe")
    expect tab.is_visible("2,000 liters by today, lasting through Thu, Mar 11")
  })
}

test "a home that's reopened has leaked all along, until it's repaired again" {
  play(() => {
    (Opening { huda, id, .. }, rana) = (opening(), plumber("Rana"))
    reading = Server.requests.one(id)
    take_and_repair(rana, id)
    wait(48h)
    expect huda.send(reading).summary.forecast.figures == figures(1_100, 200, 0)
    huda.send(Server.requests.reopen(as_seen(huda, id)))
    expect huda.send(reading).summary.forecast.figures == figures(800, 200, 300)
    take_and_repair(rana, id)
    expect huda.send(reading).summary.forecast.figures == figures(500, 200, 0)
  })
}
