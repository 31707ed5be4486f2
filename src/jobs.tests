import tasks
import server/scenarios { TestClient }
import ../share/days { march }
import ./account { joined }
import ./main { play }
import ./people { plumber }
import ./requests { Opening, as_seen, opening }

with scenarios

fn sees_address(person: TestClient, id: Str) -> Bool {
  person.post_call(Server.requests.one(id)).contains("Olive")
    or person.post_call(Server.jobs.mine()).contains("Olive")
}

test "a plumber has the address only while she has the job" {
  play(() => {
    Opening { desk, huda, id, .. } = opening()
    (rana, lina) = (plumber("Rana"), plumber("Lina"))
    rana.send(Server.jobs.take_job(id))
    expect sees_address(rana, id) and not sees_address(lina, id)
    desk.send(Server.jobs.release(as_seen(desk, id)))
    lina.send(Server.jobs.take_job(id))
    expect sees_address(lina, id) and not sees_address(rana, id)
    lina.send(Server.jobs.finish(as_seen(lina, id)))
    expect not sees_address(lina, id) and sees_address(huda, id) and sees_address(desk, id)
  })
}

test "four plumbers race for one job, and one gets it and its address" {
  play(() => {
    id = opening().id
    crew = ["Rana", "Lina", "Maha", "Suha"].map(name => plumber(name))
    simulate(only: [], () => {
      replies = tasks.map_index(crew.size, i => crew[i].post_call(Server.jobs.take_job(id)))
      expect replies.count(reply => reply.status() == 200) == 1
      for i, reply in replies { expect sees_address(crew[i], id) == (reply.status() == 200) }
    })
  })
}

test "a job is taken once, even if the server crashes or its disk fails" {
  play(() => {
    Opening { huda, id, .. } = opening()
    same_call = plumber("Rana").with_header("idempotency-key", "k1")
    _ = simulate(() => same_call.post_call(Server.jobs.take_job(id)))
    same_call.send(Server.jobs.take_job(id))
    detail = huda.send(Server.requests.one(id))
    expect detail.summary.plumber == "Rana" and detail.history.size == 2
  })
}

test "a screen that's behind can't take a job from its new plumber" {
  play(() => {
    Opening { desk, id, .. } = opening()
    (rana, lina) = (plumber("Rana"), plumber("Lina"))
    rana.send(Server.jobs.take_job(id))
    as_ranas = as_seen(desk, id)
    rana.send(Server.jobs.release(as_ranas))
    lina.send(Server.jobs.take_job(id))
    expect desk.send(Server.jobs.release(as_ranas)) fails e and e.code == "changed_elsewhere"
    expect rana.send(Server.jobs.finish(as_ranas)) fails e and e.kind is :forbidden
    expect joined("Omar").send(Server.jobs.finish(as_ranas)) fails e and e.kind is :not_found
  })
}

test "a visit can't be in the past, or more than two weeks off" {
  play(() => {
    (id, rana) = (opening().id, plumber("Rana"))
    rana.send(Server.jobs.take_job(id))
    for day in [march(0), march(15)] {
      expect rana.send(Server.jobs.plan(as_seen(rana, id), day)) fails e and e.kind is :invalid
    }

    for day in [march(1), march(14)] { rana.send(Server.jobs.plan(as_seen(rana, id), day)) }
  })
}

test "a canceled job leaves the queue and its plumber, and comes back waiting if it's reopened" {
  play(() => {
    Opening { desk, huda, id, .. } = opening()
    rana = plumber("Rana")
    rana.send(Server.jobs.take_job(id))
    huda.send(Server.requests.cancel(as_seen(huda, id)))
    expect desk.send(Server.queue.list()).is_empty() and not sees_address(rana, id)
    expect rana.send(Server.jobs.finish(as_seen(rana, id))) fails e
      and e.message == "This request has been canceled."

    huda.send(Server.requests.reopen(as_seen(huda, id)))
    expect desk.send(Server.queue.list())[0].stage is :waiting and not sees_address(rana, id)
  })
}
