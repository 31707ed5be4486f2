import test_tabs { css }
import server/scenarios { kill, start, wait }
import ../share/tank { figures }
import ./helpers { Opening, joined, opening, plumber, report_leak }
import ./jobs
import ./main { play }
import ./queue
import ./requests

with scenarios

test "a plumber's correction counts from its own day, and moves the home up" with test_tabs {
  play(() => {
    Opening { desk, huda, marka, id } = opening()
    _ = report_leak(desk, marka, figures(1_000, 200, 300))
    rana = plumber("Rana")
    rana.send(Server.jobs.take_job(id))
    wait(24h)
    expect huda.send(Server.queue.place(id)) == 2

    tab = rana.open_tab("/requests/{id}")
    tab.click("Correct the figures")
    expect tab.value("Water left (liters)") == "1300"
    tab.type("Water left (liters)", "650")
    tab.type("Daily loss (liters)", "500")
    tab.click("Save")
    expect tab.texts(css(".figures dd")) == ["650 L", "200 L", "500 L", "2,000 L"]
    expect tab.is_visible("5 dry days") and tab.is_visible("Number 1 in the queue")
    expect tab.is_visible("Corrected by a plumber on Tue, Mar 2.")
    expect tab.texts(css(".history p")) == [
      "650 of 2,000 liters left, using 200 and losing 500 a day",
      "1,800 of 2,000 liters left, using 200 and losing 300 a day",
    ]
  })
}

test "one correction doesn't silently undo another" with test_tabs {
  play(() => {
    Opening { desk, huda, id, .. } = opening()
    (home, office) = (huda.open_tab("/requests/{id}"), desk.open_tab("/requests/{id}"))
    for (tab, typed) in [(home, "900"), (office, "1200")] {
      tab.click("Correct the figures")
      tab.type("Water left (liters)", typed)
    }

    office.click("Save")
    home.click("Save")
    expect home.screen().contains("while you were editing")
    expect huda.send(Server.requests.one(id)).summary.forecast.figures.water_left == 1_200
  })
}

test "a customer who is still typing when the job is taken is told whom to tell" with test_tabs {
  play(() => {
    Opening { huda, id, .. } = opening()
    tab = huda.open_tab("/requests/{id}")
    tab.click("Correct the figures")
    tab.type("Water left (liters)", "10")
    plumber("Rana").send(Server.jobs.take_job(id))
    wait(3s)
    tab.click("Save")
    expect tab.screen().contains("Give her or the dispatcher your new figures.")
  })
}

test "a plumber's figures for her own home count as a customer's until she takes the job" {
  play(() => {
    (rana, given, lower) = (plumber("Rana"), figures(900, 200, 100), figures(10, 200, 100))
    id = report_leak(rana, opening().marka, given)
    _ = rana.send(Server.corrections.correct(id, Edit.of(given, lower)))
    expect rana.send(Server.requests.one(id)).summary.estimated_by is :customer
    rana.send(Server.jobs.take_job(id))
    _ = rana.send(Server.corrections.correct(id, Edit.of(lower, given)))
    expect rana.send(Server.requests.one(id)).summary.estimated_by is :plumber
  })
}

test "a customer can replace corrected figures while no plumber has the job" {
  play(() => {
    Opening { desk, huda, id, .. } = opening()
    (corrected, worse) = (figures(1_800, 200, 100), figures(1_800, 200, 900))
    _ = desk.send(Server.corrections.correct(id, Edit.of(figures(1_800, 200, 300), corrected)))
    _ = huda.send(Server.corrections.correct(id, Edit.of(corrected, worse)))
    shown = desk.send(Server.requests.one(id)).summary
    expect shown.forecast.figures == worse and shown.estimated_by is :customer
  })
}

test "a customer's daily limit stops nobody else, outlasts a restart, and ends at 3 a.m." {
  set_time_limit(2m)
  play(() => {
    Opening { desk, huda, marka, .. } = opening()
    empty = figures(0, 200, 100)
    correcting = Server.corrections.correct(report_leak(huda, marka, empty), Edit.of(empty, empty))
    for _ in 0..48 { _ = huda.send(correcting) }  // Her two reports make 50.
    for _ in 0..51 { _ = desk.send(correcting) }
    _ = report_leak(joined("Omar"), marka, empty)

    kill()
    start([])
    wait(14h + 50m)
    expect huda.send(correcting) fails e and e.message.contains("too many changes")
    wait(10m)
    expect huda.send(correcting) == empty
  })
}

test "a customer mends their address, and their plumber gets the new one" with test_tabs {
  play(() => {
    Opening { huda, id, .. } = opening()
    rana = plumber("Rana")
    rana.send(Server.jobs.take_job(id))
    tab = huda.open_tab("/requests/{id}")
    tab.click("Change the details")
    tab.type("Address", "21 Olive Street")
    tab.click("Save")
    expect tab.is_visible("Contact details changed")
    expect rana.send(Server.jobs.mine())[0].contact?.address == "21 Olive Street"
  })
}
