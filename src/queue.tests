import test_tabs { css }
import server/scenarios { becomes_true, wait }
import ../share/days { march }
import ../share/tank { figures }
import ./helpers {
  Opening, add_ajloun, add_weekly, add_zarqa, as_seen, busy_monday, dispatcher, joined, numbers,
  opening, plumber, report_leak, set_water,
}
import ./jobs
import ./main { play }
import ./neighborhoods

with scenarios

test "a plumber sees the driest homes first, each with its last day to repair" with test_tabs {
  play(() => {
    _ = busy_monday()
    tab = plumber("Rana").open_tab("/")
    expect numbers(tab) == "4 1 5 2 6 3"
    expect tab.texts(css(".dry-days"))
      == ["5 dry days", "3 dry days", "3 dry days", "1 dry day", "No dry days", "No dry days"]
    expect tab.texts(css(".deadline"))
      == ["Right away", "Tomorrow", "Today", "Saves no day", "No deadline", "No deadline"]
    expect tab.texts(css(".saves")) == ["Going now saves 3 days", "Needs a tanker"]
    expect tab.texts(css(".next-water"))[2..4] == ["Sun, Mar 7", "Tomorrow"]
    expect tab.count(css(".strip i")) == 26 and tab.count(css(".strip .dry")) == 12
    expect tab.texts(css(".stats dd")) == ["1", "1", "6", "1,940"]

    tab.type("Search", "sahab")
    wait(1s)
    expect tab.texts(css(".place")) == ["4", "5"]
  })
}

test "an open queue reorders itself when a water day is canceled" with test_tabs {
  play(() => {
    desk = busy_monday().desk
    tab = plumber("Rana").open_tab("/queue")
    sahab = copy desk.send(Server.neighborhoods.list())[1].id
    set_water(desk, sahab, 2, false)
    expect becomes_true(5s, () => numbers(tab) == "2 6 4 1 5 3")
  })
}

test "an open queue reorders itself at midnight" with test_tabs {
  play(() => {
    desk = busy_monday().desk
    wait(11h + 59m)
    tab = desk.open_tab("/queue")
    expect numbers(tab) == "4 1 5 2 6 3"
    wait(70s)
    expect numbers(tab) == "4 2 1 5 3 6"
    expect tab.texts(css(".stats dd"))[..2] == ["1", "3"]
      and tab.count(css("small", text: "Filling today")) == 2
  })
}

test "a customer sees their own place, and not the queue" with test_tabs {
  play(() => {
    Opening { huda, id, .. } = busy_monday()
    expect huda.open_tab("/").is_visible("Number 2 in the queue")
    expect huda.send(Server.queue.list()) fails e and e.kind is :forbidden
    expect joined("Omar").send(Server.queue.place(id)) fails e and e.kind is :not_found
  })
}

test "an empty queue says so" with test_tabs {
  play(() => {
    expect dispatcher().open_tab("/").is_visible("No leaks are waiting to be repaired.")
  })
}

test "a visit that's planned too late is marked, and doesn't change the order" with test_tabs {
  play(() => {
    Opening { desk, huda, id, .. } = busy_monday()
    (rana, office, home) = (plumber("Rana"), desk.open_tab("/"), huda.open_tab("/"))
    rana.send(Server.jobs.take_job(id))
    rana.send(Server.jobs.plan(as_seen(rana, id), march(2)))
    expect becomes_true(5s, () => office.texts(css(".plumber small")) == ["Tomorrow"])
    expect numbers(office) == "4 1 5 2 6 3" and office.texts(css(".stats dd"))[2] == "5"
    expect not home.screen().contains("costs")

    rana.send(Server.jobs.plan(as_seen(rana, id), march(3)))
    expect becomes_true(5s, () => office.texts(css(".plumber small")) == ["Wed, Mar 3 (late)"])
    expect becomes_true(5s, () => home.is_visible("Waiting until then costs 2 dry days"))
  })
}

test "a visit that's put off is late if the repair is needed at once" with test_tabs {
  play(() => {
    (Opening { desk, huda, marka, .. }, rana) = (opening(), plumber("Rana"))
    burst = report_leak(huda, marka, figures(2_000, 200, 2_000))
    rana.send(Server.jobs.take_job(burst))
    rana.send(Server.jobs.plan(as_seen(rana, burst), march(1)))
    (office, home) = (desk.open_tab("/"), huda.open_tab("/"))
    expect office.texts(css(".deadline"))[0] == "At once"
    expect office.texts(css(".plumber small")) == ["Today"] and not home.screen().contains("costs")

    rana.send(Server.jobs.plan(as_seen(rana, burst), march(14)))
    wait(5s)
    expect office.texts(css(".plumber small")) == ["Sun, Mar 14 (late)"]
    expect home.is_visible("Waiting until then costs 6 dry days")
  })
}

test "two water days in a row don't hide a burst pipe" with test_tabs {
  play(() => {
    (desk, rana) = (opening().desk, plumber("Rana"))
    burst = report_leak(desk, add_zarqa(desk), figures(0, 300, 2_000))
    rana.send(Server.jobs.take_job(burst))
    rana.send(Server.jobs.plan(as_seen(rana, burst), march(2)))
    var office = desk.open_tab("/")
    expect office.texts(css(".dry-days")) == ["5 dry days", "3 dry days"]
    expect numbers(office) == "2 1" and office.texts(css(".deadline"))[0] == "Tomorrow"
    expect office.texts(css(".next-water"))[0] == "Mon, Mar 8"
    expect office.texts(css(".plumber small")) == ["Tomorrow"]

    rana.send(Server.jobs.plan(as_seen(rana, burst), march(3)))
    expect becomes_true(5s, () => office.texts(css(".plumber small")) == ["Wed, Mar 3 (late)"])
    office.close()

    wait(144h)
    office = desk.open_tab("/")
    expect numbers(office) == "1 2" and office.texts(css(".dry-days"))[1] == "1 dry day"
    expect office.texts(css(".next-water"))[1] == "Tomorrow"
  })
}

test "a tie goes to the tank that empties sooner after its own turn" {
  play(() => {
    desk = dispatcher()
    for place in [add_zarqa(desk), add_weekly(desk, "Sahab", :monday)] {
      _ = report_leak(desk, place, figures(500, 200, 50))
    }

    expect desk.send(Server.queue.list()).map(it => (it.number, it.forecast.dry_days()))
      == [(2, 0), (1, 0)]
  })
}

test "a repair that would save some dry days but not all is wanted right away" with test_tabs {
  play(() => {
    desk = dispatcher()
    id = report_leak(desk, add_weekly(desk, "Marka", :sunday), figures(500, 300, 2_000))
    _ = report_leak(desk, add_ajloun(desk), figures(2_000, 300, 20))
    tab = desk.open_tab("/queue")
    expect tab.texts(css(".deadline")) == ["Saves no day", "Right away"]
    expect tab.texts(css(".saves")) == ["Needs a tanker", "Going now saves 1 day"]
    tab.click("Tankers")
    expect tab.texts(css(".deadline")) == ["Saves no day", "Right away"]
    tab.visit("/requests/{id}")
    expect tab.texts(css(".milestones dd"))[0] == "Right away"
    tab.click("العربية")
    expect tab.texts(css(".milestones dd"))[0] == "في الحال"
  })
}
