import test_tabs { css }
import server/scenarios { anonymous, kill, start, wait }
import ../share/days { march }
import ../share/tank { figures }
import ./helpers {
  Opening, add_ajloun, add_weekly, add_zarqa, as_seen, contact_at, dispatcher, fill_in_report,
  is_untranslated, joined, opening, plumber, report_leak, set_water,
}
import ./jobs
import ./main { play }
import ./request { Happening }

with scenarios

test "a request is seen whole by its customer and the dispatcher, in part by a plumber, and by nobody else" {
  play(() => {
    Opening { desk, huda, id, .. } = opening()
    reading = Server.requests.one(id)
    expect huda.send(reading).summary.forecast.deadline() == :repair_by(march(2))
    expect huda.send(reading).contact == contact_at("12 Olive Street")
    expect desk.send(reading).contact == contact_at("12 Olive Street")

    for_rana = plumber("Rana").post_call(reading)
    expect for_rana.contains("Marka")
    for secret in ["Olive", "Huda", "Khaled", "555 0101", "gate"] {
      expect not for_rana.contains(secret)
    }

    omar = joined("Omar")
    expect omar.send(reading) fails e and e.kind is :not_found
    expect omar.send(Server.requests.mine()).is_empty()
    expect anonymous().send(reading) fails e and e.kind is :signed_out
  })
}

test "a customer can have three requests open, and the dispatcher can enter any number" {
  play(() => {
    Opening { desk, huda, marka, id } = opening()
    some_figures = figures(900, 200, 100)
    for _ in 0..4 { _ = report_leak(desk, marka, some_figures) }
    for _ in 0..2 { _ = report_leak(huda, marka, some_figures) }
    expect report_leak(huda, marka, some_figures) fails e and e.message.contains("three open")
    expect huda.send(Server.requests.mine()).map(it => it.number) == [7, 6, 1]

    huda.send(Server.requests.cancel(as_seen(huda, id)))
    _ = report_leak(huda, marka, some_figures)
    expect huda.send(Server.requests.reopen(as_seen(huda, id))) fails e
      and e.message.contains("three open")
  })
}

test "a customer can't fill the records by reporting and canceling all day" {
  set_time_limit(2m)
  play(() => {
    (marka, omar) = (opening().marka, joined("Omar"))
    for _ in 0..25 {
      id = report_leak(omar, marka, figures(900, 200, 100))
      omar.send(Server.requests.cancel(as_seen(omar, id)))
    }

    expect report_leak(omar, marka, figures(900, 200, 100)) fails e
      and e.message.contains("too many changes")
  })
}

test "a request needs a neighborhood, which then can't be removed" {
  play(() => {
    Opening { desk, huda, marka, .. } = opening()
    expect report_leak(huda, "nowhere", figures(900, 200, 100)) fails e and e.kind is :not_found
    removing = Server.neighborhoods.remove(Seen.of(desk.send(Server.neighborhoods.one(marka))))
    expect desk.send(removing) fails e and e.message.contains("has requests")
  })
}

test "a report is saved once, even if it's sent again after the server is killed" {
  play(() => {
    Opening { huda, marka, .. } = opening()
    same_call = huda.with_header("idempotency-key", "k1")
    id = report_leak(same_call, marka, figures(900, 200, 100))
    kill()
    start([])
    expect report_leak(same_call, marka, figures(900, 200, 100)) == id
    expect huda.send(Server.requests.mine()).size == 2
    expect huda.send(Server.requests.one(id)).contact?.address == "12 Olive Street"
  })
}

test "the days of the estimate and of its last delivery are found from the history alone" {
  given = figures(900, 200, 100)
  oldest_first: List<Happening> = [
    :reported(given),
    :delivered(5),
    :corrected(given),
    :delivered(5),
    :delivered(5),
    :taken,
  ]
  entries = List.filled_by(6, day => {
    Entry { at: Moment.epoch() + 24h * day, by: none, what: oldest_first[day] }
  })

  expect dates_of_figures(entries[..2].reversed()) == (0, some(1))
  expect dates_of_figures(entries[..3].reversed()) == (2, none)
  expect dates_of_figures(entries.reversed()) == (2, some(4))
}

// ## Through the page

test "a request's page shows its forecast, and what a repair would do" with test_tabs {
  play(() => {
    Opening { huda, id, .. } = opening()
    tab = huda.open_tab("/requests/{id}")
    expect tab.is_visible("3 dry days")
    expect tab.texts(css(".milestones dd")) == ["Tomorrow", "Thu, Mar 4", "Sun, Mar 7"]
    expect tab.texts(css(".advice")) == [
      "A repair by Tue, Mar 2 prevents every dry day. Until Wed, Mar 3, one still saves at least a day.",
    ]
    expect tab.texts(css(".figures dd")) == ["1,800 L", "200 L", "300 L", "2,000 L"]
    expect tab.attribute(css(".tank .water"), "height") == "45"
    expect tab.texts(css(".chart b")) == ["1,300", "800", "300", "Dry", "Dry", "Dry", "Water"]
    expect tab.attribute(css(".chart li:first-child .level"), "style")?.contains("65%") == true
    expect tab.texts(css("address p"))
      == ["Umm Khaled", "12 Olive Street", "079 555 0101", "The blue gate"]
    expect tab.attribute(css(".chart li:nth-child(2) span[role=img]"), "aria-label") == "Repair by"
    expect tab.attribute("079 555 0101", "href") == "tel:0795550101"

    tab.type("Day of the repair", "If repaired on Tue, Mar 2")
    expect tab.texts(css(".chart b")) == ["1,300", "800", "600", "400", "200", "0", "Water"]
  })
}

test "the forecast moves on as days pass, and starts again after a water day" with test_tabs {
  play(() => {
    Opening { huda, id, .. } = opening()
    wait(48h)
    var tab = huda.open_tab("/requests/{id}")
    expect tab.texts(css(".milestones dd")) == ["At once", "Tomorrow", "Sun, Mar 7"]
    expect tab.texts(css(".advice")) == [
      "Every hour counts. Stopping the leak now, even by closing a valve, would leave no dry days.",
    ]
    tab.close()

    wait(72h)
    tab = huda.open_tab("/requests/{id}")
    expect tab.is_visible("1 dry day") and tab.is_visible("About 0 liters in the tank today")
    expect tab.has_text(css(".advice"), "The home needs a tanker")
    tab.close()

    wait(24h)
    tab = huda.open_tab("/requests/{id}")
    expect tab.texts(css(".chart b"))
      == ["Water", "1,500", "1,000", "500", "0", "Dry", "Dry", "Water"]
    tab.close()

    wait(48h)
    tab = huda.open_tab("/requests/{id}")
    expect tab.texts(css(".milestones dd")) == ["Today", "Fri, Mar 12", "Sun, Mar 14"]
    expect tab.texts(css(".source")) == [
      "Estimated by the customer on Mon, Mar 1. We count on the tank having filled on Sun, Mar 7.",
    ]
  })
}

test "a request's page shows the whole turn of water, and says when it ends" with test_tabs {
  play(() => {
    desk = dispatcher()
    zarqa = add_zarqa(desk)
    page = "/requests/{report_leak(desk, zarqa, figures(100, 200, 300))}"
    milestones: List<Text> = ["Fri, Mar 5", "Sun, Mar 7", "Mon, Mar 8"]
    var tab = desk.open_tab(page)
    expect tab.is_visible("1 dry day") and tab.texts(css(".milestones dd")) == milestones
    expect tab.texts(css(".chart b"))
      == ["Water", "Water", "1,500", "1,000", "500", "0", "Dry", "Water"]
    expect tab.has_text(css(".advice"), "This turn of water ends on Tue, Mar 2,")
    tab.close()

    wait(24h)
    tab = desk.open_tab(page)
    expect tab.is_visible("1 dry day") and tab.texts(css(".milestones dd")) == milestones
    expect tab.has_text(css(".advice"), "This turn of water ends today.")

    for day in 3..=7 { set_water(desk, zarqa, day, true) }

    wait(5s)
    expect tab.texts(css(".milestones dd")) == ["No deadline", "–", "Tomorrow"]
    expect tab.has_text(css(".advice"), "This turn of water goes on for at least seven more days.")
  })
}

test "the chart marks the last day to repair even if it has water" with test_tabs {
  play(() => {
    desk = dispatcher()
    tab = desk.open_tab("/requests/{report_leak(desk, add_zarqa(desk), figures(0, 300, 2_000))}")
    expect tab.count(css(".chart span[role=img]")) == 1
    expect tab.attribute(css(".chart li:nth-child(2) span[role=img]"), "aria-label") == "Repair by"
  })
}

test "a request's page shows its load, whatever visit is planned" with test_tabs {
  play(() => {
    (Opening { desk, marka, id, .. }, rana) = (opening(), plumber("Rana"))
    rana.send(Server.jobs.take_job(id))
    rana.send(Server.jobs.plan(as_seen(rana, id), march(1)))
    expect rana.open_tab("/requests/{id}").texts(css(".load"))
      == ["1,200 liters by Thu, Mar 4, lasting through Sat, Mar 6"]

    others = [
      (figures(0, 300, 0), "1,800 liters by today, lasting through Sat, Mar 6"),
      (figures(500, 300, 2_000), "A full tank won't last a day."),
      (figures(2_000, 200, 20), "No load is needed."),
    ]

    for (given, load) in others {
      tab = desk.open_tab("/requests/{report_leak(desk, marka, given)}")
      expect tab.texts(css(".load")) == [load]
    }
  })
}

test "a repair that would save no day says so" with test_tabs {
  play(() => {
    desk = dispatcher()
    tab = desk.open_tab("/requests/{report_leak(desk, add_ajloun(desk), figures(2_000, 300, 20))}")
    expect tab.is_visible("19 dry days")
    expect tab.texts(css(".milestones dd")) == ["Saves no day", "Sun, Mar 7", "Fri, Mar 26"]
  })
}

test "a customer sees the forecast while typing, and then follows the request" with test_tabs {
  play(() => {
    tab = joined("Omar").open_tab("/")
    expect tab.has_text(css("main"), "You have no open requests.")
    tab.click("Report a leak")
    expect tab.is_visible("The dispatcher hasn't added any neighborhoods yet.")
    _ = add_weekly(dispatcher(), "Marka", :sunday)
    wait(3s)

    fill_in_report(tab)
    milestones: List<Text> = ["Wed, Mar 3", "Fri, Mar 5", "Sun, Mar 7"]
    expect tab.is_visible("2 dry days") and tab.texts(css(".milestones dd")) == milestones
    tab.click("Send the request")
    expect tab.texts(css("address p")) == ["Omar", "4 Fig Lane", "078 555 0199"]

    tab.visit("/")
    expect tab.texts(css(".cards h2")) == ["Running toilet"]
    expect tab.is_visible("2 dry days") and tab.texts(css(".milestones dd")) == milestones
    expect tab.is_visible("Waiting for a plumber")
  })
}

test "figures that can't be right are explained, and what was typed stays" with test_tabs {
  play(() => {
    tab = opening().huda.open_tab("/report")
    mistakes = [
      ("Water left (liters)", "2001", "The water left can't be more than the tank holds."),
      ("Daily use (liters)", "0", "Enter from 1 to 100,000 liters."),
      ("Daily loss (liters)", "-5", "Enter from 0 to 100,000 liters."),
    ]

    for (field, typed, message) in mistakes {
      fill_in_report(tab)
      tab.type(field, typed)
      tab.click("Send the request")
      expect tab.has_text(css("main"), message) and tab.value("Address") == "4 Fig Lane"
    }
  })
}

test "a leak is reported once, whatever the network does" with test_tabs {
  play(() => {
    huda = opening().huda
    tab = huda.open_tab("/report")
    fill_in_report(tab)
    tab.set_network(each(:lost_request(1), :lost_reply(1), :repeat(5s)))
    tab.click("Send the request")
    wait(45s)
    expect huda.send(Server.requests.mine()).size == 2 and tab.address().starts_with("/requests/")
  })
}

test "a request and a refusal can be read in Arabic" with test_tabs {
  play(() => {
    Opening { huda, id, .. } = opening()
    tab = huda.open_tab("/requests/{id}")
    tab.click("العربية")
    expect tab.is_visible("3 أيام بلا ماء") and tab.texts(css(".milestones dd"))[0] == "غدًا"
    tab.visit("/requests/nothing")
    expect tab.is_visible("لم نجد هذا الطلب.")
  })
}

test "each screen that a customer may not open refuses her in Arabic" with test_tabs {
  play(() => {
    tab = joined("Huda").open_tab("/")
    tab.click("العربية")
    for page in ["/queue", "/my-jobs", "/records", "/people", "/tankers"] {
      tab.visit(page)
      expect tab.is_visible("إلى الصفحة الأولى")
      expect not is_untranslated(tab.texts(css("h1"))[0])
    }
  })
}
