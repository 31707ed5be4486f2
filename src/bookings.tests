// Booking a load, changing it and canceling it.
import test_tabs { css }
import server/scenarios { becomes_true, kill, start, wait }
import ../share/days { march }
import ../share/tank { figures }
import ../share/tanker { Booking, load }
import ./helpers {
  Opening, as_seen, book_load, bookings, numbers, opening, outlook, plumber, record_delivery,
  report_leak, take_and_repair,
}
import ./main { play }
import ./requests
import ./tankers
import ./jobs

with scenarios

test "a booking has to fit the tank and come before the next water, and changes no forecast" {
  play(() => {
    Opening { desk, huda, id, .. } = opening()
    for (liters, day) in [(1_200, 0), (1_200, 7), (2_001, 4)] {
      expect book_load(desk, id, liters, day) fails e and e.kind is :invalid
    }

    for person in [copy huda, plumber("Rana")] {
      expect book_load(person, id, 1_200, 4) fails e and e.kind is :forbidden
    }

    expect desk.send(Server.tankers.unbook(as_seen(desk, id))) fails e and e.kind is :forbidden
    for (liters, day) in [(1, 1), (2_000, 6)] { book_load(desk, id, liters, day) }
    expect huda.send(Server.requests.one(id)).summary.booking
      == Booking { liters: 2_000, day: march(6) }
    expect outlook(huda, id) == (1_800, 3, load(1_200, 4, 6))
  })
}

test "canceling a booking leaves the home's forecast and rank as they were" with test_tabs {
  play(() => {
    Opening { desk, marka, id, .. } = opening()
    _ = report_leak(desk, marka, figures(900, 200, 400))
    _ = report_leak(desk, marka, figures(1_800, 200, 200))
    book_load(desk, id, 1_200, 4)
    for is_canceled in [false, true] {
      if is_canceled { desk.send(Server.tankers.unbook(as_seen(desk, id))) }
      expect (desk.send(Server.requests.one(id)).summary.booking is none) == is_canceled
      expect outlook(desk, id) == (1_800, 3, load(1_200, 4, 6))
      for page in ["/queue", "/tankers"] {
        tab = desk.open_tab(page)
        expect numbers(tab) == "2 1 3" and tab.texts(css(".deadline"))[1] == "Tomorrow"
      }
    }
  })
}

test "a booking outlasts a repair, a reopening and a restart, and ends with its request" {
  play(() => {
    Opening { desk, huda, id, .. } = opening()
    book_load(desk, id, 1_200, 4)
    take_and_repair(plumber("Rana"), id)
    huda.send(Server.requests.reopen(as_seen(huda, id)))
    kill()
    start([])
    expect huda.send(Server.requests.mine())[0].booking == Booking { liters: 1_200, day: march(4) }
    huda.send(Server.requests.cancel(as_seen(huda, id)))
    huda.send(Server.requests.reopen(as_seen(huda, id)))
    expect huda.send(Server.requests.mine())[0].booking is none
  })
}

test "a booking that's sent from an old screen can't bring back a load that has come" {
  play(() => {
    Opening { desk, huda, id, .. } = opening()
    book_load(desk, id, 1_200, 4)
    moving = Server.tankers.book(as_seen(desk, id), Booking { liters: 1_200, day: march(3) })
    record_delivery(huda, id, 1_200)
    expect desk.send(moving) fails e and e.code == "changed_elsewhere"
  })
}

test "a screen from before the repair is told that it has changed, until the home isn't followed" {
  play(() => {
    (Opening { desk, id, .. }, rana) = (opening(), plumber("Rana"))
    rana.send(Server.jobs.take_job(id))
    old_screen = as_seen(desk, id)
    rana.send(Server.jobs.finish(as_seen(rana, id)))
    for_thursday = Server.tankers.book(old_screen, Booking { liters: 1_200, day: march(4) })
    expect desk.send(for_thursday) fails e and e.code == "changed_elsewhere"
    expect desk.send(Server.jobs.plan(old_screen, march(2))) fails e
      and e.message == "This leak has already been repaired."

    wait(144h)
    for_monday = Server.tankers.book(old_screen, Booking { liters: 1_200, day: march(8) })
    expect desk.send(for_monday) fails e and e.message == "This leak has already been repaired."
  })
}

test "the dispatcher books a load, moves it and cancels it, and the customer sees each step"
    with test_tabs {
  play(() => {
    Opening { desk, huda, id, .. } = opening()
    (home, office) = (huda.open_tab("/"), desk.open_tab("/requests/{id}"))
    expect office.is_visible("No tanker has been booked yet.")
    office.click("Book a load")
    expect office.value("Liters") == "1200" and office.value("Day of delivery") == "{march(4)}"
    expect office.texts(css("dialog option"))
      == ["Today", "Tomorrow", "Wed, Mar 3", "Thu, Mar 4", "Fri, Mar 5", "Sat, Mar 6"]
    office.type("Liters", "2001")
    office.click("Save")
    expect office.has_text(css("dialog"), "A load can't be more than the tank holds.")
    office.type("Liters", "1200")
    office.type("Day of delivery", "Fri, Mar 5")
    office.click("Save")
    expect becomes_true(5s, () => bookings(home) == ["1,200 liters booked for Fri, Mar 5 late"])

    office.click("Change the booking")
    expect office.value("Day of delivery") == "{march(5)}"
    office.type("Day of delivery", "Thu, Mar 4")
    office.click("Save")
    expect bookings(office) == ["1,200 liters booked for Thu, Mar 4"]
    expect office.is_visible("3 dry days")

    office.click("Cancel the booking")
    office.click("Cancel it")
    expect becomes_true(5s, () => bookings(home).is_empty())
    expect office.texts(css(".history b"))[..3] == [
      "Booking canceled: 1,200 liters on Thu, Mar 4",
      "Booking changed to 1,200 liters on Thu, Mar 4",
      "1,200 liters booked for Fri, Mar 5",
    ]
  })
}

test "a booking that was missed is late, and changing it starts from a day that's left"
    with test_tabs {
  play(() => {
    Opening { desk, id, .. } = opening()
    book_load(desk, id, 900, 1)
    wait(24h)
    tab = desk.open_tab("/requests/{id}")
    expect bookings(tab) == ["900 liters booked for Mon, Mar 1 late"]
    tab.click("Change the booking")
    tab.click("Save")
    expect bookings(tab) == ["900 liters booked for Thu, Mar 4"]
  })
}

test "a home with no load can still be booked one" with test_tabs {
  play(() => {
    Opening { desk, marka, .. } = opening()
    tab = desk.open_tab("/requests/{report_leak(desk, marka, figures(2_000, 200, 20))}")
    tab.click("Book a load")
    expect tab.value("Liters") == ""
    tab.type("Liters", "1")
    tab.click("Save")
    expect bookings(tab) == ["1 liter booked for Mon, Mar 1 not needed"]
  })
}
