import calls
import tasks
import test_tabs { BrowserTab, css }
import server/scenarios { becomes_true, kill, start, wait }
import ../share/days { march }
import ../share/tank { Figures, after_water, figures }
import ../share/tanker { Need, load }
import ./helpers {
  Opening, add_ajloun, add_weekly, as_seen, book_load, bookings, contact_at, dispatcher,
  is_untranslated, joined, numbers, on_tankers_page, opening, outlook, plumber, record_delivery,
  report_leak, set_water, take_and_repair,
}
import ./jobs
import ./main { play }
import ./neighborhoods { Details }
import ./queue
import ./requests

with scenarios

// ## Bookings

test "a booking has to fit the tank and come before the next water, and changes no forecast" {
  play(() => {
    Opening { desk, huda, id, .. } = opening()
    for (liters, day) in [(1_200, 0), (1_200, 7), (2_001, 4)] {
      expect book_load(desk, id, liters, day) fails e and e.kind is :invalid
    }

    for person in [copy huda, plumber("Rana")] {
      expect book_load(person, id, 1_200, 4) fails e and e.kind is :forbidden
    }

    expect desk.send(Server.tankers.unbook(as_seen(desk, id))) fails e and e.kind is :forbidden
    for (liters, day) in [(1, 1), (2_000, 6)] { book_load(desk, id, liters, day) }
    expect huda.send(Server.requests.one(id)).summary.booking
      == Booking { liters: 2_000, day: march(6) }
    expect outlook(huda, id) == (1_800, 3, load(1_200, 4, 6))
  })
}

test "a booking outlasts a repair, a reopening and a restart, and ends with its request" {
  play(() => {
    Opening { desk, huda, id, .. } = opening()
    book_load(desk, id, 1_200, 4)
    take_and_repair(plumber("Rana"), id)
    huda.send(Server.requests.reopen(as_seen(huda, id)))
    kill()
    start([])
    expect huda.send(Server.requests.mine())[0].booking == Booking { liters: 1_200, day: march(4) }
    huda.send(Server.requests.cancel(as_seen(huda, id)))
    huda.send(Server.requests.reopen(as_seen(huda, id)))
    expect huda.send(Server.requests.mine())[0].booking is none
  })
}

test "a booking that's sent from an old screen can't bring back a load that has come" {
  play(() => {
    Opening { desk, huda, id, .. } = opening()
    book_load(desk, id, 1_200, 4)
    moving = Server.tankers.book(as_seen(desk, id), Booking { liters: 1_200, day: march(3) })
    record_delivery(huda, id, 1_200)
    expect desk.send(moving) fails e and e.code == "changed_elsewhere"
  })
}

test "the dispatcher books a load, moves it and cancels it, and the customer sees each step"
    with test_tabs {
  play(() => {
    Opening { desk, huda, id, .. } = opening()
    (home, office) = (huda.open_tab("/"), desk.open_tab("/requests/{id}"))
    expect office.is_visible("No tanker has been booked yet.")
    office.click("Book a load")
    expect office.value("Liters") == "1200" and office.value("Day of delivery") == "{march(4)}"
    expect office.texts(css("dialog option"))
      == ["Today", "Tomorrow", "Wed, Mar 3", "Thu, Mar 4", "Fri, Mar 5", "Sat, Mar 6"]
    office.type("Liters", "2001")
    office.click("Save")
    expect office.has_text(css("dialog"), "A load can't be more than the tank holds.")
    office.type("Liters", "1200")
    office.type("Day of delivery", "Fri, Mar 5")
    office.click("Save")
    expect becomes_true(5s, () => bookings(home) == ["1,200 liters booked for Fri, Mar 5 late"])

    office.click("Change the booking")
    expect office.value("Day of delivery") == "{march(5)}"
    office.type("Day of delivery", "Thu, Mar 4")
    office.click("Save")
    expect bookings(office) == ["1,200 liters booked for Thu, Mar 4"]
    expect office.is_visible("3 dry days")

    office.click("Cancel the booking")
    office.click("Cancel it")
    expect becomes_true(5s, () => bookings(home).is_empty())
    expect office.texts(css(".history b"))[..3] == [
      "Booking canceled: 1,200 liters on Thu, Mar 4",
      "Booking changed to 1,200 liters on Thu, Mar 4",
      "1,200 liters booked for Fri, Mar 5",
    ]
  })
}

test "a booking that was missed is late, and changing it starts from a day that's left"
    with test_tabs {
  play(() => {
    Opening { desk, id, .. } = opening()
    book_load(desk, id, 900, 1)
    wait(24h)
    tab = desk.open_tab("/requests/{id}")
    expect bookings(tab) == ["900 liters booked for Mon, Mar 1 late"]
    tab.click("Change the booking")
    tab.click("Save")
    expect bookings(tab) == ["900 liters booked for Thu, Mar 4"]
  })
}

test "a home with no load can still be booked one" with test_tabs {
  play(() => {
    Opening { desk, marka, .. } = opening()
    tab = desk.open_tab("/requests/{report_leak(desk, marka, figures(2_000, 200, 20))}")
    tab.click("Book a load")
    expect tab.value("Liters") == ""
    tab.type("Liters", "1")
    tab.click("Save")
    expect bookings(tab) == ["1 liter booked for Mon, Mar 1 not needed"]
  })
}

// ## The Tankers page

test "the page has the homes in need, driest first, and the liters booked for each day"
    with test_tabs {
  play(() => {
    (Opening { desk, huda, marka, id: a }, rana) = (opening(), plumber("Rana"))
    _ = report_leak(desk, add_ajloun(desk), figures(2_000, 300, 20), contact_at("3 Castle Road"))
    c = report_leak(huda, marka, figures(1_000, 400, 100), contact_at("4 Fig Lane"))
    _ = report_leak(desk, marka, figures(2_000, 200, 20))
    take_and_repair(rana, c)
    tab = desk.open_tab("/")
    expect numbers(tab) == "2 1 4"
    tab.click("Tankers")
    expect numbers(tab) == "2 3 1" and tab.is_visible("No loads are booked.")

    book_load(desk, a, 1_200, 3)
    book_load(desk, c, 1_500, 3)
    expect becomes_true(5s, () => tab.texts(css(".stats :is(dt, dd)")) == ["Wed, Mar 3", "2,700"])
    expect tab.texts(css(".row-link")) == ["3 Castle Road", "4 Fig Lane", "12 Olive Street"]
    expect tab.texts(css(".deadline")) == ["Saves no day", "Repaired", "Tomorrow"]
    expect tab.texts(css("tbody tr:nth-child(2) > *"))[1..] == [
      "Marka",
      "079 555 0101",
      "4 dry days",
      "Repaired",
      "1,500 liters by Wed, Mar 3, lasting through Sat, Mar 6",
      "1,500 liters booked for Wed, Mar 3 Leaves no dry day",
    ]
    expect bookings(tab)[0] == "Not booked"

    huda.send(Server.requests.cancel(as_seen(huda, a)))
    expect becomes_true(5s, () => tab.texts(css(".stats dd")) == ["1,500"])
    expect numbers(tab) == "2 3"

    for person in [copy huda, copy rana] {
      expect person.send(Server.tankers.list()) fails e and e.kind is :forbidden
    }

    van = rana.open_tab("/requests/{c}")
    expect bookings(van) == ["1,500 liters booked for Wed, Mar 3"]
    expect not van.is_visible("Tankers") and van.count(css(".tanker button")) == 0
    expect not van.received_text().contains("Fig Lane")
  })
}

test "each date on the page stays on one line" with test_tabs {
  play(() => {
    Opening { desk, marka, id, .. } = opening()
    book_load(desk, id, 1_200, 3)
    book_load(desk, report_leak(desk, marka, figures(2_000, 200, 200)), 100, 5)
    book_load(desk, report_leak(desk, add_ajloun(desk), figures(2_000, 300, 20)), 1_840, 24)
    tab = desk.open_tab("/tankers?lang={each("en", "ar")}")
    for width in [320, 390, 800, 1_024, 1_280] {
      tab.resize(width, 900)
      dates = tab.bounding_boxes(css(".date"))
      expect dates.size == 17 and dates.all(it => it.height < 30.0)
      expect not tab.overflows_horizontally(css("html, .stats dt, td"))
    }
  })
}

const map_link = "https://www.google.com/maps/place/31%C2%B058'12.3%22N+35%C2%B059'01.2%22E/@31.9700833,35.9836667,17z"

// Whether each match can be seen without scrolling sideways, in a window that's this wide.
fn is_in_view(tab: BrowserTab, selector: Str, width: Int) -> Bool {
  table = tab.bounding_box(css("div:has(> table)"))
  (left, right) = (max(0.0, table.x), min(F64(width), table.x + table.width))
  tab.bounding_boxes(css(selector)).all(it => left <= it.x + 0.5 and it.x + it.width <= right + 0.5)
}

test "a long address pushes nothing out of view, here or in Records" with test_tabs {
  set_time_limit(2m)
  play(() => {
    Opening { desk, marka, id, .. } = opening()
    book_load(desk, id, 1_200, 4)
    for address in [Text(map_link), "w".repeat(300)] {
      _ = report_leak(desk, marka, figures(1_800, 200, 300), contact_at(address))
    }

    (page, parts) = each(("tankers", ".load, .booking, .leaves"), ("records", "tbody .badge"))
    tab = desk.open_tab("/{page}?lang={each("en", "ar")}")
    for width in [1_280, 960, 820, 770, 320] {
      tab.resize(width, 900)
      expect is_in_view(tab, parts, width)
      if page == "tankers" {
        expect tab.bounding_boxes(css(".date")).all(it => it.height < 30.0)
      }
    }
  })
}

test "all of each row is in view at any width, with the longest that each field allows"
    with test_tabs {
  set_time_limit(3m)
  play(() => {
    wait(24h * 245)  // Monday, November 1, since Jordan's name for that month is the longest.
    (desk, today) = (dispatcher(), march(1) + 245)
    for (i, word) in [(1, "W"), (2, "ش"), (3, "٥٥٥ ")] {
      rota = supply.Rota {
        weekdays: [:friday],
        every_weeks: 4,
        counted_from: days.date(today + 25),
      }

      text = word.repeat(30 / word.char_count())
      name = "{text.repeat(3)}{word.repeat(9 / word.char_count())}{i}"
      place = desk.send(Server.neighborhoods.add(Details { name, rota }))
      cistern = Figures {
        tank_size: 100_000,
        water_left: 90_000,
        daily_use: 500 * i,
        daily_loss: 4_000,
      }

      contact = Contact { name, phone: text, address: text.repeat(10) }
      id = report_leak(desk, place, cistern, contact, leak: :heater, checked_on: none)
      book_load(desk, id, 10_000, 245 + 24)
    }

    desk.open_tab("/", browser: "office").close()  // This signs that browser in.
    tab = test_tabs.open_blank_tab(browser: "office")
    tab.set_language(each("en-US", "ar-JO"))
    tab.visit(each("/tankers", "/records"))
    for width in [
      320, 390, 640, 768, 769, 800, 820, 850, 880, 920, 960, 1_087, 1_088, 1_280, 1_920,
    ] {
      tab.resize(width, 900)
      expect (width, is_in_view(tab, "tbody *", width)) == (width, true)
      expect not tab.overflows_horizontally(css("html, div:has(> table), tbody :is(th, td)"))
    }
  })
}

test "a repaired home with an empty tank is on the page until its water is delivered"
    with test_tabs {
  play(() => {
    (desk, huda) = (dispatcher(), joined("Huda"))
    id = report_leak(huda, add_weekly(desk, "Marka", :sunday), figures(500, 300, 2_000))
    tab = desk.open_tab("/tankers")
    expect tab.texts(css(".load")) == ["A full tank won't last a day."]
    take_and_repair(plumber("Rana"), id)
    wait(5s)
    expect tab.texts(css(".load")) == ["1,800 liters by today, lasting through Sat, Mar 6"]
    expect desk.send(Server.queue.list()).is_empty() and on_tankers_page(desk) == [(1, 6)]
    record_delivery(huda, id, 1_800)
    expect becomes_true(5s, () => tab.is_visible("No home needs a tanker now."))
  })
}

test "a repair that would save some dry days but not all is wanted right away" with test_tabs {
  play(() => {
    desk = dispatcher()
    id = report_leak(desk, add_weekly(desk, "Marka", :sunday), figures(500, 300, 2_000))
    _ = report_leak(desk, add_ajloun(desk), figures(2_000, 300, 20))
    tab = desk.open_tab("/queue")
    expect tab.texts(css(".deadline")) == ["Saves no day", "Right away"]
    expect tab.texts(css(".saves")) == ["Needs a tanker", "Going now saves 1 day"]
    tab.click("Tankers")
    expect tab.texts(css(".deadline")) == ["Saves no day", "Right away"]
    tab.visit("/requests/{id}")
    expect tab.texts(css(".milestones dd"))[0] == "Right away"
    tab.click("العربية")
    expect tab.texts(css(".milestones dd"))[0] == "في الحال"
  })
}

test "a booking keeps a repaired home on the page, even past its next water" with test_tabs {
  play(() => {
    Opening { desk, huda, id, .. } = opening()
    book_load(desk, id, 1_200, 4)
    wait(24h)
    take_and_repair(plumber("Rana"), id)
    expect outlook(huda, id) == (1_000, 0, Need.no_load)
    not_needed: List<Text> = ["1,200 liters booked for Thu, Mar 4 not needed"]
    var tab = huda.open_tab("/")
    expect bookings(tab) == not_needed
    tab.close()

    wait(120h)
    tab = desk.open_tab("/tankers")
    expect bookings(tab) == not_needed and tab.texts(css(".stats dt")) == ["Thu, Mar 4"]
    tab.click("12 Olive Street")
    tab.click("Cancel the booking")
    tab.click("Cancel it")
    expect tab.count(css(".tanker")) == 0 and on_tankers_page(desk).is_empty()
    expect not huda.send(Server.requests.mine())[0].is_followed
  })
}

test "a repaired home leaves the page on its water day, and is back if that's canceled" {
  play(() => {
    desk = dispatcher()
    marka = add_weekly(desk, "Marka", :sunday)
    id = report_leak(desk, marka, figures(1_000, 400, 100))
    take_and_repair(plumber("Rana"), id)
    wait(120h)
    expect on_tankers_page(desk) == [(1, 1)]
    wait(24h)
    expect on_tankers_page(desk).is_empty()
    expect record_delivery(desk, id, 100) fails e and e.kind is :forbidden
    set_water(desk, marka, 7, false)
    expect on_tankers_page(desk) == [(1, 7)] and outlook(desk, id).2 == load(2_000, 7, 11)
  })
}

test "the page, a booking and a delivery can be read in Arabic" with test_tabs {
  play(() => {
    Opening { desk, id, .. } = opening()
    record_delivery(desk, id, 1)
    book_load(desk, id, 1_200, 5)
    tab = desk.open_tab("/tankers")
    tab.click("العربية")
    var shown = tab.texts(css("h1, h2, thead, .stats, .load, .booking"))
    tab.click("12 Olive Street")
    shown.append(tab.texts(css(".tanker, .source, .history b")))
    expect shown.size == 11 and not is_untranslated(shown.join(" "))
  })
}

// ## What a booked load will do

fn leaves(tab: BrowserTab) -> List<Text> { tab.texts(css(".leaves")) }

fn evenings(tab: BrowserTab) -> Text { tab.texts(css(".chart b")).join(" ") }

const with_booked_load = "With the booked load"

test "everyone who sees a request sees what its booking leaves, whatever visit is planned"
    with test_tabs {
  play(() => {
    (Opening { desk, huda, id, .. }, rana, lina) = (opening(), plumber("Rana"), plumber("Lina"))
    rana.send(Server.jobs.take_job(id))
    rana.send(Server.jobs.plan(as_seen(rana, id), march(1)))
    tabs = [copy desk, huda, rana, lina].map(it => it.open_tab("/requests/{id}"))
    expect tabs.all(tab => leaves(tab).is_empty() and not tab.is_visible(with_booked_load))

    book_load(desk, id, 1_200, 4)
    expect becomes_true(5s, () => tabs.all(tab => leaves(tab) == ["Leaves no dry day"]))
    for tab in tabs {
      expect not tab.is_checked(with_booked_load)
        and evenings(tab) == "1,300 800 300 Dry Dry Dry Water"
      tab.click(with_booked_load)
      expect evenings(tab) == "1,300 800 300 1,000 500 0 Water" and tab.is_visible("3 dry days")
    }

    book_load(desk, id, 1_199, 4)
    wait(5s)
    for tab in tabs {
      expect leaves(tab) == ["Leaves 1 dry day, from Sat, Mar 6"]
      expect evenings(tab) == "1,300 800 300 999 499 Dry Water"
      tab.click(with_booked_load)
      expect evenings(tab) == "1,300 800 300 Dry Dry Dry Water"
    }
  })
}

test "the Tankers page says what each booking leaves, and still ranks by the dry days faced"
    with test_tabs {
  play(() => {
    Opening { desk, id: a, .. } = opening()
    b = report_leak(desk, add_ajloun(desk), figures(2_000, 300, 20))
    book_load(desk, a, 1_200, 5)
    book_load(desk, b, 1_840, 7)
    tab = desk.open_tab("/tankers")
    expect leaves(tab)
      == ["Leaves 13 dry days, from Sat, Mar 13", "Leaves 1 dry day, from Thu, Mar 4"]
    expect bookings(tab)
      == ["1,840 liters booked for Sun, Mar 7", "1,200 liters booked for Fri, Mar 5 late"]
    expect tab.texts(css(".dry-days")) == ["19 dry days", "3 dry days"]
    expect tab.texts(css(".load"))[0] == "1,840 liters by Sun, Mar 7, lasting through Fri, Mar 12"
  })
}

test "a booking has its line and box on its own day, and neither once it's been missed"
    with test_tabs {
  play(() => {
    Opening { desk, id, .. } = opening()
    book_load(desk, id, 1_200, 4)
    wait(83h + 59m)
    tabs = [desk.open_tab("/requests/{id}"), desk.open_tab("/tankers")]
    for tab in tabs { expect leaves(tab) == ["Leaves no dry day"] }
    tabs[0].click(with_booked_load)
    expect evenings(tabs[0]) == "1,000 500 0 Water"
    wait(70s)
    expect evenings(tabs[0]) == "Dry Dry Water" and not tabs[0].is_visible(with_booked_load)
    for tab in tabs {
      expect bookings(tab) == ["1,200 liters booked for Thu, Mar 4 late"] and leaves(tab).is_empty()
    }
  })
}

test "a booking that now falls on or after the next water adds nothing" with test_tabs {
  play(() => {
    Opening { desk, marka, id, .. } = opening()
    book_load(desk, id, 2_000, each(5, 6))
    set_water(desk, marka, 5, true)
    tab = desk.open_tab("/requests/{id}")
    expect tab.is_visible("1 dry day") and leaves(tab) == ["Leaves 1 dry day, from Thu, Mar 4"]
    tab.click(with_booked_load)
    expect evenings(tab) == "1,300 800 300 Dry Water"
  })
}

test "a late load doesn't make up for the dry day before it" with test_tabs {
  play(() => {
    Opening { desk, huda, id, .. } = opening()
    book_load(desk, id, 1_200, 5)
    tab = huda.open_tab("/requests/{id}")
    tab.click(with_booked_load)
    expect bookings(tab) == ["1,200 liters booked for Fri, Mar 5 late"]
    expect leaves(tab) == ["Leaves 1 dry day, from Thu, Mar 4"]
    expect evenings(tab) == "1,300 800 300 Dry 700 200 Water"
  })
}

test "the box works together with a repair's day, which doesn't change the line" with test_tabs {
  play(() => {
    Opening { desk, huda, id, .. } = opening()
    book_load(desk, id, 500, 4)
    tab = huda.open_tab("/requests/{id}")
    expect bookings(tab) == ["500 liters booked for Thu, Mar 4"]
    tab.click(with_booked_load)
    expect evenings(tab) == "1,300 800 300 300 Dry Dry Water"
    tab.type("Day of the repair", "If repaired on Wed, Mar 3")
    expect evenings(tab) == "1,300 800 300 600 400 200 Water"
    expect leaves(tab) == ["Leaves 2 dry days, from Fri, Mar 5"]
  })
}

test "a load that comes after today's water is in tomorrow's tank" with test_tabs {
  play(() => {
    desk = dispatcher()
    id = report_leak(desk, add_weekly(desk, "Sahab", :monday), after_water(500, 200, 50))
    book_load(desk, id, 1_000, 1)
    tab = desk.open_tab("/requests/{id}")
    expect tab.is_visible("4 dry days") and leaves(tab) == ["Leaves no dry day"]
    tab.click(with_booked_load)
    expect evenings(tab) == "Water 1,250 1,000 750 500 250 0 Water"
  })
}

test "the box starts unchecked each time that it appears" with test_tabs {
  play(() => {
    Opening { desk, huda, id, .. } = opening()
    book_load(desk, id, 1_200, 4)
    tab = huda.open_tab("/requests/{id}")
    tab.click(with_booked_load)
    match each("reload", "link", "new booking") {
      "reload" => tab.reload()
      "link" => {
        tab.click("My home")
        tab.click("Leaking pipe")
      }
      else => {
        record_delivery(huda, id, 100)
        wait(5s)
        expect not tab.is_visible(with_booked_load)
          and evenings(tab) == "1,400 900 400 Dry Dry Dry Water"
        book_load(desk, id, 1_100, 4)
      }
    }

    wait(5s)
    expect not tab.is_checked(with_booked_load) and evenings(tab).ends_with("Dry Dry Dry Water")
  })
}

fn form_says(tab: BrowserTab) -> List<Text> { tab.texts(css("dialog .leaves")) }

test "the form says what its load would leave, and neither it nor the box saves anything"
    with test_tabs {
  play(() => {
    Opening { desk, huda, marka, .. } = opening()
    id = report_leak(huda, marka, figures(1_000, 400, 100))
    take_and_repair(plumber("Rana"), id)
    book_load(desk, id, 1_000, 3)
    (detail, homes) = (desk.send(Server.requests.one(id)), desk.send(Server.tankers.list()))
    queued = desk.send(Server.queue.list())

    tab = desk.open_tab("/requests/{id}")
    tab.click(with_booked_load)
    expect evenings(tab) == "500 100 700 300 Dry Dry Water"
    tab.click("Change the booking")
    expect form_says(tab) == ["Leaves 2 dry days, from Fri, Mar 5"]
    tab.type("Liters", "1,500")
    expect form_says(tab) == ["Leaves no dry day"]
    tab.type("Day of delivery", "Thu, Mar 4")
    expect form_says(tab) == ["Leaves 1 dry day, from Wed, Mar 3"]
    tab.type("Liters", "0")
    expect form_says(tab).is_empty()
    tab.click("Cancel")
    wait(5s)

    expect leaves(tab) == ["Leaves 2 dry days, from Fri, Mar 5"]
    expect evenings(tab) == "500 100 700 300 Dry Dry Water"
    expect desk.send(Server.requests.one(id)) == detail
    expect desk.send(Server.tankers.list()) == homes and desk.send(Server.queue.list()) == queued
    tab.click("Change the booking")
    expect tab.value("Liters") == "1000"
      and form_says(tab) == ["Leaves 2 dry days, from Fri, Mar 5"]
  })
}

test "the form has a line just for what would be saved, and it's the one that the booking gets"
    with test_tabs {
  play(() => {
    Opening { desk, id, .. } = opening()
    tab = desk.open_tab("/requests/{id}")
    tab.click("Book a load")
    expect form_says(tab) == ["Leaves no dry day"]
    for refused in ["", "0", "-5", "12.5", "lots", "2001", "100001"] {
      tab.type("Liters", "1200")
      tab.type("Liters", refused)
      expect form_says(tab).is_empty()
      tab.click("Save")
      expect tab.value("Liters") == refused and bookings(tab).is_empty()
    }

    tab.type("Liters", "0")
    tab.click("Save")
    expect tab.has_text(css("dialog"), "Enter from 1 to 100,000 liters.")
    tab.type("Liters", "2000")
    expect form_says(tab) == ["Leaves no dry day"]
    tab.type("Liters", " 1,199 ")
    expect form_says(tab) == ["Leaves 1 dry day, from Sat, Mar 6"]
    tab.click("Save")
    expect bookings(tab) == ["1,199 liters booked for Thu, Mar 4"]
    expect leaves(tab) == ["Leaves 1 dry day, from Sat, Mar 6"]
  })
}

test "an open form's line follows the figures, and goes once its day has passed" with test_tabs {
  play(() => {
    Opening { desk, huda, id, .. } = opening()
    wait(11h + 59m)
    tab = desk.open_tab("/requests/{id}")
    tab.click("Book a load")
    record_delivery(huda, id, 200)
    wait(5s)
    expect tab.value("Liters") == "1000" and tab.value("Day of delivery") == "{march(5)}"
    expect form_says(tab) == ["Leaves no dry day"]
    tab.type("Day of delivery", "Today")
    expect form_says(tab) == ["Leaves 2 dry days, from Fri, Mar 5"]
    wait(70s)
    expect form_says(tab).is_empty()
    tab.click("Save")
    expect tab.has_text(css("dialog"), "Choose one of the options.") and bookings(tab).is_empty()

    // What she has typed stays, whatever the home then needs.
    tab.type("Day of delivery", "Thu, Mar 4")
    tab.type("Liters", "500")
    expect form_says(tab) == ["Leaves 1 dry day, from Sat, Mar 6"]
    record_delivery(huda, id, 500)
    wait(5s)
    expect tab.value("Liters") == "500" and tab.value("Day of delivery") == "{march(4)}"
    expect form_says(tab) == ["Leaves no dry day"]
  })
}

test "the line, the box and the form are in Arabic, and the form reads Arabic digits"
    with test_tabs {
  play(() => {
    Opening { desk, id, .. } = opening()
    book_load(desk, id, 500, 4)
    tab = desk.open_tab("/requests/{id}?lang=ar")
    expect leaves(tab) == ["يبقى معه يومان بلا ماء، بدءًا من الجمعة 5 مارس"]
    tab.click("مع الحمولة المحجوزة")
    tab.click("تعديل الحجز")
    tab.type("اللترات", "١٢٠٠")
    expect form_says(tab) == ["لا يبقى معه أي يوم بلا ماء"]
  })
}
