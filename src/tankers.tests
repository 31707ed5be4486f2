import calls
import tasks
import test_tabs { BrowserTab, css }
import server/scenarios { becomes_true, wait }
import ../share/days { march }
import ../share/tank { Figures, figures }
import ../share/tanker { Need, load }
import ./helpers {
  Opening, add_ajloun, add_weekly, as_seen, book_load, bookings, contact_at, dispatcher,
  is_untranslated, joined, numbers, on_tankers_page, opening, outlook, plumber, record_delivery,
  report_leak, set_water, take_and_repair,
}
import ./main { play }
import ./neighborhoods { Details }
import ./queue
import ./requests

with scenarios

// ## The Tankers page

test "the page has the homes in need, driest first, and the liters booked for each day"
    with test_tabs {
  play(() => {
    (Opening { desk, huda, marka, id: a }, rana) = (opening(), plumber("Rana"))
    _ = report_leak(desk, add_ajloun(desk), figures(2_000, 300, 20), contact_at("3 Castle Road"))
    c = report_leak(huda, marka, figures(1_000, 400, 100), contact_at("4 Fig Lane"))
    _ = report_leak(desk, marka, figures(2_000, 200, 20))
    take_and_repair(rana, c)
    tab = desk.open_tab("/")
    expect numbers(tab) == "2 1 4"
    tab.click("Tankers")
    expect numbers(tab) == "2 3 1" and tab.is_visible("No loads are booked.")

    book_load(desk, a, 1_200, 3)
    book_load(desk, c, 1_500, 3)
    expect becomes_true(5s, () => tab.texts(css(".stats :is(dt, dd)")) == ["Wed, Mar 3", "2,700"])
    expect tab.texts(css(".row-link")) == ["3 Castle Road", "4 Fig Lane", "12 Olive Street"]
    expect tab.texts(css(".deadline")) == ["Saves no day", "Repaired", "Tomorrow"]
    expect tab.texts(css("tbody tr:nth-child(2) > *"))[1..] == [
      "Marka",
      "079 555 0101",
      "4 dry days",
      "Repaired",
      "1,500 liters by Wed, Mar 3, lasting through Sat, Mar 6",
      "1,500 liters booked for Wed, Mar 3 Leaves no dry day",
    ]
    expect bookings(tab)[0] == "Not booked"

    huda.send(Server.requests.cancel(as_seen(huda, a)))
    expect becomes_true(5s, () => tab.texts(css(".stats dd")) == ["1,500"])
    expect numbers(tab) == "2 3"

    for person in [copy huda, copy rana] {
      expect person.send(Server.tankers.list()) fails e and e.kind is :forbidden
    }

    van = rana.open_tab("/requests/{c}")
    expect bookings(van) == ["1,500 liters booked for Wed, Mar 3"]
    expect not van.is_visible("Tankers") and van.count(css(".tanker button")) == 0
    expect not van.received_text().contains("Fig Lane")
  })
}

test "each date on the page stays on one line" with test_tabs {
  play(() => {
    Opening { desk, marka, id, .. } = opening()
    book_load(desk, id, 1_200, 3)
    book_load(desk, report_leak(desk, marka, figures(2_000, 200, 200)), 100, 5)
    book_load(desk, report_leak(desk, add_ajloun(desk), figures(2_000, 300, 20)), 1_840, 24)
    tab = desk.open_tab("/tankers?lang={each("en", "ar")}")
    for width in [320, 390, 800, 1_024, 1_280] {
      tab.resize(width, 900)
      dates = tab.bounding_boxes(css(".date"))
      expect dates.size == 17 and dates.all(it => it.height < 30.0)
      expect not tab.overflows_horizontally(css("html, .stats dt, td"))
    }
  })
}

const map_link = "https://www.google.com/maps/place/31%C2%B058'12.3%22N+35%C2%B059'01.2%22E/@31.9700833,35.9836667,17z"

// Whether each match can be seen without scrolling sideways, in a window that's this wide.
fn is_in_view(tab: BrowserTab, selector: Str, width: Int) -> Bool {
  table = tab.bounding_box(css("div:has(> table)"))
  (left, right) = (max(0.0, table.x), min(F64(width), table.x + table.width))
  tab.bounding_boxes(css(selector)).all(it => left <= it.x + 0.5 and it.x + it.width <= right + 0.5)
}

test "a long address pushes nothing out of view, here or in Records" with test_tabs {
  set_time_limit(2m)
  play(() => {
    Opening { desk, marka, id, .. } = opening()
    book_load(desk, id, 1_200, 4)
    for address in [Text(map_link), "w".repeat(300)] {
      _ = report_leak(desk, marka, figures(1_800, 200, 300), contact_at(address))
    }

    (page, parts) = each(("tankers", ".load, .booking, .leaves"), ("records", "tbody .badge"))
    tab = desk.open_tab("/{page}?lang={each("en", "ar")}")
    for width in [1_280, 960, 820, 770, 320] {
      tab.resize(width, 900)
      expect is_in_view(tab, parts, width)
      if page == "tankers" {
        expect tab.bounding_boxes(css(".date")).all(it => it.height < 30.0)
      }
    }
  })
}

test "all of each row is in view at any width, with the longest that each field allows"
    with test_tabs {
  set_time_limit(3m)
  play(() => {
    wait(24h * 245)  // Monday, November 1, since Jordan's name for that month is the longest.
    (desk, today) = (dispatcher(), march(1) + 245)
    for (i, word) in [(1, "W"), (2, "ش"), (3, "٥٥٥ ")] {
      rota = supply.Rota {
        weekdays: [:friday],
        every_weeks: 4,
        counted_from: days.date(today + 25),
      }

      text = word.repeat(30 / word.char_count())
      name = "{text.repeat(3)}{word.repeat(9 / word.char_count())}{i}"
      place = desk.send(Server.neighborhoods.add(Details { name, rota }))
      cistern = Figures {
        tank_size: 100_000,
        water_left: 90_000,
        daily_use: 500 * i,
        daily_loss: 4_000,
      }

      contact = Contact { name, phone: text, address: text.repeat(10) }
      id = report_leak(desk, place, cistern, contact, leak: :heater, checked_on: none)
      book_load(desk, id, 10_000, 245 + 24)
    }

    desk.open_tab("/", browser: "office").close()  // This signs that browser in.
    tab = test_tabs.open_blank_tab(browser: "office")
    tab.set_language(each("en-US", "ar-JO"))
    tab.visit(each("/tankers", "/records"))
    for width in [
      320, 390, 640, 768, 769, 800, 820, 850, 880, 920, 960, 1_087, 1_088, 1_280, 1_920,
    ] {
      tab.resize(width, 900)
      expect (width, is_in_view(tab, "tbody *", width)) == (width, true)
      expect not tab.overflows_horizontally(css("html, div:has(> table), tbody :is(th, td)"))
    }
  })
}

test "a repaired home with an empty tank is on the page until its water is delivered"
    with test_tabs {
  play(() => {
    (desk, huda) = (dispatcher(), joined("Huda"))
    id = report_leak(huda, add_weekly(desk, "Marka", :sunday), figures(500, 300, 2_000))
    tab = desk.open_tab("/tankers")
    expect tab.texts(css(".load")) == ["A full tank won't last a day."]
    take_and_repair(plumber("Rana"), id)
    wait(5s)
    expect tab.texts(css(".load")) == ["1,800 liters by today, lasting through Sat, Mar 6"]
    expect desk.send(Server.queue.list()).is_empty() and on_tankers_page(desk) == [(1, 6)]
    record_delivery(huda, id, 1_800)
    expect becomes_true(5s, () => tab.is_visible("No home needs a tanker now."))
  })
}

test "a repair that would save some dry days but not all is wanted right away" with test_tabs {
  play(() => {
    desk = dispatcher()
    id = report_leak(desk, add_weekly(desk, "Marka", :sunday), figures(500, 300, 2_000))
    _ = report_leak(desk, add_ajloun(desk), figures(2_000, 300, 20))
    tab = desk.open_tab("/queue")
    expect tab.texts(css(".deadline")) == ["Saves no day", "Right away"]
    expect tab.texts(css(".saves")) == ["Needs a tanker", "Going now saves 1 day"]
    tab.click("Tankers")
    expect tab.texts(css(".deadline")) == ["Saves no day", "Right away"]
    tab.visit("/requests/{id}")
    expect tab.texts(css(".milestones dd"))[0] == "Right away"
    tab.click("العربية")
    expect tab.texts(css(".milestones dd"))[0] == "في الحال"
  })
}

test "a booking keeps a repaired home on the page, even past its next water" with test_tabs {
  play(() => {
    Opening { desk, huda, id, .. } = opening()
    book_load(desk, id, 1_200, 4)
    wait(24h)
    take_and_repair(plumber("Rana"), id)
    expect outlook(huda, id) == (1_000, 0, Need.no_load)
    not_needed: List<Text> = ["1,200 liters booked for Thu, Mar 4 not needed"]
    var tab = huda.open_tab("/")
    expect bookings(tab) == not_needed
    tab.close()

    wait(120h)
    tab = desk.open_tab("/tankers")
    expect bookings(tab) == not_needed and tab.texts(css(".stats dt")) == ["Thu, Mar 4"]
    tab.click("12 Olive Street")
    tab.click("Cancel the booking")
    tab.click("Cancel it")
    expect tab.count(css(".tanker")) == 0 and on_tankers_page(desk).is_empty()
    expect not huda.send(Server.requests.mine())[0].is_followed
  })
}

test "a repaired home leaves the page on its water day, and is back if that's canceled" {
  play(() => {
    desk = dispatcher()
    marka = add_weekly(desk, "Marka", :sunday)
    id = report_leak(desk, marka, figures(1_000, 400, 100))
    take_and_repair(plumber("Rana"), id)
    wait(120h)
    expect on_tankers_page(desk) == [(1, 1)]
    wait(24h)
    expect on_tankers_page(desk).is_empty()
    expect record_delivery(desk, id, 100) fails e and e.kind is :forbidden
    set_water(desk, marka, 7, false)
    expect on_tankers_page(desk) == [(1, 7)] and outlook(desk, id).2 == load(2_000, 7, 11)
  })
}

test "the page, a booking and a delivery can be read in Arabic" with test_tabs {
  play(() => {
    Opening { desk, id, .. } = opening()
    record_delivery(desk, id, 1)
    book_load(desk, id, 1_200, 5)
    tab = desk.open_tab("/tankers")
    tab.click("العربية")
    var shown = tab.texts(css("h1, h2, thead, .stats, .load, .booking"))
    tab.click("12 Olive Street")
    shown.append(tab.texts(css(".tanker, .source, .history b")))
    expect shown.size == 11 and not is_untranslated(shown.join(" "))
  })
}
