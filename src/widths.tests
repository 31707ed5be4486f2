// How the screens fit in narrow and wide windows. These tests need Chromium.
import test_tabs { BrowserTab, css }
import server/scenarios { wait }
import ../share/days { march }
import ../share/supply { Rota }
import ../share/tank { Figures, figures }
import ./helpers {
  Opening, add_ajloun, as_seen, book_load, busy_monday, contact_at, dispatcher, opening, plumber,
  report_leak,
}
import ./jobs
import ./main { play }
import ./neighborhoods { Details }
import ./request { Contact }

with scenarios

test "on the narrowest phone, the header has room for the account button" with test_tabs {
  play(() => {
    tab = dispatcher().open_tab("/queue?lang={each("en", "ar")}")
    for width in [320, 360, 375] {
      tab.resize(width, 640)
      button = tab.bounding_box(css(".account-link"))
      expect button.x >= 0.0 and button.x + button.width <= F64(width)
      expect not tab.overflows_horizontally(css("html, .shell > header, .brand, .brand span"))
    }
  })
}

test "on a phone, an entry in the queue is about 100 pixels tall, and still says all that it did"
    with test_tabs {
  play(() => {
    (Opening { desk, id, .. }, rana) = (busy_monday(), plumber("Rana"))
    _ = report_leak(desk, add_ajloun(desk), figures(2_000, 300, 20))
    rana.send(Server.jobs.take_job(id))
    rana.send(Server.jobs.plan(as_seen(rana, id), march(3)))
    tab = rana.open_tab("/queue?lang={each("en", "ar")}")
    tab.resize(390, 844)
    expect tab.bounding_boxes(css("tbody tr")).all(row => row.height <= 120.0)
    expect not tab.overflows_horizontally(css("html, tbody tr"))
    for part in [".place", ".area", ".dry-days", ".deadline", ".next-water", ".plumber"] {
      expect tab.bounding_boxes(css("tbody {part}")).size == 7
    }
  })
}

test "each date on the Tankers page stays on one line" with test_tabs {
  play(() => {
    Opening { desk, marka, id, .. } = opening()
    book_load(desk, id, 1_200, 3)
    book_load(desk, report_leak(desk, marka, figures(2_000, 200, 200)), 100, 5)
    book_load(desk, report_leak(desk, add_ajloun(desk), figures(2_000, 300, 20)), 1_840, 24)
    tab = desk.open_tab("/tankers?lang={each("en", "ar")}")
    for width in [320, 390, 800, 1_024, 1_280] {
      tab.resize(width, 900)
      dates = tab.bounding_boxes(css(".date"))
      expect dates.size == 17 and dates.all(it => it.height < 30.0)
      expect not tab.overflows_horizontally(css("html, .stats dt, td"))
    }
  })
}

const map_link = "https://www.google.com/maps/place/31%C2%B058'12.3%22N+35%C2%B059'01.2%22E/@31.9700833,35.9836667,17z"

// Whether each match can be seen without scrolling sideways, in a window that's this wide.
fn is_in_view(tab: BrowserTab, selector: Str, width: Int) -> Bool {
  table = tab.bounding_box(css("div:has(> table)"))
  (left, right) = (max(0.0, table.x), min(F64(width), table.x + table.width))
  tab.bounding_boxes(css(selector)).all(it => left <= it.x + 0.5 and it.x + it.width <= right + 0.5)
}

test "a long address pushes nothing out of view, on the Tankers page or in Records" with test_tabs {
  set_time_limit(2m)
  play(() => {
    Opening { desk, marka, id, .. } = opening()
    book_load(desk, id, 1_200, 4)
    for address in [Text(map_link), "w".repeat(300)] {
      _ = report_leak(desk, marka, figures(1_800, 200, 300), contact_at(address))
    }

    (page, parts) = each(("tankers", ".load, .booking, .leaves"), ("records", "tbody .badge"))
    tab = desk.open_tab("/{page}?lang={each("en", "ar")}")
    for width in [1_280, 960, 820, 770, 320] {
      tab.resize(width, 900)
      expect is_in_view(tab, parts, width)
      if page == "tankers" {
        expect tab.bounding_boxes(css(".date")).all(it => it.height < 30.0)
      }
    }
  })
}

test "all of each row is in view at any width, with the longest that each field allows"
    with test_tabs {
  set_time_limit(3m)
  play(() => {
    wait(24h * 245)  // Monday, November 1, since Jordan's name for that month is the longest.
    (desk, today) = (dispatcher(), march(1) + 245)
    for (i, word) in [(1, "W"), (2, "ش"), (3, "٥٥٥ ")] {
      rota = Rota { weekdays: [:friday], every_weeks: 4, counted_from: days.date(today + 25) }

      text = word.repeat(30 / word.char_count())
      name = "{text.repeat(3)}{word.repeat(9 / word.char_count())}{i}"
      place = desk.send(Server.neighborhoods.add(Details { name, rota }))
      cistern = Figures {
        tank_size: 100_000,
        water_left: 90_000,
        daily_use: 500 * i,
        daily_loss: 4_000,
      }

      contact = Contact { name, phone: text, address: text.repeat(10) }
      id = report_leak(desk, place, cistern, contact, leak: :heater, checked_on: none)
      book_load(desk, id, 10_000, 245 + 24)
    }

    desk.open_tab("/", browser: "office").close()  // This signs that browser in.
    tab = test_tabs.open_blank_tab(browser: "office")
    tab.set_language(each("en-US", "ar-JO"))
    tab.visit(each("/tankers", "/records"))
    for width in [
      320, 390, 640, 768, 769, 800, 820, 850, 880, 920, 960, 1_087, 1_088, 1_280, 1_920,
    ] {
      tab.resize(width, 900)
      expect (width, is_in_view(tab, "tbody *", width)) == (width, true)
      expect not tab.overflows_horizontally(css("html, div:has(> table), tbody :is(th, td)"))
    }
  })
}
