// The Tankers page.
import test_tabs { css }
import server/scenarios { becomes_true, wait }
import ../share/tank { figures }
import ../share/tanker { Need, load }
import ./helpers {
  Opening, add_ajloun, add_weekly, as_seen, book_load, bookings, contact_at, dispatcher,
  is_untranslated, joined, numbers, on_tankers_page, opening, outlook, plumber, record_delivery,
  report_leak, set_water, take_and_repair,
}
import ./main { play }
import ./queue
import ./requests

with scenarios

test "the page has the homes in need, driest first, and the liters booked for each day"
    with test_tabs {
  play(() => {
    (Opening { desk, huda, marka, id: a }, rana) = (opening(), plumber("Rana"))
    _ = report_leak(desk, add_ajloun(desk), figures(2_000, 300, 20), contact_at("3 Castle Road"))
    c = report_leak(huda, marka, figures(1_000, 400, 100), contact_at("4 Fig Lane"))
    _ = report_leak(desk, marka, figures(2_000, 200, 20))
    take_and_repair(rana, c)
    tab = desk.open_tab("/")
    expect numbers(tab) == "2 1 4"
    tab.click("Tankers")
    expect numbers(tab) == "2 3 1" and tab.is_visible("No loads are booked.")

    book_load(desk, a, 1_200, 3)
    book_load(desk, c, 1_500, 3)
    expect becomes_true(5s, () => tab.texts(css(".stats :is(dt, dd)")) == ["Wed, Mar 3", "2,700"])
    expect tab.texts(css(".row-link")) == ["3 Castle Road", "4 Fig Lane", "12 Olive Street"]
    expect tab.texts(css(".deadline")) == ["Saves no day", "Repaired", "Tomorrow"]
    expect tab.texts(css("tbody tr:nth-child(2) > *"))[1..] == [
      "Marka",
      "079 555 0101",
      "4 dry days",
      "Repaired",
      "1,500 liters by Wed, Mar 3, lasting through Sat, Mar 6",
      "1,500 liters booked for Wed, Mar 3 Leaves no dry day",
    ]
    expect bookings(tab)[0] == "Not booked"

    huda.send(Server.requests.cancel(as_seen(huda, a)))
    expect becomes_true(5s, () => tab.texts(css(".stats dd")) == ["1,500"])
    expect numbers(tab) == "2 3"

    for person in [copy huda, copy rana] {
      expect person.send(Server.tankers.list()) fails e and e.kind is :forbidden
    }

    van = rana.open_tab("/requests/{c}")
    expect bookings(van) == ["1,500 liters booked for Wed, Mar 3"]
    expect not van.is_visible("Tankers") and van.count(css(".tanker button")) == 0
    expect not van.received_text().contains("Fig Lane")
  })
}

test "a search narrows the homes, and not the liters booked" with test_tabs {
  play(() => {
    Opening { desk, id, .. } = opening()
    far = report_leak(desk, add_ajloun(desk), figures(2_000, 300, 20), contact_at("3 Castle Road"))
    book_load(desk, id, 1_200, 4)
    book_load(desk, far, 1_840, 7)
    tab = desk.open_tab("/tankers")
    for (search, found) in [("", "2 1"), ("olive", "1"), ("ajloun", "2"), ("nowhere", "")] {
      tab.type("Search", search)
      wait(1s)
      expect numbers(tab) == found and tab.texts(css(".stats dd")) == ["1,200", "1,840"]
    }
  })
}

test "a repaired home with an empty tank is on the page until its water is delivered"
    with test_tabs {
  play(() => {
    (desk, huda) = (dispatcher(), joined("Huda"))
    id = report_leak(huda, add_weekly(desk, "Marka", :sunday), figures(500, 300, 2_000))
    tab = desk.open_tab("/tankers")
    expect tab.texts(css(".load")) == ["A full tank won't last a day."]
    take_and_repair(plumber("Rana"), id)
    wait(5s)
    expect tab.texts(css(".load")) == ["1,800 liters by today, lasting through Sat, Mar 6"]
    expect desk.send(Server.queue.list()).is_empty() and on_tankers_page(desk) == [(1, 6)]
    record_delivery(huda, id, 1_800)
    expect becomes_true(5s, () => tab.is_visible("No home needs a tanker now."))
  })
}

test "a booking keeps a repaired home on the page, even past its next water" with test_tabs {
  play(() => {
    Opening { desk, huda, id, .. } = opening()
    book_load(desk, id, 1_200, 4)
    wait(24h)
    take_and_repair(plumber("Rana"), id)
    expect outlook(huda, id) == (1_000, 0, Need.no_load)
    not_needed: List<Text> = ["1,200 liters booked for Thu, Mar 4 not needed"]
    var tab = huda.open_tab("/")
    expect bookings(tab) == not_needed
    tab.close()

    wait(120h)
    tab = desk.open_tab("/tankers")
    expect bookings(tab) == not_needed and tab.texts(css(".stats dt")) == ["Thu, Mar 4"]
    tab.click("12 Olive Street")
    tab.click("Cancel the booking")
    tab.click("Cancel it")
    expect tab.count(css(".tanker")) == 0 and on_tankers_page(desk).is_empty()
    expect not huda.send(Server.requests.mine())[0].is_followed
  })
}

test "a repaired home leaves the page on its water day, and is back if that's canceled" {
  play(() => {
    desk = dispatcher()
    marka = add_weekly(desk, "Marka", :sunday)
    id = report_leak(desk, marka, figures(1_000, 400, 100))
    take_and_repair(plumber("Rana"), id)
    wait(120h)
    expect on_tankers_page(desk) == [(1, 1)]
    wait(24h)
    expect on_tankers_page(desk).is_empty()
    expect record_delivery(desk, id, 100) fails e and e.kind is :forbidden
    set_water(desk, marka, 7, false)
    expect on_tankers_page(desk) == [(1, 7)] and outlook(desk, id).2 == load(2_000, 7, 11)
  })
}

test "the page, a booking and a delivery can be read in Arabic" with test_tabs {
  play(() => {
    Opening { desk, id, .. } = opening()
    record_delivery(desk, id, 1)
    book_load(desk, id, 1_200, 5)
    tab = desk.open_tab("/tankers")
    tab.click("العربية")
    var shown = tab.texts(css("h1, h2, thead, .stats, .load, .booking"))
    tab.click("12 Olive Street")
    shown.append(tab.texts(css(".tanker, .source, .history b")))
    expect shown.size == 11 and not is_untranslated(shown.join(" "))
  })
}
