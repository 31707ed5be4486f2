// What a booked load will do: its line about the dry days that it leaves, and its box on the chart.
import test_tabs { BrowserTab, css }
import server/scenarios { becomes_true, wait }
import ../share/days { march }
import ../share/tank { after_water, figures }
import ./helpers {
  Opening, add_ajloun, add_weekly, as_seen, book_load, bookings, dispatcher, opening, plumber,
  record_delivery, report_leak, set_water, take_and_repair,
}
import ./jobs
import ./main { play }
import ./queue
import ./requests
import ./tankers

with scenarios

fn leaves(tab: BrowserTab) -> List<Text> { tab.texts(css(".leaves")) }

fn evenings(tab: BrowserTab) -> Text { tab.texts(css(".chart b")).join(" ") }

const with_booked_load = "With the booked load"

test "everyone who sees a request sees what its booking leaves, whatever visit is planned"
    with test_tabs {
  play(() => {
    (Opening { desk, huda, id, .. }, rana, lina) = (opening(), plumber("Rana"), plumber("Lina"))
    rana.send(Server.jobs.take_job(id))
    rana.send(Server.jobs.plan(as_seen(rana, id), march(1)))
    tabs = [copy desk, huda, rana, lina].map(it => it.open_tab("/requests/{id}"))
    expect tabs.all(tab => leaves(tab).is_empty() and not tab.is_visible(with_booked_load))

    book_load(desk, id, 1_200, 4)
    expect becomes_true(5s, () => tabs.all(tab => leaves(tab) == ["Leaves no dry day"]))
    for tab in tabs {
      expect not tab.is_checked(with_booked_load)
        and evenings(tab) == "1,300 800 300 Dry Dry Dry Water"
      tab.click(with_booked_load)
      expect evenings(tab) == "1,300 800 300 1,000 500 0 Water" and tab.is_visible("3 dry days")
    }

    book_load(desk, id, 1_199, 4)
    wait(5s)
    for tab in tabs {
      expect leaves(tab) == ["Leaves 1 dry day, from Sat, Mar 6"]
      expect evenings(tab) == "1,300 800 300 999 499 Dry Water"
      tab.click(with_booked_load)
      expect evenings(tab) == "1,300 800 300 Dry Dry Dry Water"
    }
  })
}

test "a card in My home or My jobs has the booking, and not what it leaves" with test_tabs {
  play(() => {
    (Opening { desk, huda, id, .. }, rana) = (opening(), plumber("Rana"))
    book_load(desk, id, 1_200, 4)
    rana.send(Server.jobs.take_job(id))
    for tab in [huda.open_tab("/my-home"), rana.open_tab("/my-jobs")] {
      expect bookings(tab) == ["1,200 liters booked for Thu, Mar 4"] and leaves(tab).is_empty()
      tab.click("Leaking pipe")
      expect bookings(tab) == ["1,200 liters booked for Thu, Mar 4"]
      expect leaves(tab) == ["Leaves no dry day"]
    }
  })
}

test "the Tankers page says what each booking leaves, and still ranks by the dry days faced"
    with test_tabs {
  play(() => {
    Opening { desk, id: a, .. } = opening()
    b = report_leak(desk, add_ajloun(desk), figures(2_000, 300, 20))
    book_load(desk, a, 1_200, 5)
    book_load(desk, b, 1_840, 7)
    tab = desk.open_tab("/tankers")
    expect leaves(tab)
      == ["Leaves 13 dry days, from Sat, Mar 13", "Leaves 1 dry day, from Thu, Mar 4"]
    expect bookings(tab)
      == ["1,840 liters booked for Sun, Mar 7", "1,200 liters booked for Fri, Mar 5 late"]
    expect tab.texts(css(".dry-days")) == ["19 dry days", "3 dry days"]
    expect tab.texts(css(".load"))[0] == "1,840 liters by Sun, Mar 7, lasting through Fri, Mar 12"
  })
}

test "a booking has its line and box on its own day, and neither once it's been missed"
    with test_tabs {
  play(() => {
    Opening { desk, id, .. } = opening()
    book_load(desk, id, 1_200, 4)
    wait(83h + 59m)
    tabs = [desk.open_tab("/requests/{id}"), desk.open_tab("/tankers")]
    for tab in tabs { expect leaves(tab) == ["Leaves no dry day"] }
    tabs[0].click(with_booked_load)
    expect evenings(tabs[0]) == "1,000 500 0 Water"
    wait(70s)
    expect evenings(tabs[0]) == "Dry Dry Water" and not tabs[0].is_visible(with_booked_load)
    for tab in tabs {
      expect bookings(tab) == ["1,200 liters booked for Thu, Mar 4 late"] and leaves(tab).is_empty()
    }
  })
}

test "a booking that now falls on or after the next water adds nothing" with test_tabs {
  play(() => {
    Opening { desk, marka, id, .. } = opening()
    book_load(desk, id, 2_000, each(5, 6))
    set_water(desk, marka, 5, true)
    tab = desk.open_tab("/requests/{id}")
    expect tab.is_visible("1 dry day") and leaves(tab) == ["Leaves 1 dry day, from Thu, Mar 4"]
    tab.click(with_booked_load)
    expect evenings(tab) == "1,300 800 300 Dry Water"
  })
}

test "a booking stays as it is if the tank turns out smaller, and can't be saved again"
    with test_tabs {
  play(() => {
    Opening { desk, id, .. } = opening()
    book_load(desk, id, 2_000, 2)
    tab = desk.open_tab("/requests/{id}")
    tab.click("Correct the figures")
    tab.type("Tank size (liters)", "1000")
    tab.type("Water left (liters)", "900")
    tab.click("Save")
    expect tab.is_visible("5 dry days") and bookings(tab) == ["2,000 liters booked for Tue, Mar 2"]
    expect leaves(tab) == ["Leaves 3 dry days, from Thu, Mar 4"]
    tab.click(with_booked_load)
    expect evenings(tab) == "400 500 0 Dry Dry Dry Water"
    tab.click("Change the booking")
    tab.click("Save")
    expect tab.has_text(css("dialog"), "A load can't be more than the tank holds.")
  })
}

test "a late load doesn't make up for the dry day before it" with test_tabs {
  play(() => {
    Opening { desk, huda, id, .. } = opening()
    book_load(desk, id, 1_200, 5)
    tab = huda.open_tab("/requests/{id}")
    tab.click(with_booked_load)
    expect bookings(tab) == ["1,200 liters booked for Fri, Mar 5 late"]
    expect leaves(tab) == ["Leaves 1 dry day, from Thu, Mar 4"]
    expect evenings(tab) == "1,300 800 300 Dry 700 200 Water"
  })
}

test "the box works together with a repair's day, which doesn't change the line" with test_tabs {
  play(() => {
    Opening { desk, huda, id, .. } = opening()
    book_load(desk, id, 500, 4)
    tab = huda.open_tab("/requests/{id}")
    expect bookings(tab) == ["500 liters booked for Thu, Mar 4"]
    tab.click(with_booked_load)
    expect evenings(tab) == "1,300 800 300 300 Dry Dry Water"
    tab.type("Day of the repair", "If repaired on Wed, Mar 3")
    expect evenings(tab) == "1,300 800 300 600 400 200 Water"
    expect leaves(tab) == ["Leaves 2 dry days, from Fri, Mar 5"]
  })
}

test "a load that comes after today's water is in tomorrow's tank" with test_tabs {
  play(() => {
    desk = dispatcher()
    id = report_leak(desk, add_weekly(desk, "Sahab", :monday), after_water(500, 200, 50))
    book_load(desk, id, 1_000, 1)
    tab = desk.open_tab("/requests/{id}")
    expect tab.is_visible("4 dry days") and leaves(tab) == ["Leaves no dry day"]
    tab.click(with_booked_load)
    expect evenings(tab) == "Water 1,250 1,000 750 500 250 0 Water"
  })
}

test "the box starts unchecked each time that it appears" with test_tabs {
  play(() => {
    Opening { desk, huda, id, .. } = opening()
    book_load(desk, id, 1_200, 4)
    tab = huda.open_tab("/requests/{id}")
    tab.click(with_booked_load)
    match each("reload", "link", "new booking") {
      "reload" => tab.reload()
      "link" => {
        tab.click("My home")
        tab.click("Leaking pipe")
      }
      else => {
        record_delivery(huda, id, 100)
        wait(5s)
        expect not tab.is_visible(with_booked_load)
          and evenings(tab) == "1,400 900 400 Dry Dry Dry Water"
        book_load(desk, id, 1_100, 4)
      }
    }

    wait(5s)
    expect not tab.is_checked(with_booked_load) and evenings(tab).ends_with("Dry Dry Dry Water")
  })
}

// ## The booking form

fn form_says(tab: BrowserTab) -> List<Text> { tab.texts(css("dialog .leaves")) }

test "the form says what its load would leave, and neither it nor the box saves anything"
    with test_tabs {
  play(() => {
    Opening { desk, huda, marka, .. } = opening()
    id = report_leak(huda, marka, figures(1_000, 400, 100))
    take_and_repair(plumber("Rana"), id)
    book_load(desk, id, 1_000, 3)
    (detail, homes) = (desk.send(Server.requests.one(id)), desk.send(Server.tankers.list()))
    queued = desk.send(Server.queue.list())

    tab = desk.open_tab("/requests/{id}")
    tab.click(with_booked_load)
    expect evenings(tab) == "500 100 700 300 Dry Dry Water"
    tab.click("Change the booking")
    expect form_says(tab) == ["Leaves 2 dry days, from Fri, Mar 5"]
    tab.type("Liters", "1,500")
    expect form_says(tab) == ["Leaves no dry day"]
    tab.type("Day of delivery", "Thu, Mar 4")
    expect form_says(tab) == ["Leaves 1 dry day, from Wed, Mar 3"]
    tab.type("Liters", "0")
    expect form_says(tab).is_empty()
    tab.click("Cancel")
    wait(5s)

    expect leaves(tab) == ["Leaves 2 dry days, from Fri, Mar 5"]
    expect evenings(tab) == "500 100 700 300 Dry Dry Water"
    expect desk.send(Server.requests.one(id)) == detail
    expect desk.send(Server.tankers.list()) == homes and desk.send(Server.queue.list()) == queued
    tab.click("Change the booking")
    expect tab.value("Liters") == "1000"
      and form_says(tab) == ["Leaves 2 dry days, from Fri, Mar 5"]
  })
}

test "the form has a line just for what would be saved, and it's the one that the booking gets"
    with test_tabs {
  play(() => {
    Opening { desk, id, .. } = opening()
    tab = desk.open_tab("/requests/{id}")
    tab.click("Book a load")
    expect form_says(tab) == ["Leaves no dry day"]
    for refused in ["", "0", "-5", "12.5", "lots", "2001", "100001"] {
      tab.type("Liters", "1200")
      tab.type("Liters", refused)
      expect form_says(tab).is_empty()
      tab.click("Save")
      expect tab.value("Liters") == refused and bookings(tab).is_empty()
    }

    tab.type("Liters", "0")
    tab.click("Save")
    expect tab.has_text(css("dialog"), "Enter from 1 to 100,000 liters.")
    tab.type("Liters", "2000")
    expect form_says(tab) == ["Leaves no dry day"]
    tab.type("Liters", " 1,199 ")
    expect form_says(tab) == ["Leaves 1 dry day, from Sat, Mar 6"]
    tab.click("Save")
    expect bookings(tab) == ["1,199 liters booked for Thu, Mar 4"]
    expect leaves(tab) == ["Leaves 1 dry day, from Sat, Mar 6"]
  })
}

test "an open form's line follows the figures, and goes once its day has passed" with test_tabs {
  play(() => {
    Opening { desk, huda, id, .. } = opening()
    wait(11h + 59m)
    tab = desk.open_tab("/requests/{id}")
    tab.click("Book a load")
    record_delivery(huda, id, 200)
    wait(5s)
    expect tab.value("Liters") == "1000" and tab.value("Day of delivery") == "{march(5)}"
    expect form_says(tab) == ["Leaves no dry day"]
    tab.type("Day of delivery", "Today")
    expect form_says(tab) == ["Leaves 2 dry days, from Fri, Mar 5"]
    wait(70s)
    expect form_says(tab).is_empty()
    tab.click("Save")
    expect tab.has_text(css("dialog"), "Choose one of the options.") and bookings(tab).is_empty()

    // What she has typed stays, whatever the home then needs.
    tab.type("Day of delivery", "Thu, Mar 4")
    tab.type("Liters", "500")
    expect form_says(tab) == ["Leaves 1 dry day, from Sat, Mar 6"]
    record_delivery(huda, id, 500)
    wait(5s)
    expect tab.value("Liters") == "500" and tab.value("Day of delivery") == "{march(4)}"
    expect form_says(tab) == ["Leaves no dry day"]
  })
}

test "the line, the box and the form are in Arabic, and the form reads Arabic digits"
    with test_tabs {
  play(() => {
    Opening { desk, id, .. } = opening()
    book_load(desk, id, 500, 4)
    tab = desk.open_tab("/requests/{id}?lang=ar")
    expect leaves(tab) == ["يبقى معه يومان بلا ماء، بدءًا من الجمعة 5 مارس"]
    tab.click("مع الحمولة المحجوزة")
    tab.click("تعديل الحجز")
    tab.type("اللترات", "١٢٠٠")
    expect form_says(tab) == ["لا يبقى معه أي يوم بلا ماء"]
  })
}
