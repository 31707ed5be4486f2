// Recording a tanker's water, and counting it once.
import calls { Edit }
import tasks
import test_tabs { BrowserTab, css }
import server/scenarios { TestClient, wait }
import ../share/tank { after_water, figures }
import ../share/tanker { Need, load }
import ./corrections
import ./helpers {
  Opening, add_ajloun, add_weekly, as_seen, been_and_gone, book_load, dispatcher, is_untranslated,
  joined, opening, outlook, plumber, record_delivery, report_leak, set_water, take_and_repair,
}
import ./jobs
import ./main { play }
import ./requests
import ./tankers

with scenarios

fn type_delivery(tab: BrowserTab, liters: Str) {
  tab.click("Record a delivery")
  tab.type("Liters that came today", liters)
}

test "the load on its day leaves no dry day, and a liter less leaves one" {
  play(() => {
    Opening { huda, id, .. } = opening()
    expect outlook(huda, id) == (1_800, 3, load(1_200, 4, 6))
    wait(72h)
    if each(true, false) {
      record_delivery(huda, id, 1_200)
      expect outlook(huda, id) == (1_500, 0, Need.no_load)
    } else {
      record_delivery(huda, id, 1_199)
      expect outlook(huda, id) == (1_499, 1, load(1, 6, 6))
    }
  })
}

test "a delivery that doesn't fit fills the tank, and the history has all of it" with test_tabs {
  play(() => {
    Opening { huda, id, .. } = opening()
    tab = huda.open_tab("/requests/{id}")
    type_delivery(tab, "0")
    tab.click("Save")
    expect tab.has_text(css("dialog"), "Enter from 1 to 100,000 liters.")
    tab.type("Liters that came today", "1200")
    tab.click("Save")
    expect tab.is_visible("About 2,000 liters in the tank today") and tab.is_visible("2 dry days")
    expect tab.is_visible("1,000 liters by Fri, Mar 5, lasting through Sat, Mar 6")
    expect tab.texts(css(".history b")) == ["1,200 liters delivered", "Leak reported"]
    expect tab.texts(css(".history bdi")) == ["The customer", "The customer"]
  })
}

test "a home that's far from its next water needs one load after another" {
  play(() => {
    desk = dispatcher()
    id = report_leak(desk, add_ajloun(desk), figures(2_000, 300, 20))
    expect outlook(desk, id) == (2_000, 19, load(1_840, 7, 12))
    wait(144h)
    record_delivery(desk, id, 1_840)
    expect outlook(desk, id) == (1_920, 13, load(1_920, 13, 18))
  })
}

test "water that comes after a repair stays in the tank, unless the request is reopened" {
  play(() => {
    Opening { huda, marka, .. } = opening()
    id = report_leak(huda, marka, figures(500, 300, 2_000))
    expect outlook(huda, id).2 == :tank_too_small
    take_and_repair(plumber("Rana"), id)
    expect outlook(huda, id) == (0, 6, load(1_800, 1, 6))
    record_delivery(huda, id, 1_800)
    expect outlook(huda, id) == (1_800, 0, Need.no_load)
    wait(24h)
    expect outlook(huda, id) == (1_500, 0, Need.no_load)
    huda.send(Server.requests.reopen(as_seen(huda, id)))
    expect outlook(huda, id) == (0, 5, Need.tank_too_small)
  })
}

test "water that comes before a repair loses that day's leak, and a second repair takes it again" {
  play(() => {
    (Opening { huda, id, .. }, rana) = (opening(), plumber("Rana"))
    record_delivery(huda, id, 100)
    take_and_repair(rana, id)
    expect outlook(huda, id).0 == 1_600
    wait(48h)
    record_delivery(huda, id, 50)
    expect outlook(huda, id).0 == 1_250
    huda.send(Server.requests.reopen(as_seen(huda, id)))
    take_and_repair(rana, id)
    expect outlook(huda, id).0 == 950
  })
}

test "a delivery on a water day keeps the box checked" with test_tabs {
  play(() => {
    Opening { desk, huda, .. } = opening()
    id = report_leak(huda, add_weekly(desk, "Sahab", :monday), after_water(500, 200, 50))
    expect outlook(huda, id) == (500, 4, load(1_000, 4, 7))
    take_and_repair(plumber("Rana"), id)
    expect outlook(huda, id) == (500, 4, load(700, 4, 7))
    wait(9h)
    record_delivery(huda, id, 300)
    wait(12h)
    expect outlook(huda, id) == (800, 2, load(400, 6, 7))
    expect huda.open_tab("/requests/{id}").has_text(css(".source"), been_and_gone)
  })
}

test "a delivery leaves the other figures, and says whose they are" with test_tabs {
  play(() => {
    (Opening { huda, id, .. }, rana) = (opening(), plumber("Rana"))
    rana.send(Server.jobs.take_job(id))
    typed = Edit.of(figures(1_800, 200, 300), figures(900, 150, 250))
    _ = rana.send(Server.corrections.correct(id, typed))
    wait(24h)
    record_delivery(huda, id, 1_000)
    tab = huda.open_tab("/requests/{id}")
    expect tab.texts(css(".figures dd")) == ["1,500 L", "150 L", "250 L", "2,000 L"]
    expect tab.texts(css(".source"))
      == ["Corrected by a plumber on Mon, Mar 1. A tanker's water was added on Tue, Mar 2."]

    // A correction that was begun before it can't silently undo it.
    stale = Edit.of(figures(500, 150, 250), figures(500, 150, 200))
    expect rana.send(Server.corrections.correct(id, stale)) fails e
      and e.code == "changed_elsewhere"
  })
}

test "a delivery is refused once a repaired home's next water has come" {
  play(() => {
    Opening { desk, huda, marka, id } = opening()
    take_and_repair(plumber("Rana"), id)
    wait(144h)
    expect huda.send(Server.requests.one(id)).allowed == [:reopen]
    expect record_delivery(each(huda, desk), id, 100) fails e and e.kind is :forbidden
    set_water(desk, marka, 7, false)
    record_delivery(huda, id, 100)
    expect outlook(huda, id).0 == 400
  })
}

test "two people record one delivery at once, and it's counted once" {
  play(() => {
    Opening { desk, huda, id, .. } = opening()
    recording = Server.tankers.deliver(as_seen(huda, id), 50, each(false, true))
    both = [desk, copy huda]
    simulate(only: [], () => {
      replies = tasks.map_index(4, i => both[i % 2].post_call(recording))
      expect replies.count(reply => reply.status() == 200) == 1
      expect outlook(huda, id).0 == 1_850
    })
  })
}

test "a delivery is counted once, whatever the network or a second click does" with test_tabs {
  play(() => {
    Opening { huda, id, .. } = opening()
    tab = huda.open_tab("/requests/{id}")
    type_delivery(tab, "50")
    tab.set_network(each(:ok, :lost_request(1), :lost_reply(1), :repeat(5s)))
    tab.double_click("Save")
    wait(45s)
    expect outlook(huda, id).0 == 1_850 and tab.count(css("dialog form")) == 0
  })
}

test "deliveries count among a customer's 50 changes" {
  set_time_limit(2m)
  play(() => {
    Opening { desk, huda, id, .. } = opening()
    for _ in 0..49 { record_delivery(huda, id, 1, is_another: true) }
    expect record_delivery(huda, id, 1, is_another: true) fails e
      and e.message.contains("too many changes")
    record_delivery(desk, id, 1, is_another: true)
    expect outlook(huda, id).0 == 1_850
  })
}

test "two people with the page open each record the load, and the slower is told" with test_tabs {
  play(() => {
    (Opening { desk, huda, id, .. }, rana) = (opening(), plumber("Rana"))
    rana.send(Server.jobs.take_job(id))
    book_load(desk, id, 1_200, 4)
    wait(72h)
    for person in [copy rana, joined("Omar")] { expect record_delivery(person, id, 1_200) fails _ }
    (home, office) = (huda.open_tab("/requests/{id}"), desk.open_tab("/requests/{id}"))

    // Her page may or may not have caught up, and her form may or may not be open.
    (is_typing, delay) = (each(true, false), each(0s, 5s, 20m))
    if is_typing { type_delivery(office, "1200") }
    type_delivery(home, "1200")
    home.click("Save")
    wait(delay)
    if not is_typing { type_delivery(office, "1200") }
    office.click("Save")
    told = if delay == 0s { "has changed since you saw it" } else { "has changed since you opened" }
    expect office.has_text(css("dialog"), told)

    detail = huda.send(Server.requests.one(id))
    expect detail.summary.forecast.figures.water_left == 1_500 and detail.summary.booking is none
    expect detail.summary.plumber == "Rana"
    expect detail.history.count(it => it.what is :delivered(_)) == 1
  })
}

// ## A second delivery in one day

const another_delivery = "This is another delivery"
const why_refused = "This home already has a delivery today."

fn deliveries(person: TestClient, id: Str) -> Int {
  person.send(Server.requests.one(id)).history.count(it => it.what is :delivered(_))
}

test "a day's second delivery only counts if it's said to be another" with test_tabs {
  play(() => {
    Opening { desk, huda, id, .. } = opening()
    wait(72h)
    home = huda.open_tab("/requests/{id}")
    type_delivery(home, "600")
    expect home.count(css("dialog :is(li, [type=checkbox])")) == 0
    home.click("Save")
    home.close()

    wait(2h)
    office = desk.open_tab("/requests/{id}")
    type_delivery(office, "600")
    office.click("Save")
    expect outlook(huda, id) == (900, 2, load(600, 5, 6)) and deliveries(huda, id) == 1
    expect office.has_text(css("dialog"), why_refused)
    expect office.texts(css("dialog li")) == ["600 liters at 12:00 PM"]

    office.click(another_delivery)
    office.click("Save")
    expect outlook(huda, id) == (1_500, 0, Need.no_load) and deliveries(huda, id) == 2
    office.click("Record a delivery")
    expect office.texts(css("dialog li")) == ["600 liters at 12:00 PM", "600 liters at 2:00 PM"]
    expect not office.is_checked(another_delivery)
    office.close()

    wait(24h)
    friday = desk.open_tab("/requests/{id}")
    type_delivery(friday, "100")
    expect friday.count(css("dialog :is(li, [type=checkbox])")) == 0
    friday.click("Save")
    expect deliveries(huda, id) == 3
  })
}

test "a form that was open when the delivery was recorded is refused each time" with test_tabs {
  play(() => {
    Opening { desk, huda, id, .. } = opening()
    wait(72h)
    office = desk.open_tab("/requests/{id}")
    type_delivery(office, "600")
    record_delivery(huda, id, 600)
    wait(each(0s, 5s))
    for _ in 0..2 {
      office.click("Save")
      wait(1s)
      expect outlook(huda, id).0 == 900
    }

    expect office.has_text(css("dialog"), why_refused) and not office.is_checked(another_delivery)
  })
}

test "the box is unchecked each time that the form opens, and when one more is listed"
    with test_tabs {
  play(() => {
    Opening { desk, huda, id, .. } = opening()
    record_delivery(huda, id, 50)
    tab = desk.open_tab("/requests/{id}")
    type_delivery(tab, "60")
    tab.click(another_delivery)
    match each("cancel", "reload", "back", "one more") {
      "cancel" => tab.click("Cancel")
      "reload" => tab.reload()
      "back" => {
        tab.visit("/queue")
        tab.back()
      }
      else => record_delivery(huda, id, 60, is_another: true)
    }

    wait(5s)
    if not tab.is_visible(another_delivery) { tab.click("Record a delivery") }
    expect not tab.is_checked(another_delivery)
  })
}

test "a day's deliveries outlast a correction, a repair and a reopening, and end at Jordan's midnight" {
  play(() => {
    Opening { desk, huda, marka, id } = opening()
    record_delivery(huda, id, 100)
    typed = Edit.of(figures(1_900, 200, 300), figures(900, 200, 300))
    _ = huda.send(Server.corrections.correct(id, typed))
    take_and_repair(plumber("Rana"), id)
    huda.send(Server.requests.reopen(as_seen(huda, id)))
    book_load(desk, id, 1_200, 4)
    wait(11h + 59m)
    before = desk.send(Server.requests.one(id))
    expect record_delivery(each(huda, desk), id, 5) fails e and e.message.starts_with(why_refused)
    expect desk.send(Server.requests.one(id)) == before
    record_delivery(desk, report_leak(desk, marka, figures(900, 200, 100)), 100)
    wait(1m)
    record_delivery(desk, id, 5)
  })
}

test "a canceled request takes no delivery, and still has the day's first when it's reopened" {
  play(() => {
    Opening { huda, id, .. } = opening()
    wait(72h)
    record_delivery(huda, id, 600)
    huda.send(Server.requests.cancel(as_seen(huda, id)))
    for is_another in [false, true] {
      expect record_delivery(huda, id, 100, is_another) fails e
        and e.message == "This request has been canceled."
    }

    huda.send(Server.requests.reopen(as_seen(huda, id)))
    expect outlook(huda, id) == (900, 2, load(600, 5, 6))
    expect record_delivery(huda, id, 100) fails e and e.message.starts_with(why_refused)
  })
}

test "a correction takes a delivery's place under the figures, but not in the form" with test_tabs {
  play(() => {
    Opening { huda, id, .. } = opening()
    wait(24h)
    record_delivery(huda, id, 200)
    tab = huda.open_tab("/requests/{id}")
    tab.click("Correct the figures")
    expect tab.value("Water left (liters)") == "1500"
    tab.type("Water left (liters)", "1000")
    tab.click("Save")
    expect tab.is_visible("3 dry days")
    expect tab.texts(css(".source")) == ["Estimated by the customer on Tue, Mar 2."]
    tab.click("Record a delivery")
    expect tab.texts(css("dialog li")) == ["200 liters at 12:00 PM"]
    expect tab.is_visible(another_delivery)
  })
}

test "the list, the box and the refusal are in Arabic" with test_tabs {
  play(() => {
    Opening { desk, id, .. } = opening()
    record_delivery(desk, id, 600)
    tab = desk.open_tab("/requests/{id}?lang=ar")
    tab.click("تسجيل وصول الماء")
    tab.type("اللترات التي وصلت اليوم", "٦٠٠")
    tab.click("حفظ")
    expect tab.texts(css("dialog li")) == ["600 لتر في الساعة 12:00 م"]
    expect tab.is_visible("هذه حمولة أخرى") and tab.has_text(css("dialog"), "سبق تسجيل وصول ماء")
    expect not is_untranslated(tab.texts(css("dialog form"))[0])
  })
}
