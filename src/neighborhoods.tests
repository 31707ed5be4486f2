import test_tabs { css }
import server/scenarios { anonymous, wait }
import ../share/days { march }
import ../share/supply { weekly }
import ./helpers { add_weekly, dispatcher, joined, plumber }
import ./main { play }

with scenarios

test "the dispatcher adds a neighborhood that gets water every other week" with test_tabs {
  play(() => {
    tab = dispatcher().open_tab("/water-days")
    expect tab.is_visible("The dispatcher hasn't added any neighborhoods yet.")
    tab.click("Add a neighborhood")
    tab.type("Name", "Sahab")
    tab.click("Add")
    expect tab.has_text(css("dialog"), "Choose at least one day.")

    tab.click("Tuesday")
    tab.click("Wednesday")
    tab.type("How often", "Every 2 weeks")
    tab.type("Counting from", "2027-03-09")
    tab.click("Add")
    expect tab.texts(css("tbody tr > *"))[..3]
      == ["Sahab", "Tuesday and Wednesday, every 2 weeks", "Tue, Mar 9"]
    expect tab.texts(css(".fortnight .water")) == ["9", "10"]
  })
}

test "the dispatcher moves one water day, and then changes the usual one" with test_tabs {
  play(() => {
    desk = dispatcher()
    tab = desk.open_tab("/water-days/{add_weekly(desk, "Marka", :thursday)}")
    tab.click("Thu, Mar 4")
    tab.click("Sat, Mar 6")
    expect tab.texts(css(".calendar button small")) == ["Off", "Extra"]

    tab.click("Thursday")
    tab.click("Tuesday")
    tab.click("Save")
    expect tab.attribute("Thu, Feb 25", "aria-pressed") == "true"
    expect tab.attribute("Tue, Feb 23", "aria-pressed") == "false"
    expect joined("huda").open_tab("/water-days").texts(css(".fortnight .water")) == ["2", "6", "9"]
  })
}

test "a date that was cleared doesn't stop weekly days from being saved" with test_tabs {
  play(() => {
    desk = dispatcher()
    tab = desk.open_tab("/water-days/{add_weekly(desk, "Marka", :thursday)}")
    tab.click("Friday")
    tab.type("How often", "Every 2 weeks")
    tab.type("Counting from", "")
    tab.type("How often", "Every week")
    tab.click("Save")
    expect tab.is_visible("Every Thursday and Friday")
  })
}

test "a neighborhood is saved unless a field that's shown is missing" with test_tabs {
  set_time_limit(2m)
  play(() => {
    (weeks, date) = (each(1..=4), each("", "2027-03-09"))
    desk = dispatcher()
    tab = desk.open_tab("/water-days")
    tab.click("Add a neighborhood")
    tab.type("Name", "Sahab")
    tab.click("Tuesday")
    tab.type("How often", "Every 2 weeks")
    tab.type("Counting from", date)
    tab.type("How often", if weeks == 1 { "Every week" } else { "Every {weeks} weeks" })
    is_missing = date == "" and tab.is_visible("Counting from")
    expect is_missing == (date == "" and weeks > 1)
    tab.click("Add")
    expect desk.send(Server.neighborhoods.list()).is_empty() == is_missing
  })
}

test "a neighborhood whose water comes today says so" with test_tabs {
  play(() => {
    _ = add_weekly(dispatcher(), "Marka", :monday)
    tab = joined("huda").open_tab("/water-days")
    expect tab.texts(css("tbody tr > *"))[..3] == ["Marka", "Every Monday", "Today"]
    tab.click("Marka")
    expect tab.is_disabled("Mon, Mar 1") and not tab.is_visible("Save")
  })
}

test "the dispatcher removes a neighborhood" with test_tabs {
  play(() => {
    desk = dispatcher()
    tab = desk.open_tab("/water-days/{add_weekly(desk, "Marka", :thursday)}")
    tab.click("Remove")
    tab.click("Remove it")
    expect tab.address() == "/water-days" and desk.send(Server.neighborhoods.list()).is_empty()
  })
}

test "a name that's taken, a stale edit and a day off the calendar are refused" {
  play(() => {
    desk = dispatcher()
    (id, _) = (add_weekly(desk, "Marka", :thursday), add_weekly(desk, "Sahab", :sunday))
    expect add_weekly(desk, "MARKA ", :monday) fails e and e.message.contains("already")

    marka = Details { name: "Marka", rota: weekly([:thursday]) }
    renaming = Edit.of(marka, Details { ..marka, name: "Sahab" })
    expect desk.send(Server.neighborhoods.change(id, renaming)) fails e
      and e.message.contains("already")
    stale = Edit.of(Details { ..marka, rota: weekly([:monday]) }, marka)
    expect desk.send(Server.neighborhoods.change(id, stale)) fails e
      and e.code == "changed_elsewhere"

    for day in [march(-8), march(35), Int.max_value()] {
      expect desk.send(Server.neighborhoods.set_day(id, day, true)) fails e and e.kind is :invalid
    }

    for day in [march(-7), march(34)] { desk.send(Server.neighborhoods.set_day(id, day, true)) }
  })
}

test "nobody else can change the neighborhoods" {
  play(() => {
    id = add_weekly(dispatcher(), "Marka", :thursday)
    for person in [joined("huda"), plumber("rana")] {
      marka = person.send(Server.neighborhoods.one(id))
      details = Details { name: marka.name, rota: marka.schedule.rota }
      expect add_weekly(person, "Sahab", :monday) fails e and e.kind is :forbidden
      expect person.send(Server.neighborhoods.change(id, Edit.of(details, details))) fails e
        and e.kind is :forbidden
      expect person.send(Server.neighborhoods.set_day(id, march(2), true)) fails e
        and e.kind is :forbidden
      expect person.send(Server.neighborhoods.remove(Seen.of(marka))) fails e
        and e.kind is :forbidden
    }

    expect anonymous().send(Server.neighborhoods.list()) fails e and e.kind is :signed_out
  })
}

test "the day changes at midnight in Amman" {
  play(() => {
    desk = dispatcher()
    wait(11h + 50m)
    expect desk.send(Server.neighborhoods.today()) == march(1)
    wait(10m)
    expect desk.send(Server.neighborhoods.today()) == march(2)
  })
}
