// Scenes run the real main on a simulated network, disk and clock.
import test_tabs { css, open_tab }
import server/scenarios
import ./helpers { joined, sign_in_by_form }  // `joined` is for stet eval.

// Starts the server and runs a scene.
pub fn play(scene: fn()) {
  settings: [Str] = [
    "ADMIN_EMAIL=dispatcher@example.com",
    "ADMIN_PASSWORD=a-password",
    "SMTP={scenarios.mail_relay_address("smtp")}",
    "MAIL_FROM=app@example.com",
    "SITE_URL=https://app.example",
  ]

  scenarios.run(main, settings: settings, scene)
}

test "README.md's example gives the same answer on each day of the week" with scenarios, test_tabs {
  play(() => {
    weekdays: [Str] = ["Sunday", "Monday", "Tuesday", "Wednesday", "Thursday", "Friday", "Saturday"]
    days_after_monday = each(0..7)
    scenarios.wait(24h * days_after_monday)
    yesterday = weekdays[days_after_monday]

    tab = open_tab("/")
    sign_in_by_form(tab, "dispatcher", "a-password")
    tab.click("Water days")
    tab.click("Add a neighborhood")
    tab.type("Name", "Marka")
    tab.click(yesterday)
    tab.click("Add")

    tab.click("Queue")
    tab.click("Enter a phone request")
    tab.type("Neighborhood", "Marka")
    tab.type("What's wrong", "Leaking pipe")
    tab.type("Water left (liters)", "1800")
    tab.type("Daily use (liters)", "200")
    tab.type("Daily loss (liters)", "300")
    tab.type("Who to ask for", "Umm Khaled")
    tab.type("Phone", "079 555 0101")
    tab.type("Address", "12 Olive Street")
    tab.click("Send the request")

    expect tab.address().starts_with("/requests/") and tab.is_visible("3 dry days")
    expect tab.texts(css(".milestones :is(dt, dd)"))[..2] == ["Repair by", "Tomorrow"]
  })
}
