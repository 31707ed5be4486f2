// The box "Today's water has been and gone", in a report and in a correction.
import calls { Edit }
import test_tabs { BrowserTab, css }
import server/scenarios { TestClient, wait }
import ../share/days { march }
import ../share/tank { Figures, after_water, figures }
import ./corrections
import ./helpers {
  Opening, add_weekly, add_zarqa, been_and_gone, fill_in_report, opening, plumber, report_leak,
  set_water,
}
import ./jobs
import ./main { play }
import ./requests

with scenarios

test "a tank that didn't fill on its water day isn't taken to be full" with test_tabs {
  play(() => {
    Opening { desk, huda, .. } = opening()
    _ = add_weekly(desk, "Sahab", :monday)
    var tab = huda.open_tab("/report")
    fill_in_report(tab)
    expect tab.texts(css("label:has([type=checkbox])")).is_empty()  // Marka has no water today.
    tab.type("Neighborhood", "Sahab")
    tab.type("Water left (liters)", "500")
    tab.type("Daily use (liters)", "200")
    tab.type("Daily loss (liters)", "50")
    expect tab.is_visible("No dry days") and not tab.is_checked(been_and_gone)
    tab.click(been_and_gone)
    expect tab.is_visible("4 dry days")

    tab.click("Send the request")
    expect tab.is_visible("4 dry days") and tab.is_visible("Number 1 in the queue")
    expect tab.texts(css(".chart b")) == ["Water", "250", "0", "Dry", "Dry", "Dry", "Dry", "Water"]
    expect not tab.has_text(css(".advice"), "full")
    expect tab.has_text(css(".source"), been_and_gone)
    expect tab.has_text(css(".history"), been_and_gone)
    page = tab.address()
    tab.close()

    wait(24h)
    tab = huda.open_tab(page)
    expect tab.is_visible("About 500 liters in the tank today")
    expect not tab.has_text(css(".source"), "having filled")
    tab.click("Correct the figures")
    expect tab.texts(css("label:has([type=checkbox])")).is_empty()
    tab.close()

    wait(144h)
    tab = huda.open_tab(page)
    expect tab.is_visible("No dry days")
    tab.click("Correct the figures")
    expect not tab.is_checked(been_and_gone)
  })
}

test "a correction on the same day keeps the box checked, and a canceled day outweighs it"
    with test_tabs {
  play(() => {
    (Opening { desk, huda, .. }, rana) = (opening(), plumber("Rana"))
    sahab = add_weekly(desk, "Sahab", :monday)
    id = report_leak(huda, sahab, after_water(500, 200, 50))
    expect not desk.open_tab("/queue").screen().contains("Filling today")
    rana.send(Server.jobs.take_job(id))
    tab = rana.open_tab("/requests/{id}")
    tab.click("Correct the figures")
    expect tab.is_checked(been_and_gone)
    tab.type("Daily loss (liters)", "300")
    tab.click("Save")
    expect tab.is_visible("5 dry days") and tab.texts(css(".milestones dd"))[1] == "Wed, Mar 3"
    expect tab.texts(css(".history p")).count(line => line.contains(been_and_gone)) == 2

    set_water(desk, sahab, 1, false)
    wait(5s)
    expect tab.is_visible("6 dry days") and tab.texts(css(".milestones dd"))[1] == "Tomorrow"
    tab.close()
    wait(24h)
    expect huda.send(Server.requests.one(id)).summary.forecast.figures == figures(0, 200, 300)
  })
}

test "the box isn't saved as checked on a day without water" {
  play(() => {
    Opening { desk, huda, marka, .. } = opening()
    (checked, unchecked) = (after_water(500, 200, 50), figures(500, 200, 50))
    id = report_leak(huda, marka, checked)
    expect huda.send(Server.corrections.correct(id, Edit.of(unchecked, checked), march(1)))
      == unchecked
    set_water(desk, marka, 1, true)
    detail = huda.send(Server.requests.one(id))
    expect detail.summary.forecast.dry_days() == 0 and not detail.was_after_water
    expect detail.history.map(it => it.what) == [:corrected(unchecked), :reported(unchecked)]
  })
}

// ## Across midnight

// Huda starts a report for Zarqa, which has water today and tomorrow, and checks the box.
fn start_report_after_water(huda: TestClient) -> BrowserTab {
  tab = huda.open_tab("/report")
  fill_in_report(tab)
  tab.type("Neighborhood", "Zarqa")
  tab.type("Water left (liters)", "500")
  tab.type("Daily use (liters)", "200")
  tab.type("Daily loss (liters)", "50")
  tab.click(been_and_gone)
  wait(3s)  // A real browser takes a moment to store what's typed.
  tab
}

test "a box that was checked before midnight isn't taken to be about the next day" with test_tabs {
  play(() => {
    Opening { desk, huda, .. } = opening()
    id = report_leak(huda, add_zarqa(desk), figures(100, 200, 300))
    wait(11h + 59m)
    (reporting, correcting) = (huda.open_tab("/report"), desk.open_tab("/requests/{id}"))
    reporting.type("Neighborhood", "Zarqa")
    correcting.click("Correct the figures")
    for tab in [reporting, correcting] { tab.click(been_and_gone) }
    wait(70s)
    for tab in [reporting, correcting] { expect not tab.is_checked(been_and_gone) }
  })
}

test "a box that's checked again after midnight is saved for the new day" with test_tabs {
  play(() => {
    Opening { desk, huda, .. } = opening()
    id = report_leak(huda, add_zarqa(desk), after_water(500, 200, 50))
    wait(11h + 59m)
    tab = huda.open_tab("/requests/{id}")
    tab.click("Correct the figures")
    expect tab.is_checked(been_and_gone)
    wait(70s)
    expect not tab.is_checked(been_and_gone)
    tab.click(been_and_gone)
    tab.click("Save")
    tab.click("Keep mine")  // Midnight has changed the figures under the form.
    tab.click("Save")
    saved = huda.send(Server.requests.one(id))
    expect saved.estimated_on == march(2) and saved.summary.forecast.dry_days() == 3
  })
}

test "a box that's sent before midnight, and arrives after it, isn't saved for the new day"
    with test_tabs {
  play(() => {
    Opening { desk, huda, .. } = opening()
    id = report_leak(huda, add_zarqa(desk), figures(2_000, 200, 50))
    wait(11h + 59m + 50s)
    is_new = each(true, false)
    tab = if is_new { start_report_after_water(huda) } else { huda.open_tab("/requests/{id}") }
    if not is_new {
      tab.click("Correct the figures")
      tab.type("Water left (liters)", "500")
      tab.click(been_and_gone)
    }

    tab.set_network(:offline)
    tab.click(if is_new { "Send the request" } else { "Save" })
    wait(15s)
    tab.set_network(:ok)
    wait(15s)
    saved = huda.send(Server.requests.one(huda.send(Server.requests.mine())[0].id))
    expect saved.estimated_on == march(2)
      and saved.history[0].what
        == if is_new { :reported(figures(500, 200, 50)) } else { :corrected(figures(500, 200, 50)) }
  })
}

test "a box that was checked last night is unchecked when the form is opened again" with test_tabs {
  play(() => {
    Opening { desk, huda, .. } = opening()
    _ = add_zarqa(desk)
    wait(11h)
    start_report_after_water(huda).close()
    wait(9h)
    tab = huda.open_tab("/report")
    expect tab.value("Water left (liters)") == "500" and not tab.is_checked(been_and_gone)
    checks_again = each(false, true)
    if checks_again { tab.click(been_and_gone) }
    tab.click("Send the request")
    expect tab.address().starts_with("/requests/")
    expect tab.is_visible(if checks_again { "3 dry days" } else { "No dry days" })
  })
}

type Return = closed_tab | reload | back | hidden_tab | offline

test "however the form comes back, the box is only checked on the day that she checked it"
    with test_tabs {
  set_time_limit(3m)
  play(() => {
    Opening { desk, huda, .. } = opening()
    has_two_days = each(true, false)
    _ = if has_two_days { add_zarqa(desk) } else { add_weekly(desk, "Zarqa", :monday) }
    wait(11h + 58m)
    var tab = start_report_after_water(huda)
    (way, away) = (each(Return.all), each(30s, 3m, 10m))  // Back waits for new data after 5m.
    match way {
      :closed_tab => tab.close()
      :reload | :hidden_tab => tab.hide()
      :back => tab.click("My home")
      :offline => tab.set_network(:offline)
    }

    wait(away)
    match way {
      :closed_tab => tab = huda.open_tab("/report")
      :reload => {
        tab.reload()
        tab.show()
      }
      :back => tab.back()
      :hidden_tab => tab.show()
      :offline => tab.set_network(:ok)
    }

    wait(5s)
    is_monday = away == 30s
    if is_monday or has_two_days { expect tab.is_checked(been_and_gone) == is_monday }
    tab.reload()  // It holds a second time too.
    expect tab.value("Water left (liters)") == "500" and tab.value("Address") == "4 Fig Lane"
    tab.click("Send the request")
    saved = huda.send(Server.requests.mine())[0].forecast.figures
    expect saved == Figures { ..figures(500, 200, 50), is_after_water: is_monday }
  })
}

test "a week later, Back still has what she typed, and not the box" with test_tabs {
  set_time_limit(3m)
  play(() => {
    Opening { desk, huda, .. } = opening()
    _ = add_zarqa(desk)
    tab = start_report_after_water(huda)
    tab.click("My home")
    tab.hide()
    wait(168h)
    tab.show()
    tab.back()
    expect tab.value("Water left (liters)") == "500" and not tab.is_checked(been_and_gone)
  })
}
