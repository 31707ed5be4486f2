// A home's water when a water day is added or canceled after its deliveries and repairs.
import calls { Edit }
import random
import test_tabs { css }
import server/scenarios { kill, start, wait }
import ../share/days { march }
import ../share/supply { weekly }
import ../share/tank { Figures, figures }
import ../share/tanker { Need, load }
import ./corrections
import ./helpers {
  Opening, as_seen, on_tankers_page, opening, outlook, plumber, record_delivery, set_water,
  take_and_repair,
}
import ./main { play }
import ./neighborhoods { Details }
import ./requests

with scenarios

test "a missed water day that's canceled after a delivery no longer fills the tank" with test_tabs {
  play(() => {
    Opening { desk, huda, marka, id } = opening()
    wait(168h)
    record_delivery(huda, id, 500)
    expect outlook(huda, id) == (2_000, 2, load(1_000, 12, 13))
    lines = huda.send(Server.requests.one(id)).history

    set_water(desk, marka, 7, false)
    expect outlook(huda, id) == (500, 5, load(2_000, 9, 12))
    for page in ["/queue", "/tankers", "/requests/{id}"] {
      expect desk.open_tab(page).is_visible("5 dry days")
    }

    tab = huda.open_tab("/requests/{id}")
    expect tab.is_visible("About 500 liters in the tank today")
    expect tab.texts(css(".source"))
      == ["Estimated by the customer on Mon, Mar 1. A tanker's water was added on Mon, Mar 8."]
    tab.click("Correct the figures")
    expect tab.value("Water left (liters)") == "500"

    set_water(desk, marka, 7, true)
    expect outlook(huda, id) == (2_000, 2, load(1_000, 12, 13))
    expect huda.send(Server.requests.one(id)).history == lines
  })
}

test "a past water day can be canceled after a delivery and a change of the usual days" {
  play(() => {
    Opening { desk, huda, marka, id } = opening()
    wait(168h)
    record_delivery(huda, id, 500)
    was = Details { name: "Marka", rota: weekly([:sunday]) }
    typed = Edit.of(was, Details { ..was, rota: weekly([:thursday]) })
    _ = desk.send(Server.neighborhoods.change(marka, typed))
    expect outlook(huda, id) == (2_000, 0, Need.no_load)
    expect huda.send(Server.requests.one(id)).summary.forecast.next_water == march(11)
    set_water(desk, marka, 7, false)
    expect outlook(huda, id) == (500, 2, load(1_000, 9, 10))
  })
}

test "each delivery counts on its own day, even after a restart" {
  play(() => {
    Opening { desk, huda, marka, id } = opening()
    wait(168h)
    record_delivery(huda, id, 500)
    wait(24h)
    record_delivery(huda, id, 1_200)
    kill()
    start([])
    set_water(desk, marka, 7, false)
    expect outlook(huda, id) == (1_200, 3, load(1_300, 11, 13))
  })
}

test "a correction stands as given, whatever becomes of the water days before it" {
  play(() => {
    Opening { desk, huda, marka, id } = opening()
    wait(168h)
    typed = Edit.of(figures(2_000, 200, 300), figures(700, 200, 300))
    _ = huda.send(Server.corrections.correct(id, typed))
    record_delivery(huda, id, 500)
    expect outlook(huda, id) == (1_200, 4, load(1_800, 10, 13))
    set_water(desk, marka, 7, false)
    expect outlook(huda, id) == (1_200, 4, load(1_800, 10, 13))
  })
}

test "a water day that's added after a repair and a delivery fills the tank" {
  play(() => {
    Opening { desk, huda, marka, id } = opening()
    wait(72h)
    take_and_repair(plumber("Rana"), id)
    record_delivery(huda, id, 100)
    expect outlook(huda, id) == (100, 3, load(500, 4, 6)) and on_tankers_page(desk) == [(1, 3)]
    set_water(desk, marka, 3, true)
    expect outlook(huda, id) == (1_800, 0, Need.no_load) and on_tankers_page(desk).is_empty()
  })
}

// ## Against a slow model

type Fact = came(Int) | mended | leaks_again

// Home A as NOTES.md tells it, with days of March. It shares no sums with the program.
data Diary {
  today: Int = 1,
  water_days: Set<Int>,
  given: (Int, Figures) = (1, figures(1_800, 200, 300)),
  since: List<(Int, Fact)> = [],
}

fn Diary.water(self) -> Int {
  (first_day, given) = @given
  var water = Int(given.water_left), loss = 300
  for day in first_day..=@today {
    for (_, fact) in @since.filter(it => it.0 == day) {
      match fact {
        :came(liters) => water = min(water + liters, 2_000)
        :mended => {
          if not @water_days.has(day) { water = max(0, water - loss) }
          loss = 0
        }
        :leaks_again => loss = 300
      }
    }

    if day == @today { break }
    if not @water_days.has(day) {
      water = max(0, water - 200 - loss)
    } else if not (day == first_day and given.is_after_water) {
      water = 2_000
    }
  }

  water
}

// A repair that no delivery has followed is forgotten.
fn Diary.reopen(edit self) {
  (day, latest) = @since.last() else panic("only a repaired home is reopened")
  if latest is :mended { _ = @since.pop() } else { @since.push((day, :leaks_again)) }
}

test "a home's water follows from all that has happened, by the water days as they now stand" {
  set_time_limit(3m)
  play(() => {
    (Opening { desk, marka, id, .. }, rana) = (opening(), plumber("Rana"))
    var diary = Diary { water_days: Set.of(List.filled_by(30, week => 7 * week)) }
    var dice = random.new(each(1..=14))
    for _ in 0..60 {  // Few enough that nobody's session runs out.
      detail = desk.send(Server.requests.one(id))
      match dice.below(10) {
        0..=2 => {
          wait(24h)
          diary.today += 1
        }
        3..=5 => if detail.allowed.has(:deliver) {
          liters = 1 + dice.below(900)
          record_delivery(desk, id, liters, is_another: true)
          diary.since.push((diary.today, :came(liters)))
        }
        6 => if detail.allowed.has(:reopen) {
          desk.send(Server.requests.reopen(as_seen(desk, id)))
          diary.reopen()
        } else {
          take_and_repair(rana, id)
          diary.since.push((diary.today, :mended))
        }
        7 => if detail.allowed.has(:correct) {
          is_after_water = diary.water_days.has(diary.today) and dice.below(3) > 0
          given = Figures { ..figures(dice.below(2_001), 200, 300), is_after_water }
          typed = Edit.of(detail.summary.forecast.figures, given)
          _ = desk.send(Server.corrections.correct(id, typed, march(diary.today)))
          (diary.given, diary.since) = ((diary.today, given), [])
        }
        else => {
          day = diary.today - dice.below(4)
          if not diary.water_days.swap_remove(day) { diary.water_days.add(day) }
          set_water(desk, marka, day, diary.water_days.has(day))
        }
      }

      expect outlook(desk, id).0 == diary.water()
    }
  })
}
