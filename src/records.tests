import test_tabs { BrowserTab, css }
import server/scenarios { wait }
import ../share/phones { Line, Spelling }
import ../share/tank { figures }
import ./helpers {
  Opening, add_weekly, as_seen, contact_at, dispatcher, invited, opening, plumber, report_leak,
}
import ./jobs
import ./main { play }
import ./people
import ./requests

with scenarios

test "the dispatcher finds a closed request by its street" with test_tabs {
  play(() => {
    Opening { desk, marka, id, .. } = opening()
    _ = report_leak(desk, marka, figures(900, 200, 100), contact_at("4 Fig Lane"))
    desk.send(Server.requests.cancel(as_seen(desk, id)))
    tab = desk.open_tab("/records")
    expect tab.texts(css("tbody .badge")) == ["Waiting", "Canceled"]

    tab.type("Search", "olive 0795550101")
    wait(1s)
    expect tab.texts(css(".lines > *"))
      == ["Leaking pipe", "Request 1", "Umm Khaled", "079 555 0101", "12 Olive Street", "Marka"]
    expect tab.is_visible("Mar 1, 2027") and tab.address() == "/records"
  })
}

test "the dispatcher finds a caller by the number that her phone shows" {
  play(() => {
    desk = opening().desk
    for typed in ["+962795550101", "079-555-0101"] {
      expect desk.send(Server.records.search(Query { search: typed })).total == 1
    }
  })
}

test "a search finds just the same number, however each of them is written" (
  line: Line,
  saved: Spelling,
  typed: Spelling,
) {
  record = Record {
    id: "",
    number: 1,
    contact: Contact { name: "Huda", phone: line.written(saved), address: "Olive Street" },
    neighborhood: "Marka",
    leak: :pipe,
    reported_at: Moment.epoch(),
    stage: :waiting,
  }

  expect Query { search: line.written(typed) }.search_words().all(word => record.mentions(word))

  next_door = Line { ..line, rest: (line.rest + 1) % 10_000_000 }
  expect not record.mentions(next_door.written(Spelling { ..typed, prefix: :zeros, gap: :dash }))
}

// Whether each of the number's groups of digits is drawn to the right of the one before.
fn reads_in_order(tab: BrowserTab, groups: [Str]) -> Bool {
  lefts = groups.map(group => tab.bounding_box(css("main *", text: group)).x)
  lefts == lefts.sorted() and lefts[0] < lefts[1]
}

fn with_phone(phone: Str) -> Contact {
  Contact { name: "Umm Khaled", phone, address: "4 Fig Lane" }
}

test "a number in Arabic digits reads from left to right, and dials as it did" with test_tabs {
  play(() => {
    desk = dispatcher()
    phone = each("٠٧٩ ٥٥٥ ٠١٢٣", "٠٧٩-٥٥٥-٠١٢٣")
    marka = add_weekly(desk, "Marka", :sunday)
    id = report_leak(desk, marka, figures(900, 200, 100), with_phone(phone), checked_on: none)
    tab = desk.open_tab("/tankers?lang={each("en", "ar")}")
    expect reads_in_order(tab, ["٠٧٩", "٥٥٥", "٠١٢٣"])
    expect tab.attribute(phone, "href") == "tel:0795550123"
    tab.visit("/requests/{id}")
    expect reads_in_order(tab, ["٠٧٩", "٥٥٥", "٠١٢٣"])
    expect tab.attribute(phone, "href") == "tel:0795550123"
    tab.visit("/records")
    expect reads_in_order(tab, ["٠٧٩", "٥٥٥", "٠١٢٣"])
  })
}

test "every screen shows a number's groups in the order typed, whatever is around them"
    with test_tabs {
  set_time_limit(2m)
  play(() => {
    (desk, rana) = (dispatcher(), plumber("Rana"))
    (pattern, language) =
      (each("+A (B) C", "A/B.C بعد 5", "بيت A B-C", "A أو B أو C"), each("en", "ar"))
    groups: [Str] = each(["٠٧٩", "٥٥٥", "٠١٢٣"], ["079", "555", "0123"], ["۰۷۹", "555", "٠١٢٣"])
    phone = pattern.replace("A", groups[0]).replace("B", groups[1]).replace("C", groups[2])
    marka = add_weekly(desk, "Marka", :sunday)
    id = report_leak(desk, marka, figures(900, 200, 100), with_phone(phone), checked_on: none)
    rana.send(Server.jobs.take_job(id))
    expect reads_in_order(rana.open_tab("/my-jobs?lang={language}"), groups)
    tab = desk.open_tab("/?lang={language}")
    for page in ["/tankers", "/records", "/requests/{id}"] {
      tab.visit(page)
      expect tab.is_visible(phone) and reads_in_order(tab, groups)
    }
  })
}

test "request 7 comes before those that only have a 7 in their phone numbers" {
  play(() => {
    Opening { desk, marka, .. } = opening()
    for _ in 2..=9 { _ = report_leak(desk, marka, figures(900, 200, 100)) }
    found = desk.send(Server.records.search(Query { search: "7" }))
    expect found.rows.map(it => it.number) == [7, 9, 8, 6, 5, 4, 3, 2, 1]
  })
}

test "every request is first in a search for its number, wherever else that number appears" {
  play(() => {
    Opening { desk, marka, .. } = opening()
    every_number = List.filled_by(13, i => Text("{i + 1}")).join(" ")
    for _ in 2..=13 {
      _ = report_leak(desk, marka, figures(900, 200, 100), contact_at(every_number))
    }

    for number in 1..=13 {
      found = desk.send(Server.records.search(Query { search: " {number} ", page_size: 10 }))
      expect found.rows[0].number == number
    }
  })
}

test "the records come in pages, can be filtered, and are only for the dispatcher" {
  play(() => {
    Opening { desk, huda, marka, id } = opening()
    for _ in 0..11 { _ = report_leak(desk, marka, figures(900, 200, 100)) }
    huda.send(Server.requests.cancel(as_seen(huda, id)))
    second_page = Server.records.search(Query { page: 2, page_size: 10 })
    expect desk.send(second_page).rows.map(it => it.number) == [2, 1]
    expect desk.send(Server.records.search(Query { filter: "stage:waiting" })).total == 11
    for person in [huda, plumber("Rana")] {
      expect person.send(second_page) fails e and e.kind is :forbidden
    }
  })
}

test "a dispatcher who is demoted loses the records that she had open" with test_tabs {
  play(() => {
    (desk, (dina, dina_id)) = (opening().desk, invited("Dina", :dispatcher))
    tab = dina.open_tab("/records")
    expect tab.is_visible("12 Olive Street")
    desk.send(Server.people.set_role(dina_id, :plumber))
    wait(5s)
    expect not tab.is_visible("12 Olive Street")
    expect tab.texts(css("h1")) == ["You don't have permission to do that."]
  })
}
