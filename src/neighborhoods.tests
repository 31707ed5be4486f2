import test_tabs { css }
import server/scenarios { anonymous }
import ./account { dispatcher, joined }
import ./main { play }
import ./people { plumber }

with scenarios

test "the dispatcher adds a neighborhood, but not twice" with test_tabs {
  play(() => {
    tab = dispatcher().open_tab("/")
    for name in ["Marka", "MARKA "] {
      tab.type("Name", name)
      tab.click("Add")
    }

    expect tab.is_visible("There's already a neighborhood with that name.")
    expect tab.texts(css("main li")) == ["Marka"]
  })
}

test "nobody else can change the neighborhoods" {
  play(() => {
    for person in [joined("huda"), plumber("rana")] {
      expect person.send(Server.neighborhoods.add("Sahab")) fails e and e.kind is :forbidden
    }

    expect anonymous().send(Server.neighborhoods.list()) fails e and e.kind is :signed_out
  })
}
