import test_tabs { css }
import server/scenarios { anonymous, checkpoint }
import ./account
import ./helpers {
  Opening, as_seen, dispatcher, id_of, invited, joined, mailed_code, opening, plumber, signed_in,
}
import ./jobs
import ./main { play }
import ./people
import ./reset

test "the dispatcher invites a plumber, promotes her, and disables her" with scenarios, test_tabs {
  play(() => {
    (desk, since) = (dispatcher().open_tab("/people"), checkpoint())
    desk.click("Invite someone")
    desk.type("Their name", "Rana")
    desk.type("Their email", "rana@example.com")
    desk.click("Invite")
    expect desk.texts(css("tbody tr:last-child .badge")) == ["Invited"]
    anonymous().send(Server.reset.set_password(mailed_code("rana", since), "a-password"))

    rana = signed_in("rana")
    expect rana.send(Server.account.me()).role is :plumber
    desk.click("Change rana@example.com")
    desk.click("Make a dispatcher")
    expect rana.send(Server.people.list()).size == 2
    desk.click("Change rana@example.com")
    desk.click("Disable")
    expect desk.texts(css("tbody .badge")) == ["Disabled"]
    expect rana.send(Server.people.list()) fails e and e.kind is :signed_out
  })
}

test "a plumber can't list, invite, promote or disable anyone" with scenarios {
  play(() => {
    ((rana, _), (_, id)) = (invited("rana", :plumber), invited("huda"))
    inviting = Server.people.invite("Omar", "omar@example.com", :customer)
    expect rana.send(inviting) fails e and e.kind is :forbidden
    expect rana.send(Server.people.list()) fails e and e.kind is :forbidden
    expect rana.send(Server.people.set_role(id, :plumber)) fails e and e.kind is :forbidden
    expect rana.send(Server.people.set_disabled(id, true)) fails e and e.kind is :forbidden
  })
}

test "a dispatcher can disable another, even the first, but not herself" with scenarios {
  play(() => {
    ((dina, dina_id), first) = (invited("dina", :dispatcher), dispatcher())
    dina.send(Server.people.set_disabled(id_of(dina, "dispatcher"), true))
    expect first.send(Server.people.list()) fails e and e.kind is :signed_out
    expect dina.send(Server.people.set_disabled(dina_id, true)) fails e and e.kind is :forbidden
  })
}

test "withdrawing an invitation ends its link, and frees its address" with scenarios, test_tabs {
  play(() => {
    (desk, since) = (dispatcher(), checkpoint())
    desk.send(Server.people.invite("Rana", "rana@example.com", :dispatcher))
    desk.send(Server.people.invite("Lina", "lina@example.com", :plumber))
    (ranas_code, linas_code) = (mailed_code("rana", since), mailed_code("lina", since))

    tab = desk.open_tab("/people")
    tab.click("Change rana@example.com")
    tab.click("Withdraw the invitation")
    expect tab.texts(css("tbody tr > :first-child")) == ["Dispatcher", "Lina"]
    expect anonymous().send(Server.reset.set_password(ranas_code, "a-password")) fails e
      and e.kind is :invalid
    expect joined("Rana").send(Server.account.me()).role is :customer

    anonymous().send(Server.reset.set_password(linas_code, "a-password"))
    expect signed_in("lina").send(Server.account.me()).name == "Lina"
  })
}

test "only the dispatcher withdraws an invitation, and only until it's accepted" with scenarios {
  play(() => {
    (desk, (rana, rana_id)) = (dispatcher(), invited("Rana", :plumber))
    desk.send(Server.people.invite("Lina", "lina@example.com", :plumber))
    expect rana.send(Server.people.withdraw(id_of(desk, "lina"))) fails e and e.kind is :forbidden
    expect desk.send(Server.people.withdraw(rana_id)) fails e and e.code == "in_use"
    expect desk.send(Server.people.list()).map(it => it.name).sorted()
      == ["Dispatcher", "Lina", "Rana"]
  })
}

test "the dispatcher renames a former plumber, and her history shows it" with scenarios, test_tabs {
  play(() => {
    (Opening { desk, id, .. }, (rana, rana_id)) = (opening(), invited("Rana", :plumber))
    rana.send(Server.jobs.take_job(id))
    rana.send(Server.jobs.release(as_seen(rana, id)))
    desk.send(Server.people.set_role(rana_id, :customer))
    tab = desk.open_tab("/people")
    for (account_name, name) in [("rana", "Rana Haddad"), ("dispatcher", "Dina")] {
      tab.click("Change {account_name}@example.com")
      expect tab.is_visible("Disable") == (account_name == "rana")
      tab.click("Change name")
      tab.type("Their name", name)
      tab.click("Save")
    }

    expect tab.texts(css("tbody tr > :first-child")) == ["Dina", "Huda", "Rana Haddad"]
    tab.visit("/requests/{id}")
    expect tab.texts(css(".history bdi")) == ["Rana Haddad", "Rana Haddad", "The customer"]
  })
}

test "only the dispatcher renames someone else, and only from the name that she saw"
    with scenarios {
  play(() => {
    (desk, (rana, rana_id)) = (dispatcher(), invited("Rana", :plumber))
    renaming = Server.people.rename(rana_id, Edit.of("Rana", "Lina"))
    for other in [rana, plumber("Lina"), joined("Huda")] {
      expect other.send(renaming) fails e and e.kind is :forbidden
    }

    _ = desk.send(Server.people.rename(rana_id, Edit.of("Rana", "Rana Haddad")))
    expect desk.send(renaming) fails e and e.code == "changed_elsewhere"
    expect desk.send(Server.people.rename("nobody", Edit.of("Rana", "Lina"))) fails e
      and e.kind is :not_found
  })
}
