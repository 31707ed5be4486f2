import tasks
import test_tabs { open_tab }
import server/scenarios { anonymous, checkpoint }
import ../share/tank { figures }
import ./corrections
import ./helpers {
  Opening, as_seen, dispatcher, invited, joined, mailed_code, opening, plumber, post_join,
  report_leak, sign_in_by_form, signed_in,
}
import ./jobs
import ./main { play }
import ./people
import ./requests

test "a visitor joins as a customer, with the code that's mailed to her" with scenarios, test_tabs {
  play(() => {
    (tab, since) = (open_tab("/"), checkpoint())
    tab.click("Create an account")
    tab.type("Email", "ann@example.com")
    tab.type("Name", "Ann")
    tab.type("Password", "a-password")
    tab.click("Join")
    tab.type("Code", mailed_code("ann", since))
    tab.click("Join")
    expect tab.address() == "/my-home"
    expect signed_in("ann").send(Server.account.me()) == Me { name: "Ann", role: :customer }
  })
}

test "signing in takes the right password, which its owner can change" with scenarios, test_tabs {
  play(() => {
    (_, tab) = (joined("ann"), open_tab("/"))
    sign_in_by_form(tab, "ann", "a-wrong-one")
    expect tab.is_visible("Those details don't match an account.")
    sign_in_by_form(tab, "ann", "a-password")
    tab.visit("/account")
    tab.type("Current password", "a-password")
    tab.type("New password", "another-password")
    tab.click("Change password")
    expect tab.is_visible("Your password has been changed.")
  })
}

test "nobody joins without the code that was mailed to their address" with scenarios {
  play(() => {
    since = checkpoint()
    _ = post_join("ann", none)
    expect post_join("bo", mailed_code("ann", since)).contains("That code is wrong")
    expect anonymous().send(Server.account.sign_in("bo@example.com", "a-password")) fails _
  })
}

test "the first dispatcher can give her real name" with scenarios, test_tabs {
  play(() => {
    desk = dispatcher()
    tab = desk.open_tab("/account")
    tab.type("Name", "Dina")
    tab.click("Change name")
    expect desk.send(Server.account.me()).name == "Dina"
  })
}

test "a plumber can't pass her work off as a colleague's, even as a customer" with scenarios {
  play(() => {
    (Opening { desk, id, .. }, (rana, rana_id)) = (opening(), invited("Rana", :plumber))
    rana.send(Server.jobs.take_job(id))
    rana.send(Server.jobs.release(as_seen(rana, id)))
    renaming = Server.account.rename(Edit.of("Rana", "Lina"))
    expect rana.send(renaming) fails e and e.kind is :forbidden
    desk.send(Server.people.set_role(rana_id, :customer))
    expect rana.send(renaming) fails e and e.kind is :forbidden
    expect desk.send(Server.requests.one(id)).history.map(it => it.by else "customer")
      == ["Rana", "Rana", "customer"]
  })
}

test "a plumber is told to ask the dispatcher, and a customer renames herself"
    with scenarios, test_tabs {
  play(() => {
    (huda, rana) = (opening().huda, plumber("Rana"))
    (home, van) = (huda.open_tab("/account"), rana.open_tab("/account"))
    home.type("Name", "Huda Saleh")
    home.click("Change name")
    expect huda.send(Server.account.me()).name == "Huda Saleh"

    expect rana.send(Server.account.rename(Edit.of("Rana", "Lina"))) fails e
      and e.kind is :forbidden
    expect van.is_visible("To change your name, ask the dispatcher.")
    expect not van.is_visible("Change name")
    van.click("العربية")
    expect van.is_visible("لتغيير اسمكِ، اطلبي ذلك من المنسّقة.")
  })
}

// What a dispatcher did after she had reported a leak of her own.
type Deed = nothing | took_a_call | corrected_own_waiting | corrected_own_taken

test "a former worker can rename herself unless a history names her" with scenarios {
  play(() => {
    deed = each(Deed.all)
    (Opening { desk, marka, .. }, (dina, dina_id)) = (opening(), invited("Dina"))
    given = figures(900, 200, 100)
    own = report_leak(dina, marka, given)
    desk.send(Server.people.set_role(dina_id, :dispatcher))
    if deed is :took_a_call { _ = report_leak(dina, marka, given) }
    if deed is :corrected_own_taken { plumber("Rana").send(Server.jobs.take_job(own)) }
    if deed is :corrected_own_waiting | :corrected_own_taken {
      _ = dina.send(Server.corrections.correct(own, Edit.of(given, given)))
    }

    desk.send(Server.people.set_role(dina_id, :customer))
    is_free = deed is :nothing | :corrected_own_waiting
    expect dina.send(Server.account.may_rename()) == is_free
    reply = dina.post_call(Server.account.rename(Edit.of("Dina", "Lina")))
    expect reply.status() == if is_free { 200 } else { 403 }
  })
}

test "a renaming that's under way as she becomes a plumber can't change her first job's history"
    with scenarios {
  play(() => {
    (Opening { desk, id, .. }, (maha, maha_id)) = (opening(), invited("Maha"))
    simulate(only: [], () => {
      shown = tasks.map_index(2, i => {
        if i == 0 {
          desk.send(Server.people.set_role(maha_id, :plumber))
          maha.send(Server.jobs.take_job(id))
        } else {
          expect maha.post_call(Server.account.rename(Edit.of("Maha", "Lina"))).status() is 200
            | 403
        }

        copy desk.send(Server.requests.one(id)).history[0].by
      })

      expect desk.send(Server.requests.one(id)).history[0].by == shown[0]
    })
  })
}
