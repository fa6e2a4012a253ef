// What becomes of an invitation when the person who sent it is disabled or demoted.
import tasks
import test_tabs { css }
import server/scenarios { TestClient, anonymous, checkpoint, kill, start, wait }
import ./main { play }
import ./reset
import ./team { accept, id_of, invite, mailed_code, new_member, signed_in }
import ./people
import ./account

with scenarios

fn invitees(staff: TestClient) -> List<Text> {
  staff.send(Server.people.list()).filter(it => it.is_invited).map(it => copy it.name)
}

test "disabling an admin ends her invitations for good, and leaves those who have accepted" {
  play(() => {
    (ada, ada_id, bo) = (new_member("ada", :admin), id_of("ada"), signed_in("admin"))
    link = invite(ada, "x", :admin)
    expect accept(invite(ada, "y", :volunteer))
    bo.send(Server.people.set_disabled(ada_id, true))
    expect bo.send(Server.people.list()).map(it => copy it.name) == ["Admin", "ada", "y"]
    expect not accept(link)

    wait(15m)  // Nobody is mailed twice within ten minutes.
    since = checkpoint()
    for name in ["x", "y"] {
      anonymous().send(Server.reset.send_link("{name}@example.com"))
    }

    _ = mailed_code("y", since)
    wait(1m)
    expect since.outgoing_calls("MAIL x@example.com").is_empty()
    expect signed_in("y").send(Server.account.my_name()) == "y"

    bo.send(Server.people.set_disabled(ada_id, false))
    expect not accept(link)
    fresh_link = invite(bo, "x", :admin)
    expect not accept(link) and accept(fresh_link)
    expect signed_in("x").send(Server.account.is_admin())
  })
}

test "a demotion ends the invitations that are that person's, and that they couldn't now send" {
  play(() => {
    (ada, ada_id, bo) = (new_member("ada", :admin), id_of("ada"), signed_in("admin"))
    sam = new_member("sam", :staff)
    (x, y, z) =
      (invite(ada, "x", :staff), invite(ada, "y", :volunteer), invite(sam, "z", :volunteer))
    ada.send(Server.people.set_role(id_of("z"), :admin))
    _ = invite(ada, "w", :admin)
    w = invite(bo, "w", :admin)

    bo.send(Server.people.set_role(ada_id, :staff))
    expect invitees(bo) == ["y", "w"]
    bo.send(Server.people.set_role(ada_id, :volunteer))
    expect invitees(bo) == ["w"]
    bo.send(Server.people.set_role(ada_id, :admin))
    expect not accept(x) and not accept(y) and not accept(z) and accept(w)
  })
}

test "a link from Forgot your password? works, but ends with the invitation that it replaces" {
  play(() => {
    (ada, bo) = (new_member("ada", :admin), signed_in("admin"))
    _ = invite(ada, "x", :admin)
    wait(15m)
    since = checkpoint()
    anonymous().send(Server.reset.send_link("x@example.com"))
    link = mailed_code("x", since)
    if each(false, true) {
      bo.send(Server.people.set_disabled(id_of("ada"), true))
      expect bo.send(Server.people.list()).map(it => copy it.name) == ["Admin", "ada"]
      expect not accept(link)
    } else {
      expect accept(link) and signed_in("x").send(Server.account.is_admin())
    }
  })
}

test "People explains that, and drops an invitation as it ends" with test_tabs {
  play(() => {
    _ = invite(new_member("ada", :admin), "x", :admin)
    tab = signed_in("admin").open_tab("/people")
    expect tab.has_text(
      css("form"),
      "an invitation ends if whoever last sent it or changed its role",
    )
    expect tab.is_visible("Delete x@example.com")
    tab.click("Disable ada@example.com")
    expect not tab.is_visible("Delete x@example.com")
  })
}

test "an invitation that's sent or accepted as its owner is disabled doesn't outlast that" {
  play(() => {
    (ada, ada_id, bo) = (new_member("ada", :admin), id_of("ada"), signed_in("admin"))
    link = invite(ada, "x", :admin)
    stopping =
      each(Server.people.set_disabled(ada_id, true), Server.people.set_role(ada_id, :staff))
    simulate(only: [], () => {
      replies = tasks.map_index(3, i => match i {
        0 => bo.post_call(stopping)
        1 => ada.post_call(Server.people.invite("y", "y@example.com", :admin))
        else => anonymous().post_call(Server.reset.set_password(link, "a-password"))
      })

      expect replies[0].status() == 200 and invitees(bo).is_empty()
      has_account = bo.send(Server.people.list()).any(it => it.name == "x")
      expect has_account == (replies[2].status() == 200)
    })
  })
}

test "an invitation still has its owner after a restart" {
  play(() => {
    link = invite(new_member("ada", :admin), "x", :admin)
    kill()
    start([])
    signed_in("admin").send(Server.people.set_disabled(id_of("ada"), true))
    expect not accept(link)
  })
}
