import test_tabs { css, open_tab }
import server/scenarios { becomes_true, anonymous, checkpoint, wait }
import ./main { play }
import ./team { Team, id_of, new_member, sign_in_by_form, signed_in }
import ./people

test "signing in takes the right password, which its owner can change" with scenarios, test_tabs {
  play(() => {
    (_, tab) = (new_member("ann"), open_tab("/team"))
    sign_in_by_form(tab, "ann", "a-wrong-one")
    expect tab.is_visible("Those details don't match an account.")
    sign_in_by_form(tab, "ann", "a-password")
    tab.visit("/account")
    tab.type("Current password", "a-password")
    tab.type("New password", "another-password")
    tab.click("Change password")
    expect tab.is_visible("Your password has been changed.")
  })
}

test "a form is still there after its session has ended, and staff have signed in again"
    with scenarios, test_tabs {
  play(() => {
    team = Team()
    sam = team.staff.open_tab("/team/animals/{team.publish("Ace")}")
    sam.click("Add an enquiry")
    sam.type("Name", "Priya")
    for is_disabled in [true, false] {
      signed_in("admin").send(Server.people.set_disabled(id_of("sam"), is_disabled))
    }

    hidden_form = css(".signed-out form")  // A test's tab has no style sheet to hide it.
    expect becomes_true(1m, () => sam.is_visible("Your session has ended."))
    expect sam.count(hidden_form) == 1
    sign_in_by_form(sam, "sam", "a-password")
    expect not sam.is_visible("Your session has ended.") and sam.count(hidden_form) == 0
    expect sam.is_visible("Save enquiry") and sam.value("Name") == "Priya"
  })
}

test "a direct call to join is refused, and makes no account and no mail" with scenarios {
  play(() => {
    (since, code) = (checkpoint(), each("null", `"k7qm-2x9d-ht4b"`))
    body =
      `{"name": "bo", "email": "bo@example.com", "password": "a-password", "code": ` + code + "}"
    reply = anonymous().post("/_calls/account/join", body)
    expect reply.status() == 403 and reply.contains("You need an invitation to join.")
    wait(1m)
    expect since.outgoing_calls("MAIL bo@example.com").is_empty()
    expect anonymous().send(Server.account.sign_in("bo@example.com", "a-password")) fails _
  })
}
