import test_tabs { css, open_tab }
import server/scenarios { becomes_true, Reply, anonymous, checkpoint }
import ./main { play }
import ./team { Team, id_of, mailed_code, new_member, sign_in_by_form, signed_in }
import ./people

fn post_join(name: Str, code: Text?) -> Reply {
  anonymous().post_call(Server.account.join(name, "{name}@example.com", "a-password", code))
}

test "signing in takes the right password, which its owner can change" with scenarios, test_tabs {
  play(() => {
    (_, tab) = (new_member("ann"), open_tab("/team"))
    sign_in_by_form(tab, "ann", "a-wrong-one")
    expect tab.is_visible("Those details don't match an account.")
    sign_in_by_form(tab, "ann", "a-password")
    tab.visit("/account")
    tab.type("Current password", "a-password")
    tab.type("New password", "another-password")
    tab.click("Change password")
    expect tab.is_visible("Your password has been changed.")
  })
}

test "a form is still there after its session has ended, and staff have signed in again"
    with scenarios, test_tabs {
  play(() => {
    team = Team()
    sam = team.staff.open_tab("/team/animals/{team.publish("Ace")}")
    sam.click("Add an enquiry")
    sam.type("Name", "Priya")
    for is_disabled in [true, false] {
      signed_in("admin").send(Server.people.set_disabled(id_of("sam"), is_disabled))
    }

    hidden_form = css(".signed-out form")  // A test's tab has no style sheet to hide it.
    expect becomes_true(1m, () => sam.is_visible("Your session has ended."))
    expect sam.count(hidden_form) == 1
    sign_in_by_form(sam, "sam", "a-password")
    expect not sam.is_visible("Your session has ended.") and sam.count(hidden_form) == 0
    expect sam.is_visible("Save enquiry") and sam.value("Name") == "Priya"
  })
}

test "nobody joins without the code that was mailed to their address" with scenarios {
  play(() => {
    since = checkpoint()
    _ = post_join("ann", none)
    code = if anyone_may_join { mailed_code("ann", since) } else { "" }
    refusal = if anyone_may_join { "That code is wrong" } else { "You need an invitation" }
    expect post_join("bo", code).contains(refusal)
    expect anonymous().send(Server.account.sign_in("bo@example.com", "a-password")) fails _
  })
}
