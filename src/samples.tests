import test_tabs { css, open_tab }
import server/scenarios
import ./main { play }
import ./team { Team, shown_names, sign_in_by_form, signed_in }

with scenarios

test "an admin fills an empty shelter with samples, once" with test_tabs {
  play(() => {
    admin = signed_in("admin")
    tab = admin.open_tab("/team")
    tab.click("Load sample animals")
    tab.click("Load them")
    expect tab.texts(css(".places a")) == ["Barnaby", "Miso", "Tofu", "Clover"]
    expect shown_names().size == 10 and not tab.is_visible("Load sample animals")
    expect admin.send(Server.samples.load()) fails e
      and e.message == "Samples can only go in an empty shelter."
  })
}

test "the example in README.md goes as it says" with test_tabs {
  play(() => {
    tab = open_tab("/team")
    sign_in_by_form(tab, "admin", "a-password")
    for button in [
      "Load sample animals",
      "Load them",
      "Confirm today's list",
      "See it as a visitor",
    ] {
      tab.click(button)
    }

    expect tab.texts(css("#featured h3")) == ["Barnaby", "Miso & Tofu", "Clover"]
  })
}

test "the samples have two New enquiries" with test_tabs {
  play(() => {
    admin = signed_in("admin")
    admin.send(Server.samples.load())
    tab = admin.open_tab("/team/enquiries")
    expect tab.texts(css(".enquiries .badge")) == ["New", "New"]
    expect tab.texts(css(".enquiries .pet-chip")) == ["Barnaby", "Miso", "Tofu"]
  })
}

test "nobody but an admin can load the samples" {
  play(() => {
    team = Team()
    for member in [copy team.volunteer, copy team.staff] {
      expect member.send(Server.samples.load()) fails e and e.kind is :forbidden
    }
  })
}
