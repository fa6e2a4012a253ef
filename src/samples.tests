import test_tabs { css, open_tab }
import server/scenarios
import ./main { play }
import ./roster
import ./team { Team, shown_names, signed_in }

with scenarios

test "an admin fills an empty shelter with samples, once" with test_tabs {
  play(() => {
    admin = signed_in("admin")
    tab = admin.open_tab("/team")
    tab.click("Load sample animals")
    tab.click("Load them")
    expect tab.texts(css(".places a")) == ["Barnaby", "Miso", "Tofu", "Clover"]
    expect shown_names().size == 10 and not tab.is_visible("Load sample animals")
    expect admin.send(Server.samples.load()) fails e
      and e.message == "Samples can only go in an empty shelter."
  })
}

test "a pair's card puts each name with that animal's facts and headline" with test_tabs {
  play(() => {
    signed_in("admin").send(Server.samples.load())
    visitor = open_tab("/?search=miso", browser: "visitor")
    expect visitor.texts(css(".pet-card .words > *")) == [
      "Miso & Tofu",
      "Miso", "Tabby · Female · 4 years", "Does the talking for both of them",
      "Tofu", "Shorthair · Male · 4 years", "Shy at first, then a lap for life",
    ]
  })
}

test "the samples have two New enquiries" with test_tabs {
  play(() => {
    admin = signed_in("admin")
    admin.send(Server.samples.load())
    tab = admin.open_tab("/team/enquiries")
    expect tab.texts(css(".enquiries .badge")) == ["New", "New"]
    expect tab.texts(css(".enquiries .pet-chip")) == ["Barnaby", "Miso", "Tofu"]
  })
}

test "nobody but an admin can load the samples" {
  play(() => {
    team = Team()
    for member in [copy team.volunteer, copy team.staff] {
      expect member.send(Server.samples.load()) fails e and e.kind is :forbidden
    }
  })
}

test "every screen fits a phone, and the tables fit a laptop" with test_tabs {
  set_time_limit(3m)
  play(() => {
    team = Team()
    team.run_samples(3)
    team.confirm()
    rows = team.staff.send(Server.roster.list(true))
    (miso, tofu) = (rows[13].face.id, rows[12].face.id)
    tab = signed_in("admin").open_tab("/")
    tab.resize(360, 800)
    screens: List<Text> = [
      "/", "/animals/{miso}", "/team", "/team/animals", "/team/animals/new", "/team/animals/{miso}",
      "/team/shares", "/team/shares/lists", "/team/settings", "/people", "/team/enquiries",
    ]

    for screen in screens {
      tab.visit(screen)
      expect not tab.overflows_horizontally(css("html"))
    }

    team.hold(tofu)
    tab.resize(1280, 800)
    for screen in ["/team/animals", "/team/shares"] {
      tab.visit(screen)
      expect not tab.overflows_horizontally(css(":has(> table)"))
    }
  })
}
