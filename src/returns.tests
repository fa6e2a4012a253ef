import tasks
import test_tabs { css }
import time { Date }
import server/scenarios { anonymous, wait }
import ./care
import ./gallery
import ./main { play }
import ./history
import ./team { Team, column, configure, new_member, shown_names }

with scenarios, test_tabs

test "undoing a mistaken adoption doesn't show visitors an animal who was on hold" {
  play(() => {
    team = Team()
    ace = team.write("Ace")
    team.add_photo(ace)
    team.release(ace)
    team.hold(ace)
    team.adopt(ace)
    team.take_back(ace)
    expect shown_names() == [] and anonymous().get("/photos/{ace}").status() == 404
    expect anonymous().send(Server.gallery.one(ace)) fails e and e.kind is :not_found

    sam = team.staff.open_tab("/team")
    expect sam.texts(css("#chores a")) == ["Ace"]
    expect sam.texts(css("#chores .badge")) == ["Check hold, due Mar 1"]
    sam.click(css("#chores a"))
    expect sam.texts(css("#status"))
      == ["Hidden from visitors. Just returned. Check back on Mar 1, 2027."]

    sam.click("End hold")
    expect shown_names() == ["Ace"] and anonymous().get("/photos/{ace}").status() == 200
    expect anonymous().send(Server.gallery.one(ace)).id == ace
  })
}

test "each of a pair comes back on a hold of its own, and they're shown once both have ended" {
  play(() => {
    team = Team()
    (ace, bea) = (team.publish("Ace"), team.publish("Bea"))
    team.bond(ace, bea)
    if each(false, true) { team.hold(ace) }
    team.staff.send(Server.care.depart(team.seen(ace), :other, ""))
    team.take_back(bea)
    expect shown_names() == []

    for id in [copy ace, copy bea] {
      sam = team.staff.open_tab("/team/animals/{id}")
      expect sam.texts(css("#status"))
        == ["Hidden from visitors. Just returned. Check back on Mar 1, 2027."]
      expect sam.texts(css(".timeline .what"))[..3]
        == ["On hold: just returned", "Back at the shelter", "Left the shelter"]
    }

    team.end_hold(ace)
    expect shown_names() == []
    team.end_hold(bea)
    expect shown_names() == ["Ace & Bea"]
  })
}

test "a returned animal keeps its balance, and gains no share until its hold ends" {
  play(() => {
    team = Team()
    configure(shelter => shelter.places = 1)
    [ace, bea, cub] = ["Ace", "Bea", "Cub"].map(name => team.publish(name)) else never
    expect team.proposal().places == [[ace]]
    team.confirm()
    team.adopt(bea)
    wait(24h)
    team.take_back(bea)
    expect team.proposal().places == [[cub]]
    team.confirm()

    sam = team.staff.open_tab("/team")
    expect sam.has_text(css(".day-list"), "out of 2 available animals")
    sam.visit("/team/shares")
    expect column(sam, 1) == ["Bea", "Ace", "Cub"]
    expect column(sam, 2) == ["1", "2", "2"] and column(sam, 3) == ["0.33", "0.83", "0.83"]
    sam.close()

    team.end_hold(bea)
    wait(24h)
    expect team.proposal().places == [[bea]]
  })
}

test "a return's check-back date is the shelter's date, and not UTC's" {
  play(() => {
    team = Team()
    configure(shelter => shelter.time_zone = "America/Los_Angeles")
    ace = team.publish("Ace")
    team.adopt(ace)
    wait(18h)  // It's 03:00 UTC on March 2.
    team.take_back(ace)
    expect team.record(ace).situation.status is :on_hold(hold)
      and hold.check_on == Date.of(2027, 3, 1)
  })
}

test "staff can change a return's hold, and can give its reason to any other" {
  play(() => {
    team = Team()
    (ace, bea) = (team.publish("Ace"), team.publish("Bea"))
    team.adopt(ace)
    team.take_back(ace)
    sam = team.staff.open_tab("/team/animals/{ace}")
    sam.click("Change hold")
    expect sam.value("Reason") == "returned" and sam.value("Check back on") == "2027-03-01"
    sam.type("Reason", "medical")
    sam.type("Check back on", "2027-03-09")
    sam.click("Save hold")
    expect sam.texts(css("#status"))
      == ["Hidden from visitors. Medical care. Check back on Mar 9, 2027."]

    sam.visit("/team/animals/{bea}")
    sam.click("Put on hold")
    sam.type("Reason", "returned")
    sam.click("Save hold")
    expect sam.texts(css("#status")) == ["Hidden from visitors. Just returned."]
  })
}

test "two staff record a pair's return at once, and it's saved once" {
  play(() => {
    team = Team()
    (ace, bea) = (team.publish("Ace"), team.publish("Bea"))
    team.bond(ace, bea)
    team.adopt(ace)
    staff = [copy team.staff, new_member("sue", :staff)]
    returning = [Server.care.take_back(team.seen(ace)), Server.care.take_back(team.seen(bea))]
    simulate(only: [], () => {
      replies = tasks.map_index(2, i => staff[i].post_call(returning[i]))
      expect replies.count(reply => reply.status() == 200) == 1
      expect replies.count(reply => reply.contains("changed_elsewhere")) == 1
      for id in [copy ace, copy bea] {
        events = team.staff.send(Server.history.of(id)).map(entry => copy entry.what)
        expect events[..3] == [:held(:returned), :returned, :departed(:adopted)]
        expect team.record(id).standing is :on_hold
      }
    })
  })
}
