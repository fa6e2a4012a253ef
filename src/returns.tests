import test_tabs { css }
import server/scenarios { anonymous }
import ./care
import ./gallery
import ./main { play }
import ./photos { add_photo }
import ./team { Team, shown_names }

with scenarios, test_tabs

test "undoing a mistaken adoption doesn't show visitors an animal who was on hold" {
  play(() => {
    team = Team()
    ace = team.write("Ace")
    add_photo(team, ace)
    team.release(ace)
    team.hold(ace)
    team.adopt(ace)
    team.take_back(ace)
    expect shown_names() == [] and anonymous().get("/photos/{ace}").status() == 404
    expect anonymous().send(Server.gallery.one(ace)) fails e and e.kind is :not_found

    sam = team.staff.open_tab("/team")
    expect sam.texts(css("#chores a")) == ["Ace"]
    expect sam.texts(css("#chores .badge")) == ["Check hold, due Mar 1"]
    sam.click(css("#chores a"))
    expect sam.texts(css("#status"))
      == ["Hidden from visitors. Just returned. Check back on Mar 1, 2027."]

    sam.click("End hold")
    expect shown_names() == ["Ace"] and anonymous().get("/photos/{ace}").status() == 200
    expect anonymous().send(Server.gallery.one(ace)).id == ace
  })
}

test "each of a pair comes back on a hold of its own, and they're shown once both have ended" {
  play(() => {
    team = Team()
    (ace, bea) = (team.publish("Ace"), team.publish("Bea"))
    team.bond(ace, bea)
    if each(false, true) { team.hold(ace) }
    team.staff.send(Server.care.depart(team.seen(ace), :other, ""))
    team.take_back(bea)
    expect shown_names() == []

    for id in [copy ace, copy bea] {
      sam = team.staff.open_tab("/team/animals/{id}")
      expect sam.texts(css("#status"))
        == ["Hidden from visitors. Just returned. Check back on Mar 1, 2027."]
      expect sam.texts(css(".timeline .what"))[..3]
        == ["On hold: just returned", "Back at the shelter", "Left the shelter"]
    }

    team.end_hold(ace)
    expect shown_names() == []
    team.end_hold(bea)
    expect shown_names() == ["Ace & Bea"]
  })
}
