import test_tabs { css, open_tab }
import server/scenarios { anonymous, becomes_true, wait }
import ./bonds
import ./gallery
import ./main { play }
import ./team { Team, shown_names }

with scenarios

test "a hold takes an animal off a page that's open, until staff end it" with test_tabs {
  play(() => {
    team = Team()
    (ace, _) = (team.publish("Ace"), team.publish("Bea"))
    (visitor, sam) = (open_tab("/", browser: "visitor"), team.staff.open_tab("/team/animals/{ace}"))
    expect visitor.texts(css("h3")) == ["Ace", "Bea"]

    sam.click("Put on hold")
    sam.type("Reason", "medical")
    sam.type("Check back on", "2027-03-04")
    sam.click("Save hold")
    expect sam.texts(css("#status"))
      == ["Hidden from visitors. Medical care. Check back on Mar 4, 2027."]
    expect becomes_true(5s, () => visitor.texts(css("h3")) == ["Bea"])

    sam.click("End hold")
    expect becomes_true(5s, () => visitor.texts(css("h3")) == ["Ace", "Bea"])
  })
}

test "ending a hold doesn't release an edit that's waiting for review" {
  play(() => {
    team = Team()
    ace = team.publish("Ace")
    team.hold(ace)
    team.rewrite(ace, details => details.name = "Max")
    team.submit(ace)
    team.end_hold(ace)
    version = team.record(ace).version
    expect shown_names() == ["Ace"]
    expect version.pet.details.name == "Max" and version.review is :submitted
  })
}

test "to a visitor, an animal on hold is the same as one that never existed" {
  play(() => {
    team = Team()
    ace = team.publish("Ace")
    team.hold(ace)
    expect anonymous().send(Server.gallery.one(each(ace, "no-such-id"))) fails e
      and e.kind is :not_found
      and e.message == "This animal isn't listed right now."
  })
}

test "a hold's reminder can't be in the past, and the hold outlasts it" {
  play(() => {
    team = Team()
    ace = team.publish("Ace")
    expect team.hold(ace, check_on: Date.of(2027, 2, 28)) fails e
      and e.message == "That date has already passed."
    team.hold(ace, check_on: Date.of(2027, 3, 1))
    wait(48h)
    expect shown_names().is_empty()
  })
}

test "an adopted animal leaves the page, and is back on it once its return's hold ends"
    with test_tabs {
  play(() => {
    team = Team()
    ace = team.publish("Ace")
    sam = team.staff.open_tab("/team/animals/{ace}")
    sam.click("Record adoption")
    sam.click("Save adoption")
    expect sam.texts(css("header .badge")) == ["Adopted"] and shown_names().is_empty()
    expect team.hold(ace) fails e and e.message == "Ace has already left the shelter."

    sam.click("Record a return")
    expect sam.has_text(css("dialog"), "They'll be on hold as “Just returned”")
    expect not sam.has_text(css("dialog"), "visitors")
    sam.click("Yes, they're back")
    expect sam.texts(css("header .badge")) == ["On hold"] and shown_names().is_empty()
    sam.click("End hold")
    expect sam.texts(css("header .badge")) == ["Available"] and shown_names() == ["Ace"]
  })
}

test "a single animal in care has no hold to end, no return to record and no bond to end" {
  play(() => {
    team = Team()
    ace = team.write("Ace")
    expect team.end_hold(ace) fails e and e.message == "Ace isn't on hold."
    expect team.take_back(ace) fails e and e.message == "Ace is already at the shelter."
    expect team.part(ace) fails e and e.message == "Ace isn't in a pair."
  })
}

test "a screen that's out of date can't end a newer hold, or adopt an animal who's now held" {
  play(() => {
    team = Team()
    ace = team.publish("Ace")
    when_free = team.seen(ace)
    team.hold(ace)
    at_first_hold = team.seen(ace)
    team.end_hold(ace)
    wait(1m)
    team.hold(ace)
    expect team.staff.send(Server.care.end_hold(at_first_hold)) fails e
      and e.code == "changed_elsewhere"
    expect team.staff.send(Server.care.depart(when_free, :adopted, "")) fails e
      and e.code == "changed_elsewhere"
  })
}

test "a volunteer isn't offered a hold, and can't make one" with test_tabs {
  play(() => {
    team = Team()
    ace = team.publish("Ace")
    expect not team.volunteer.open_tab("/team/animals/{ace}").is_visible("Put on hold")
    expect team.volunteer.send(Server.care.hold(team.seen(ace), :other, none, "")) fails e
      and e.kind is :forbidden
  })
}

test "changing a hold starts from what it says now" with test_tabs {
  play(() => {
    team = Team()
    ace = team.publish("Ace")
    team.hold(ace, check_on: Date.of(2027, 3, 4))
    sam = team.staff.open_tab("/team/animals/{ace}")
    sam.click("Change hold")
    expect sam.value("Check back on") == "2027-03-04"
    sam.type("Check back on", "2027-03-09")
    sam.click("Save hold")
    expect sam.texts(css("#status"))
      == ["Hidden from visitors. Medical care. Check back on Mar 9, 2027."]
  })
}

test "a late return doesn't undo a second adoption" {
  play(() => {
    team = Team()
    ace = team.publish("Ace")
    team.adopt(ace)
    returning = Server.care.take_back(team.seen(ace))
    team.staff.send(returning)
    team.adopt(ace)
    expect team.staff.send(returning) fails e and e.code == "changed_elsewhere"
    expect shown_names().is_empty()
  })
}

type Change = hold_or_end | adopt_or_return | bond_or_part | rewrite | nothing

test "a decision is refused just when staff have decided something else about the animal since" {
  play(() => {
    team = Team()
    (ace, bea) = (team.publish("Ace"), team.publish("Bea"))
    _ = make_change(team, ace, bea, each(:nothing, :hold_or_end, :adopt_or_return, :bond_or_part))
    seen = team.seen(ace)
    decided = [each(Change.all), each(Change.all)].count(it => make_change(team, ace, bea, it))

    // A refusal saves nothing. Where one isn't due, the first call that suits the animal is saved.
    decisions = [
      Server.care.end_hold(seen),
      Server.care.take_back(seen),
      Server.bonds.end(seen),
      Server.bonds.join(seen, bea),
      Server.care.hold(seen, :other, none, ""),
      Server.care.depart(seen, :other, ""),
    ]

    for decision in decisions {
      reply = team.staff.post_call(decision)
      expect reply.contains("changed_elsewhere") == (decided > 0)
      if reply.status() == 200 { return }
    }

    expect decided > 0
  })
}

// Returns whether staff decided something.
fn make_change(team: Team, id: Str, other_id: Str, change: Change) -> Bool {
  seen = team.seen(id)
  match (change, seen.value.status) {
    (:hold_or_end, :in_care) => team.hold(id)
    (:hold_or_end, :on_hold(_)) => team.end_hold(id)
    (:adopt_or_return, :gone(_)) => team.take_back(id)
    (:adopt_or_return, _) => team.adopt(id)
    (:bond_or_part, _) if seen.value.partner is not none => team.part(id)
    (:bond_or_part, :in_care | :on_hold(_)) => team.bond(id, other_id)
    (:rewrite, _) => {
      team.rewrite(id, details => details.story = "Likes a walk.")
      return false
    }
    else => return false
  }

  true
}
