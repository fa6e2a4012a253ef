// Reservations, as staff make them on the screens.
import calls { Seen }
import test_tabs { BrowserTab, css }
import server/scenarios { wait }
import ./care
import ./enquiries
import ./main { play }
import ./reservations
import ./team { Team, ask, new_member, senders, shown_names }

with scenarios, test_tabs

fn stages(tab: BrowserTab) -> List<Text> { tab.texts(css(".enquiries .badge")) }

test "staff offer an animal to one person after another, before visitors see it again" {
  play(() => {
    team = Team()
    ace = team.publish("Ace")
    for initial in ["A", "B", "C"] { ask(ace, initial) }
    sam = team.staff.open_tab("/team/animals/{ace}")
    sam.click("Reserve for Visitor B")
    expect stages(sam) == ["New", "Reserved", "New"]
    expect sam.texts(css("#status"))
      == ["Hidden from visitors. Adoption pending. Check back on Mar 8, 2027."]
    expect ["Reserve for Visitor A", "End hold", "Bond with another animal"].all(
      it => not sam.is_visible(it)
    )

    sam.click("Cancel reservation: Visitor B")
    expect senders(sam) == ["Visitor A", "Visitor B", "Visitor C"]
    expect stages(sam) == ["New", "Contacted", "New"] and shown_names() == []

    sam.click("Reserve for Visitor C")
    sam.click("Close: Visitor C")
    expect sam.has_text(css("dialog"), "This cancels their reservation.")
    sam.click("Close enquiry")
    expect stages(sam) == ["New", "Contacted", "Closed: Withdrew"]
    expect sam.texts(css("header .badge")) == ["On hold"]
    sam.click("End hold")
    expect shown_names() == ["Ace"]

    sam.click("Erase details: Visitor C")
    sam.click("Erase")
    expect not sam.screen().contains("Visitor C")
  })
}

test "a volunteer sees that an animal is reserved, but not for whom" {
  play(() => {
    team = Team()
    (ace, bea) = (team.publish("Ace"), team.publish("Bea"))
    ask(ace, "A")
    team.bond(ace, bea)
    team.reserve(bea, "A")
    screen = "/team/animals/{each(ace, bea)}"
    (sam, vera) = (team.staff.open_tab(screen), team.volunteer.open_tab(screen))
    expect sam.has_text(css("#reservation"), "Reserved for Visitor A.")
      and not sam.is_visible("End bond")
    expect sam.texts(css(".reserved")) == ["Reserved for them: Bea and Ace"]
    expect vera.texts(css("header .badge")) == ["On hold", "Reserved"]

    team.cancel("A")
    vera.reload()
    expect vera.texts(css(".timeline .what"))[..3]
      == ["Reservation cancelled", "On hold: adoption pending", "Reserved"]
    expect ["Visitor A", team.progress("A").id].all(it => not vera.received_text().contains(it))
  })
}

test "the others who asked are told of an adoption, and are next in line after a return" {
  play(() => {
    team = Team()
    ace = team.publish("Ace")
    for initial in ["A", "B"] {
      ask(ace, initial)
      team.contact(initial)
    }

    sam = team.staff.open_tab("/team/animals/{ace}")
    sam.click("Reserve for Visitor A")
    sam.click("Record adoption")
    expect sam.has_text(css("dialog"), "Reserved for Visitor A. Saving closes their enquiry")
    sam.click("Save adoption")
    expect senders(sam) == ["Visitor B", "Visitor A"]
      and stages(sam) == ["Contacted", "Closed: Adopted"]
    expect team.enquiries_due() == ["From Visitor B: Left, so tell them"]
    expect not sam.is_visible("Reserve for Visitor B")

    sam.click("Record a return")
    sam.click("Yes, they're back")
    expect stages(sam) == ["Contacted", "Closed: Adopted"] and team.enquiries_due() == []
    sam.click("Reserve for Visitor B")
    expect stages(sam) == ["Reserved", "Closed: Adopted"]
    expect sam.texts(css("#status"))
      == ["Hidden from visitors. Just returned. Check back on Mar 1, 2027."]

    sam.click("Left another way")
    expect sam.has_text(css("dialog"), "Reserved for Visitor B. Saving cancels that reservation.")
    sam.click("Save")
    expect stages(sam) == ["Contacted", "Closed: Adopted"]
    expect team.enquiries_due() == ["From Visitor B: Left, so tell them"]
  })
}

test "a form warns of a partner's hold, unless it's a reserved pair's Adoption pending" {
  play(() => {
    team = Team()
    (ace, bea) = (team.publish("Ace"), team.publish("Bea"))
    team.bond(ace, bea)
    ask(ace, "A")
    button = each("Record adoption", "Left another way")
    team.reserve(ace, "A")
    expect not warns_of_hold(team, ace, button)

    team.hold(bea)  // for medical care
    expect warns_of_hold(team, ace, button) and not warns_of_hold(team, bea, button)

    team.cancel("A")  // Ace's hold is still Adoption pending.
    expect warns_of_hold(team, bea, button)
  })
}

fn warns_of_hold(team: Team, animal_id: Str, button: Str) -> Bool {
  sam = team.staff.open_tab("/team/animals/{animal_id}")
  sam.click(button)
  expect sam.has_text(css("dialog"), "A bonded pair leave together.")
  sam.has_text(css("dialog"), "Their partner is on hold.")
}

test "an adoption form is refused once the reservation has changed, but not for a new enquiry" {
  play(() => {
    team = Team()
    ace = team.publish("Ace")
    for initial in ["A", "B"] { ask(ace, initial) }
    team.reserve(ace, "A")
    sue = new_member("sue", :staff).open_tab("/team/animals/{ace}")
    sue.click("Record adoption")
    expect sue.has_text(css("dialog"), "Reserved for Visitor A.")

    saving = Server.care.depart(team.seen(ace), :adopted, "")
    is_changed = each(false, true)
    if is_changed {
      team.cancel("A")
      team.reserve(ace, "B")
    } else {
      team.enter(ace, "C")
    }

    wait(2s)
    sue.click("Save adoption")
    if is_changed {
      // The page has stopped that press. If it hadn't heard of the change, the server would.
      expect team.staff.send(saving) fails e and e.code == "changed_elsewhere"
      expect team.record(ace).reserved_for == "Visitor B" and team.progress("A").stage is :contacted
      expect sue.has_text(css("dialog"), "Reserved for Visitor B.")
    } else {
      expect team.record(ace).standing is :adopted and team.progress("A").stage is :adopted
    }
  })
}

test "Reserve is stopped after a colleague's decision, but not after a new enquiry" {
  play(() => {
    team = Team()
    ace = team.publish("Ace")
    ask(ace, "A")
    sue = new_member("sue", :staff).open_tab("/team/animals/{ace}")
    change = each(0..3)
    match change {
      0 => ask(ace, "B")
      1 => team.hold(ace)
      else => team.contact("A")
    }

    wait(2s)
    sue.click("Reserve for Visitor A")
    expect team.record(ace).situation.is_reserved == (change == 0)
  })
}

test "reserving and cancelling put the screens of both of a pair out of date, even once undone" {
  play(() => {
    team = Team()
    (ace, bea) = (team.publish("Ace"), team.publish("Bea"))
    team.bond(ace, bea)
    for initial in ["A", "B"] { ask(ace, initial) }
    team.contact("A")
    for id in [copy ace, copy bea] { team.hold(id) }  // So reserving changes no status.
    (seen, a) = (team.seen(each(ace, bea)), Seen.of(team.progress("A")))
    team.reserve(ace, "A")
    team.cancel("A")
    late = each(
      Server.care.end_hold(seen),
      Server.care.depart(seen, :adopted, ""),
      Server.reservations.reserve(seen, Seen.of(team.progress("B"))),
      Server.reservations.reserve(team.seen(ace), a),
      Server.enquiries.close(a, :spam),
    )

    expect team.staff.send(late) fails e and e.code == "changed_elsewhere"
  })
}

test "a reservation isn't cancelled, or its enquiry closed, from a screen that's out of date" {
  play(() => {
    team = Team()
    (ace, bea) = (team.publish("Ace"), team.publish("Bea"))
    team.bond(ace, bea)
    ask(ace, "A")
    team.reserve(ace, "A")
    seen = Seen.of(team.progress("A"))
    if each(false, true) {
      team.hold(each(ace, bea))
    } else {
      team.cancel("A")
      team.reserve(ace, "A")
    }

    late = each(Server.reservations.cancel(seen), Server.enquiries.close(seen, :withdrew))
    expect team.staff.send(late) fails e and e.code == "changed_elsewhere"
    expect team.record(ace).situation.is_reserved
  })
}
