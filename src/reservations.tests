import tasks
import test_tabs { BrowserTab, css }
import time { Date }
import server/scenarios { wait }
import ../share/happenings { Happening }
import ../share/status { HoldReason }
import ./bonds
import ./main { play }
import ./team { Team, ask, configure, new_member, senders, shown_names }

with scenarios, test_tabs

fn is_reserved(team: Team, id: Str) -> Bool { team.record(id).situation.is_reserved }

fn hold_of(team: Team, id: Str) -> (HoldReason, Date?)? {
  :on_hold(hold) = team.record(id).situation.status else return none
  (hold.reason, hold.check_on)
}

// Returns what has happened since the animal was added and released, oldest first.
fn events(team: Team, id: Str) -> List<Happening> {
  all = team.volunteer.send(Server.history.of(id)).reversed()
  all[2..].map(entry => copy entry.what)
}

test "reserving one of a pair reserves both, and one who is on hold keeps that hold" {
  play(() => {
    team = Team()
    configure(shelter => shelter.time_zone = "America/Los_Angeles")
    (ace, bea) = (team.publish("Ace"), team.publish("Bea"))
    team.bond(ace, bea)
    team.hold(bea)
    team.enter(ace, "A")
    wait(18h)  // It's 03:00 UTC on March 2, and still March 1 at the shelter.
    team.reserve(each(ace, bea), "A")
    expect is_reserved(team, ace) and is_reserved(team, bea)
    expect hold_of(team, ace) == (:adoption, Date.of(2027, 3, 8))
    expect hold_of(team, bea) == (:medical, none)
    expect events(team, ace) == [:bonded("Bea"), :reserved, :held(:adoption)]
    expect events(team, bea) == [:bonded("Ace"), :held(:medical), :reserved]

    for (id, name) in [(copy ace, "Ace"), (copy bea, "Bea")] {
      refusal = "{name} is reserved. Cancel that reservation first."
      expect team.end_hold(id) fails e and e.message == refusal
      expect team.part(id) fails e and e.message == refusal
    }

    team.hold(ace)
    expect hold_of(team, ace) == (:medical, none) and is_reserved(team, ace)
  })
}

test "two staff reserve an animal at once, for different people, and just one succeeds" {
  play(() => {
    team = Team()
    ace = team.publish("Ace")
    initials = ["A", "B"]
    for initial in initials { ask(ace, initial) }
    staff = [copy team.staff, new_member("sue", :staff)]
    reserving =
      initials.map(it => Server.reservations.reserve(team.seen(ace), Seen.of(team.progress(it))))
    simulate(only: [], () => {
      replies = tasks.map_index(2, i => staff[i].post_call(reserving[i]))
      winner = replies.find_where(reply => reply.status() == 200) else never
      expect replies[1 - winner].contains("changed_elsewhere")
      expect team.progress(initials[winner]).stage == :reserved(ace)
      expect team.progress(initials[1 - winner]).stage is :new
      expect events(team, ace) == [:reserved, :held(:adoption)]
    })
  })
}

test "cancelling a reservation, or closing its enquiry, leaves both of a pair on hold" {
  play(() => {
    team = Team()
    (ace, bea) = (team.publish("Ace"), team.publish("Bea"))
    team.bond(ace, bea)
    ask(ace, "A")
    team.reserve(ace, "A")
    is_closing = each(false, true)
    if is_closing { team.close("A") } else { team.cancel("A") }
    expect team.progress("A").stage == if is_closing { :closed(:withdrew) } else { :contacted }
    expect team.cancel("A") fails e and e.message == "That enquiry has no reservation."
    for id in [copy ace, copy bea] {
      expect events(team, id)[1..] == [:reserved, :held(:adoption), :reservation_cancelled]
      expect not is_reserved(team, id) and shown_names() == []
      team.end_hold(id)
    }

    expect shown_names() == ["Ace & Bea"]
  })
}

test "an animal is reserved with its present partner, whoever the enquiry was about" {
  play(() => {
    team = Team()
    [ace, bea, cub, dot] = ["Ace", "Bea", "Cub", "Dot"].map(name => team.publish(name)) else never
    ask(ace, "A")
    ask(bea, "B")
    team.bond(ace, bea)
    team.reserve(bea, "A")
    expect is_reserved(team, ace) and is_reserved(team, bea)
    expect team.reserve(each(ace, bea), "B") fails e and e.message.contains("is reserved")
    team.cancel("A")
    team.part(ace)
    expect team.reserve(bea, "A") fails e and e.message == "That enquiry isn't about Bea."

    team.bond(cub, dot)
    ask(cub, "C")
    team.part(cub)
    team.reserve(cub, "C")
    expect shown_names() == ["Dot"]
    for (id, other_id) in [(copy dot, copy cub), (copy cub, copy dot)] {
      expect team.bond(id, other_id) fails e and e.message.starts_with("Cub is reserved")
    }

    expect team.reserve(dot, "C") fails e
      and e.message == "That enquiry is closed, or already has a reservation."
    team.adopt(dot)
    expect team.progress("C").stage == :reserved(cub)
  })
}

test "nobody is reserved for a closed enquiry, or after they've left" {
  play(() => {
    team = Team()
    ace = team.publish("Ace")
    for initial in ["A", "B"] { ask(ace, initial) }
    team.close("A")
    expect team.reserve(ace, "A") fails e and e.kind is :invalid
    team.adopt(ace)
    expect team.reserve(ace, "B") fails e and e.message == "Ace has already left the shelter."
  })
}

test "an adoption closes the enquiry that it's reserved for, and another departure cancels that" {
  play(() => {
    team = Team()
    (ace, bea) = (team.publish("Ace"), team.publish("Bea"))
    team.bond(ace, bea)
    for initial in ["A", "B"] { ask(ace, initial) }
    team.reserve(ace, "A")
    how = each(Departure.all)
    team.staff.send(Server.care.depart(team.seen(each(ace, bea)), how, ""))
    expect team.progress("A").stage == if how is :adopted { :adopted } else { :contacted }
    expect team.progress("B").stage is :new
    expected: List<Happening> = if how is :adopted {
      [:departed(how)]
    } else {
      [:reservation_cancelled, :departed(how)]
    }

    for id in [copy ace, copy bea] {
      expect not is_reserved(team, id) and events(team, id)[3..] == expected
    }
  })
}

test "a reservation and a colleague's decision that would clash with it are never both saved" {
  play(() => {
    team = Team()
    (ace, bea) = (team.publish("Ace"), team.publish("Bea"))
    ask(ace, "A")
    team.hold(ace)
    (seen, a) = (team.seen(ace), Seen.of(team.progress("A")))
    staff = [copy team.staff, new_member("sue", :staff)]
    clash = each(
      Server.care.end_hold(seen),
      Server.bonds.join(team.seen(bea), ace),
      Server.enquiries.close(a, :spam),
    )

    racing = [Server.reservations.reserve(seen, a), clash]
    simulate(only: [], () => {
      is_saved = tasks.map_index(2, i => staff[i].post_call(racing[i]).status() == 200)
      expect is_saved[0] != is_saved[1] and is_reserved(team, ace) == is_saved[0]
    })
  })
}

test "reserving and cancelling put the screens of both of a pair out of date, even once undone" {
  play(() => {
    team = Team()
    (ace, bea) = (team.publish("Ace"), team.publish("Bea"))
    team.bond(ace, bea)
    for initial in ["A", "B"] { ask(ace, initial) }
    team.contact("A")
    for id in [copy ace, copy bea] { team.hold(id) }  // So reserving changes no status.
    (seen, a) = (team.seen(each(ace, bea)), Seen.of(team.progress("A")))
    team.reserve(ace, "A")
    team.cancel("A")
    late = each(
      Server.care.end_hold(seen),
      Server.care.depart(seen, :adopted, ""),
      Server.reservations.reserve(seen, Seen.of(team.progress("B"))),
      Server.reservations.reserve(team.seen(ace), a),
      Server.enquiries.close(a, :spam),
    )

    expect team.staff.send(late) fails e and e.code == "changed_elsewhere"
  })
}

test "a reservation isn't cancelled, or its enquiry closed, from a screen that's out of date" {
  play(() => {
    team = Team()
    (ace, bea) = (team.publish("Ace"), team.publish("Bea"))
    team.bond(ace, bea)
    ask(ace, "A")
    team.reserve(ace, "A")
    seen = Seen.of(team.progress("A"))
    if each(false, true) {
      team.hold(each(ace, bea))
    } else {
      team.cancel("A")
      team.reserve(ace, "A")
    }

    late = each(Server.reservations.cancel(seen), Server.enquiries.close(seen, :withdrew))
    expect team.staff.send(late) fails e and e.code == "changed_elsewhere"
    expect team.record(ace).situation.is_reserved
  })
}

// ## On the screens

fn stages(tab: BrowserTab) -> List<Text> { tab.texts(css(".enquiries .badge")) }

test "staff offer an animal to one person after another, before visitors see it again" {
  play(() => {
    team = Team()
    ace = team.publish("Ace")
    for initial in ["A", "B", "C"] { ask(ace, initial) }
    sam = team.staff.open_tab("/team/animals/{ace}")
    sam.click("Reserve for Visitor B")
    expect stages(sam) == ["New", "Reserved", "New"]
    expect sam.texts(css("#status"))
      == ["Hidden from visitors. Adoption pending. Check back on Mar 8, 2027."]
    expect ["Reserve for Visitor A", "End hold", "Bond with another animal"].all(
      it => not sam.is_visible(it)
    )

    sam.click("Cancel reservation: Visitor B")
    expect senders(sam) == ["Visitor A", "Visitor B", "Visitor C"]
    expect stages(sam) == ["New", "Contacted", "New"] and shown_names() == []

    sam.click("Reserve for Visitor C")
    sam.click("Close: Visitor C")
    expect sam.has_text(css("dialog"), "This cancels their reservation.")
    sam.click("Close enquiry")
    expect stages(sam) == ["New", "Contacted", "Closed: Withdrew"]
    expect sam.texts(css("header .badge")) == ["On hold"]
    sam.click("End hold")
    expect shown_names() == ["Ace"]

    sam.click("Erase details: Visitor C")
    sam.click("Erase")
    expect not sam.screen().contains("Visitor C")
  })
}

test "a volunteer sees that an animal is reserved, but not for whom" {
  play(() => {
    team = Team()
    (ace, bea) = (team.publish("Ace"), team.publish("Bea"))
    ask(ace, "A")
    team.bond(ace, bea)
    team.reserve(bea, "A")
    screen = "/team/animals/{each(ace, bea)}"
    (sam, vera) = (team.staff.open_tab(screen), team.volunteer.open_tab(screen))
    expect sam.has_text(css("#reservation"), "Reserved for Visitor A.")
      and not sam.is_visible("End bond")
    expect sam.texts(css(".reserved")) == ["Reserved for them: Bea and Ace"]
    expect vera.texts(css("header .badge")) == ["On hold", "Reserved"]

    team.cancel("A")
    vera.reload()
    expect vera.texts(css(".timeline .what"))[..3]
      == ["Reservation cancelled", "On hold: adoption pending", "Reserved"]
    expect ["Visitor A", team.progress("A").id].all(it => not vera.received_text().contains(it))
  })
}

test "the others who asked are told of an adoption, and are next in line after a return" {
  play(() => {
    team = Team()
    ace = team.publish("Ace")
    for initial in ["A", "B"] {
      ask(ace, initial)
      team.contact(initial)
    }

    sam = team.staff.open_tab("/team/animals/{ace}")
    sam.click("Reserve for Visitor A")
    sam.click("Record adoption")
    expect sam.has_text(css("dialog"), "Reserved for Visitor A. Saving closes their enquiry")
    sam.click("Save adoption")
    expect senders(sam) == ["Visitor B", "Visitor A"]
      and stages(sam) == ["Contacted", "Closed: Adopted"]
    expect team.enquiries_due() == ["From Visitor B: Left, so tell them"]
    expect not sam.is_visible("Reserve for Visitor B")

    sam.click("Record a return")
    sam.click("Yes, they're back")
    expect stages(sam) == ["Contacted", "Closed: Adopted"] and team.enquiries_due() == []
    sam.click("Reserve for Visitor B")
    expect stages(sam) == ["Reserved", "Closed: Adopted"]
    expect sam.texts(css("#status"))
      == ["Hidden from visitors. Just returned. Check back on Mar 1, 2027."]

    sam.click("Left another way")
    expect sam.has_text(css("dialog"), "Reserved for Visitor B. Saving cancels that reservation.")
    sam.click("Save")
    expect stages(sam) == ["Contacted", "Closed: Adopted"]
    expect team.enquiries_due() == ["From Visitor B: Left, so tell them"]
  })
}

test "a form warns of a partner's hold, unless it's a reserved pair's Adoption pending" {
  play(() => {
    team = Team()
    (ace, bea) = (team.publish("Ace"), team.publish("Bea"))
    team.bond(ace, bea)
    ask(ace, "A")
    button = each("Record adoption", "Left another way")
    team.reserve(ace, "A")
    expect not warns_of_hold(team, ace, button)

    team.hold(bea)  // for medical care
    expect warns_of_hold(team, ace, button) and not warns_of_hold(team, bea, button)

    team.cancel("A")  // Ace's hold is still Adoption pending.
    expect warns_of_hold(team, bea, button)
  })
}

fn warns_of_hold(team: Team, animal_id: Str, button: Str) -> Bool {
  sam = team.staff.open_tab("/team/animals/{animal_id}")
  sam.click(button)
  expect sam.has_text(css("dialog"), "A bonded pair leave together.")
  sam.has_text(css("dialog"), "Their partner is on hold.")
}

test "an adoption form is refused once the reservation has changed, but not for a new enquiry" {
  play(() => {
    team = Team()
    ace = team.publish("Ace")
    for initial in ["A", "B"] { ask(ace, initial) }
    team.reserve(ace, "A")
    sue = new_member("sue", :staff).open_tab("/team/animals/{ace}")
    sue.click("Record adoption")
    expect sue.has_text(css("dialog"), "Reserved for Visitor A.")

    saving = Server.care.depart(team.seen(ace), :adopted, "")
    is_changed = each(false, true)
    if is_changed {
      team.cancel("A")
      team.reserve(ace, "B")
    } else {
      team.enter(ace, "C")
    }

    wait(2s)
    sue.click("Save adoption")
    if is_changed {
      // The page has stopped that press. If it hadn't heard of the change, the server would.
      expect team.staff.send(saving) fails e and e.code == "changed_elsewhere"
      expect team.record(ace).reserved_for == "Visitor B" and team.progress("A").stage is :contacted
      expect sue.has_text(css("dialog"), "Reserved for Visitor B.")
    } else {
      expect team.record(ace).standing is :adopted and team.progress("A").stage is :adopted
    }
  })
}

test "Reserve is stopped after a colleague's decision, but not after a new enquiry" {
  play(() => {
    team = Team()
    ace = team.publish("Ace")
    ask(ace, "A")
    sue = new_member("sue", :staff).open_tab("/team/animals/{ace}")
    change = each(0..3)
    match change {
      0 => ask(ace, "B")
      1 => team.hold(ace)
      else => team.contact("A")
    }

    wait(2s)
    sue.click("Reserve for Visitor A")
    expect team.record(ace).situation.is_reserved == (change == 0)
  })
}
