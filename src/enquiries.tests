import test_tabs { css }
import time
import server/scenarios { stored_rows, wait }
import ./main { play }
import ./team { Team, ask, configure, new_member, senders }
import ./inbox

with scenarios

test "staff mark an enquiry Contacted, which keeps its place" with test_tabs {
  play(() => {
    team = Team()
    ace = team.publish("Ace")
    for initial in ["A", "B"] { ask(ace, initial) }
    wait(1h)
    sam = team.staff.open_tab(each("/team/enquiries", "/team/animals/{ace}"))
    sam.click("Mark contacted: Visitor A")
    expect senders(sam) == ["Visitor A", "Visitor B"]
    expect sam.texts(css(".enquiries .badge")) == ["Contacted", "New"]
    expect sam.texts(css(".times"))[0]
      .ends_with("Last acted on by sam, on Mar 1, 2027 at 10:00 AM.")
    expect team.contact("A") fails e and e.message == "That enquiry isn't new."
  })
}

test "a closed enquiry is listed apart with its reason, and stays closed" with test_tabs {
  play(() => {
    team = Team()
    ace = team.publish("Ace")
    for initial in ["A", "B", "C"] { ask(ace, initial) }
    team.contact("B")
    team.close("B", reason: :spam)
    sam = team.staff.open_tab("/team/enquiries")
    sam.click("Close: Visitor A")
    expect sam.texts(css("option"))
      == ["Withdrew", "Not a match", "No longer here", "Spam", "Repeat"]
    sam.type("Reason", "not_a_match")
    sam.click("Close enquiry")
    expect senders(sam) == ["Visitor C"]
    sam.click("Closed")
    expect senders(sam) == ["Visitor B", "Visitor A"]
    expect sam.texts(css(".enquiries .badge")) == ["Closed: Spam", "Closed: Not a match"]
    expect team.senders_on(ace) == ["Visitor C", "Visitor B", "Visitor A"]

    expect team.contact("A") fails e and e.kind is :invalid
    expect team.close("A") fails e and e.message == "That enquiry is already closed."
  })
}

test "staff can close any open enquiry as Repeat, even the only one" with test_tabs {
  play(() => {
    team = Team()
    ace = team.publish("Ace")
    ask(ace, "A")
    if each(false, true) { team.reserve(ace, "A") }
    sam = team.staff.open_tab("/team/animals/{ace}")
    sam.click("Close: Visitor A")
    sam.type("Reason", "repeat")
    sam.click("Close enquiry")
    expect sam.texts(css(".enquiries .badge")) == ["Closed: Repeat"]
  })
}

test "staff erase what a closed enquiry says, but not an open one" with test_tabs {
  play(() => {
    team = Team()
    ace = team.publish("Ace")
    for initial in ["A", "C"] { ask(ace, initial) }
    team.close("C")
    sam = team.staff.open_tab("/team/animals/{ace}")
    expect not sam.is_visible("Erase details: Visitor A")
    expect team.erase("A") fails e and e.message == "Only a closed enquiry can be erased."
    sam.click("Erase details: Visitor C")
    sam.click("Erase")
    expect senders(sam) == ["Visitor A", "Details erased"]
    expect sam.texts(css(".enquiries .badge")) == ["New", "Closed: Withdrew"]

    secrets = ["Visitor C", "c@example.org", "ext. C", "from C"]
    for screen in [
      "/team",
      "/team/enquiries",
      "/team/enquiries?is_open=false",
      "/team/animals/{ace}",
    ] {
      tab = team.staff.open_tab(screen, browser: "one that never had them")
      expect secrets.all(it => not tab.received_text().contains(it))
    }

    expect stored_rows("letters").size == 1
  })
}

test "an action is refused if the enquiry has changed since the screen showed it" {
  play(() => {
    team = Team()
    ace = team.publish("Ace")
    ask(ace, "A")
    seen = Seen.of(team.progress("A"))
    if each(false, true) { team.contact("A") } else { team.close("A") }
    now = team.progress("A")
    late = each(
      Server.enquiries.mark_contacted(seen),
      Server.enquiries.close(seen, :spam),
      Server.enquiries.erase(seen),
    )
    expect team.staff.send(late) fails e and e.code == "changed_elsewhere"
    expect team.progress("A") == now
  })
}

test "Close is stopped if a colleague acts on the enquiry while its dialog is open" with test_tabs {
  play(() => {
    team = Team()
    ask(team.publish("Ace"), "A")
    sue = new_member("sue", :staff).open_tab("/team/enquiries")
    sue.click("Close: Visitor A")
    team.contact("A")
    wait(5s)
    sue.click("Close enquiry")
    expect team.progress("A").stage is :contacted
  })
}

test "visitors get 200 enquiries for each of the shelter's days, even if staff erase them" {
  set_time_limit(3m)
  play(() => {
    team = Team()
    configure(shelter => shelter.time_zone = "America/Los_Angeles")
    ace = team.publish("Ace")
    wait(8h)  // It's 09:00 on March 1 there.
    team.enter(ace, "Caller")
    for n in 0..200 { ask(ace, "{n}") }
    for _ in 0..5 {
      for entry in team.staff.send(Server.inbox.list(true, 1)).entries {
        team.staff.send(Server.enquiries.close(Seen.of(entry.progress), :spam))
      }
    }

    for page in 1..=5 {
      for entry in team.staff.send(Server.inbox.list(false, page)).entries {
        team.staff.send(Server.enquiries.erase(Seen.of(entry.progress)))
      }
    }

    expect stored_rows("letters").is_empty()
    wait((time.parse("2027-03-02T07:59:00Z") else never) - Clock.now())
    expect ask(ace, "A") fails e
      and e.message == "We can't take any more enquiries online today. Please phone or visit us."
    team.enter(ace, "B")
    wait(1m)
    ask(ace, "C")
    expect team.staff.send(Server.inbox.list(true, 1)).entries.map(it => it.letter?.name else "")
      == ["Visitor B", "Visitor C"]
  })
}
