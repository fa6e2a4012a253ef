import test_tabs { css }
import server/scenarios { wait }
import ./main { play }
import ./team { Team, ask, configure, senders }

with scenarios, test_tabs

test "staff read each enquiry's animals, its words, when it came and who last acted on it" {
  play(() => {
    team = Team()
    configure(shelter => shelter.time_zone = "America/Los_Angeles")
    (ace, bea) = (team.publish("Ace"), team.publish("Bea"))
    team.bond(ace, bea)
    sam = team.staff.open_tab("/team")
    sam.click("Enquiries")
    expect sam.is_visible("There are no enquiries here.")
    sam.close()

    ask(bea, "A")
    wait(18h)  // It's 03:00 UTC on March 2.
    team.enter(team.write("Cub"), "B")
    tab = team.staff.open_tab("/team/enquiries")
    expect senders(tab) == ["Visitor A", "Visitor B"]
    expect tab.texts(css(".enquiries li:first-child .pet-chip")) == ["Bea", "Ace"]
    expect tab.texts(css(".email, .phone, .message"))[..3]
      == ["a@example.org", "555-0100 ext. A", "A note from A"]
    expect tab.texts(css(".times")) == [
      "Came on Mar 1, 2027 at 1:00 AM. Nobody has acted on it yet.",
      "Came on Mar 1, 2027 at 7:00 PM. Last acted on by sam, on Mar 1, 2027 at 7:00 PM.",
    ]
  })
}

test "an enquiry is on the record of each animal that it's about, and of their present partners" {
  play(() => {
    team = Team()
    [ace, bea, cub] = ["Ace", "Bea", "Cub"].map(name => team.publish(name)) else never
    ask(ace, "A")
    ask(bea, "B")
    team.bond(ace, bea)
    ask(ace, "C")
    expect team.senders_on(ace) == ["Visitor A", "Visitor B", "Visitor C"]
    expect team.senders_on(bea) == team.senders_on(ace) and team.senders_on(cub) == []

    team.part(ace)
    expect team.senders_on(ace) == ["Visitor A", "Visitor C"]
    expect team.senders_on(bea) == ["Visitor B", "Visitor C"]
  })
}

test "staff enter an enquiry about a hidden animal, but not about one who has left" {
  play(() => {
    team = Team()
    ace = team.write("Ace")
    sam = team.staff.open_tab("/team/animals/{ace}")
    sam.click("Add an enquiry")
    sam.type("Name", "Caller")
    sam.click("Save enquiry")
    expect sam.is_visible("Enter an email address or a phone number.")
    sam.type("Phone number", "555-0100")
    sam.click("Save enquiry")
    expect senders(sam) == ["Caller"]

    team.adopt(ace)
    sam.reload()
    expect senders(sam) == ["Caller"] and not sam.is_visible("Add an enquiry")
    expect team.enter(ace, "B") fails e and e.message == "Ace has already left the shelter."
  })
}

test "a volunteer is sent no enquiries, and isn't offered any" {
  play(() => {
    team = Team()
    ace = team.publish("Ace")
    ask(ace, "A")
    vera = team.volunteer.open_tab(each("/team", "/team/enquiries", "/team/animals/{ace}"))
    expect not vera.is_visible("Enquiries")
    expect ["Visitor A", "a@example.org", "555-0100", "A note"].all(
      it => not vera.received_text().contains(it)
    )
  })
}

test "a long list comes 50 to a page" {
  play(() => {
    team = Team()
    ace = team.publish("Ace")
    for n in 1..=51 { ask(ace, "{n}") }
    sam = team.staff.open_tab(each("/team/enquiries", "/team/animals/{ace}"))
    expect senders(sam) == List.filled_by(50, n => "Visitor {n + 1}")
    sam.click("Next page")
    expect senders(sam) == ["Visitor 51"]
    expect team.staff.send(Server.inbox.list(true, Int.max_value())).number == 2
    expect team.staff.send(Server.inbox.list(true, Int.min_value())).number == 1
  })
}
