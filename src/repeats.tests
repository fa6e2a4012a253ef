import calls { Seen }
import tasks
import test_tabs { css }
import time
import server/scenarios { anonymous, wait }
import ./asking
import ./enquiries
import ./main { play }
import ./team { Team, configure, letter_from, senders }
import ./inbox

with scenarios, test_tabs

// Returns each enquiry's mark, or "". The Enquiries screen has to agree with the animal's record.
fn marks(team: Team, animal_id: Str) -> List<Text> {
  on_record = marks_at(team, "/team/animals/{animal_id}")
  expect on_record
    == marks_at(team, "/team/enquiries") + marks_at(team, "/team/enquiries?is_open=false")
  on_record
}

fn marks_at(team: Team, screen: Str) -> List<Text> {
  sam = team.staff.open_tab(screen)
  found = List.filled_by(senders(sam).size, n => {
    sam.texts(css(".enquiries li:nth-child({n + 1}) .asked-before")).join("")
  })

  sam.close()
  found
}

const notice =
  "We already have this person's enquiry of Mar 1, 2027, and it keeps its place in line."

fn march(day: Int) -> Text { "Asked before, on Mar {day}, 2027" }

test "a repeat is New, in its own place with its own words, and is marked with its first's date" {
  play(() => {
    team = Team()
    ace = team.publish("Ace")
    _ = anonymous().send(Server.asking.send(ace, letter_from("A", email: "a@example.org")))
    wait(48h)
    sam = team.staff.open_tab("/team/animals/{ace}")
    sam.click("Add an enquiry")
    sam.type("Name", "Someone else")
    sam.type("Email address", " A@Example.org ")
    sam.type("Message", "Any news?")
    sam.click("Save enquiry")
    expect sam.is_visible("Saved. {notice}")
    expect senders(sam) == ["Visitor A", "Someone else"]
    expect sam.texts(css(".enquiries .badge")) == ["New", "New"]
    expect sam.texts(css(".email, .message"))
      == ["a@example.org", "A note from A", "A@Example.org", "Any news?"]
    expect marks(team, ace) == ["", march(1)]
  })
}

test "numbers are compared by their digits alone, and names not at all" {
  play(() => {
    team = Team()
    ace = team.publish("Ace")
    team.enter(ace, "X", phone: "(555) 010-0100")
    team.enter(ace, "X", email: "b@example.org", phone: "555 0100100")
    team.enter(ace, "X", phone: "+1 555 010 0100")
    for _ in 0..2 { team.enter(ace, "X", phone: "ask at the desk") }
    expect marks(team, ace) == ["", march(1), "", "", ""]
  })
}

test "blank addresses don't match, nor those that differ by more than the capitals A to Z" {
  play(() => {
    team = Team()
    ace = team.publish("Ace")
    (one, other) = each(
      ("  ", "  "),
      ("\u{a0}", "\u{a0}"),
      ("zoë@example.org", "zoË@example.org"),
      ("a.b@example.org", "ab@example.org"),
    )
    team.enter(ace, "A", email: one, phone: "1")
    team.enter(ace, "B", email: other, phone: "01")
    expect marks(team, ace) == ["", ""]
  })
}

test "a repeat has to share an animal with its first" {
  play(() => {
    team = Team()
    [ace, bea, cub] = ["Ace", "Bea", "Cub"].map(name => team.publish(name)) else never
    team.enter(ace, "A", email: "a@example.org")
    wait(24h)
    team.enter(cub, "B", email: "a@example.org")
    expect marks_at(team, "/team/enquiries") == ["", ""]

    team.bond(ace, bea)
    team.enter(bea, "C", email: "a@example.org")
    expect marks_at(team, "/team/enquiries") == ["", "", march(1)]

    team.part(ace)  // A is then no longer on Bea's record, but is still C's first.
    expect marks_at(team, "/team/animals/{bea}") == [march(1)]
  })
}

test "a bond doesn't make a repeat of an enquiry that came before it" {
  play(() => {
    team = Team()
    (ace, bea) = (team.publish("Ace"), team.publish("Bea"))
    team.enter(ace, "A", email: "a@example.org")
    team.enter(bea, "B", email: "a@example.org")
    team.bond(ace, bea)
    expect marks(team, ace) == ["", ""]
  })
}

test "the marks go by the enquiries that are open now" {
  play(() => {
    team = Team()
    ace = team.publish("Ace")
    for initial in ["A", "B", "C"] {
      team.enter(ace, initial, email: "a@example.org")
      wait(24h)
    }

    expect marks(team, ace) == ["", march(1), march(1)]
    team.reserve(ace, "A")
    expect marks(team, ace) == ["", march(1), march(1)]

    seen = Seen.of(team.progress("C"))
    team.close("A", reason: :withdrew)
    expect marks(team, ace) == ["", march(2), ""]  // A is now listed last.

    team.staff.send(Server.enquiries.close(seen, :repeat))  // Its new mark doesn't get in the way.
    sam = team.staff.open_tab("/team/animals/{ace}")
    expect senders(sam) == ["Visitor B", "Visitor C", "Visitor A"]
    expect sam.texts(css(".enquiries .badge")) == ["New", "Closed: Repeat", "Closed: Withdrew"]
    expect marks(team, ace) == ["", "", ""]
  })
}

test "a first is the oldest that the repeat matches itself" {
  play(() => {
    team = Team()
    ace = team.publish("Ace")
    team.enter(ace, "A", email: "a@example.org")
    wait(24h)
    team.enter(ace, "B", email: "a@example.org", phone: "555-0100")
    wait(24h)
    team.enter(ace, "C", phone: "555-0100")
    expect marks(team, ace) == ["", march(1), march(2)]
  })
}

test "the mark has the shelter's date" {
  play(() => {
    team = Team()
    configure(shelter => shelter.time_zone = "America/Los_Angeles")
    ace = team.publish("Ace")
    wait((time.parse("2027-03-02T07:59:00Z") else never) - Clock.now())
    team.enter(ace, "A", email: "a@example.org")
    wait(2m)
    team.enter(ace, "B", email: "a@example.org")
    expect marks(team, ace) == ["", march(1)]
  })
}

test "a first may be on an earlier page" {
  play(() => {
    team = Team()
    ace = team.publish("Ace")
    for n in 0..50 { team.enter(ace, "{n}", phone: "{n}") }
    wait(24h)
    for n in [50, 7] { team.enter(ace, "{n}", phone: "{n}") }
    expect marks_at(team, "/team/enquiries?page=2") == ["", march(1)]
  })
}

test "staff aren't told of a first when there's none that's open" {
  play(() => {
    team = Team()
    ace = team.publish("Ace")
    team.enter(ace, "A", phone: "555-0100")
    team.close("A")
    sam = team.staff.open_tab("/team/animals/{ace}")
    sam.click("Add an enquiry")
    sam.type("Name", "Visitor B")
    sam.type("Phone number", "555-0100")
    sam.click("Save enquiry")
    expect senders(sam) == ["Visitor B", "Visitor A"] and not sam.screen().contains("We already")
  })
}

test "on the public page, only staff are told of a first" {
  play(() => {
    team = Team()
    ace = team.publish("Ace")
    team.enter(ace, "A", email: "a@example.org")
    wait(48h)
    who = each(0..3)
    (is_staff, is_repeat) = (who == 2, each(false, true))
    tab = [anonymous(), team.volunteer, team.staff][who].open_tab("/animals/{ace}")
    tab.type("Name", "Visitor B")
    tab.type("Email address", if is_repeat { "a@example.org" } else { "b@example.org" })
    tab.click("Send enquiry")
    usual = "If you've asked before and are still waiting, you keep your place in line."
    expect tab.texts(css(".ask p")) == [
      "Thank you. We have your enquiry, and will be in touch.",
      if is_staff and is_repeat { notice } else { usual },
    ]

    expect marks(team, ace) == ["", if is_repeat { march(1) } else { "" }]
  })
}

test "of three staff who enter the same person at once, two are told of the first" {
  play(() => {
    team = Team()
    entering = Server.asking.enter(team.publish("Ace"), letter_from("A", phone: "555-0100"))
    simulate(only: [], () => {
      days = tasks.map_index(3, _ => team.staff.send(entering))
      expect days.count(day => day is none) == 1
      entries = team.staff.send(Server.inbox.list(true, 1)).entries
      expect entries.map(it => it.asked_before is not none) == [false, true, true]
    })
  })
}

test "an enquiry whose reply is lost isn't taken for a repeat of itself" {
  play(() => {
    team = Team()
    ace = team.publish("Ace")
    sam = team.staff.open_tab("/team/animals/{ace}")
    sam.click("Add an enquiry")
    sam.type("Name", "Visitor A")
    sam.type("Phone number", "555-0100")
    sam.set_network(:lost_reply(1))
    sam.click("Save enquiry")
    expect scenarios.becomes_true(30s, () => not sam.is_visible("Save enquiry"))
    expect not sam.screen().contains("We already") and marks(team, ace) == [""]
  })
}
