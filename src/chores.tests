import calls
import test_tabs { css }
import server/scenarios { wait }
import ./main { play }
import ./team { Team, ask }

test "Today lists the holds that are due and the unreleased profiles" with scenarios, test_tabs {
  play(() => {
    team = Team()
    [_, bea, cub, dot] = ["Ace", "Bea", "Cub", "Dot"].map(name => team.write(name)) else never
    for id in [copy bea, copy cub] { team.submit(id) }
    team.send_back(bea, "Say more.")
    team.adopt(dot)
    team.hold(team.publish("Eve"), check_on: Date.of(2027, 3, 2))
    team.hold(team.publish("Fig"), check_on: Date.of(2027, 3, 3))
    wait(24h)

    tab = team.staff.open_tab("/team")
    expect tab.texts(css("#chores a")) == ["Eve", "Cub", "Bea", "Ace"]
    expect tab.texts(css("#chores .badge"))
      == ["Check hold, due Mar 2", "Ready for review", "Sent back", "Draft to finish"]
  })
}

test "a New enquiry needs the staff's attention until it's answered" with scenarios, test_tabs {
  play(() => {
    team = Team()
    ace = team.publish("Ace")
    for initial in ["A", "B"] { ask(ace, initial) }
    expect team.enquiries_due() == ["From Visitor A: New enquiry", "From Visitor B: New enquiry"]
    expect team.volunteer.send(Server.chores.list()) == (Chores {})
    if each(false, true) { team.contact("A") } else { team.close("A") }
    expect team.enquiries_due() == ["From Visitor B: New enquiry"]
  })
}

test "an open enquiry needs attention while all of its animals have left"
    with scenarios, test_tabs {
  play(() => {
    team = Team()
    (ace, bea) = (team.publish("Ace"), team.publish("Bea"))
    team.bond(ace, bea)
    for initial in ["A", "B", "C"] { ask(ace, initial) }
    team.contact("A")
    team.close("C")
    team.part(ace)
    (first, second) = each((ace, bea), (bea, ace))
    team.adopt(first)
    expect team.enquiries_due() == ["From Visitor B: New enquiry"]

    team.adopt(second)
    expect team.enquiries_due()
      == ["From Visitor A: Left, so tell them", "From Visitor B: Left, so tell them"]
    expect team.staff.open_tab("/team/animals/{ace}").count(css(".enquiries .alert")) == 2

    team.take_back(first)
    expect team.enquiries_due() == ["From Visitor B: New enquiry"]
  })
}

test "a long run of enquiries comes 50 to a page, beside the other chores"
    with scenarios, test_tabs {
  play(() => {
    team = Team()
    ace = team.write("Ace")
    for n in 1..=51 { team.enter(ace, "{n}") }
    sam = team.staff.open_tab("/team")
    expect sam.texts(css("#chores small")) == List.filled_by(50, n => "From Visitor {n + 1}")
    sam.click("Next page")
    expect sam.texts(css("#chores small")) == ["From Visitor 51"]
      and sam.is_visible("Draft to finish")
    team.contact("1")
    expect scenarios.becomes_true(5s, () => sam.count(css("#chores small")) == 50)
  })
}
