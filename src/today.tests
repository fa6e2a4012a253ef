import test_tabs { BrowserTab, css }
import server/scenarios { becomes_true, wait }
import ./main { play }
import ./team { Team, configure, new_member }

with scenarios, test_tabs

fn listed(tab: BrowserTab) -> List<Text> { tab.texts(css(".places a")) }

test "staff see why each animal is proposed, and confirm the list" {
  play(() => {
    team = Team()
    configure(shelter => shelter.places = 2)
    [_, _, cub, dot, _, _] =
      ["Ace", "Bea", "Cub", "Dot", "Eve", "Fig"].map(name => team.publish(name)) else never
    team.bond(cub, dot)
    team.confirm()  // Ace and Bea get the 2 places that 5 share.
    wait(24h)

    sam = team.staff.open_tab("/team")
    expect sam.is_visible("Furthest behind their fair share, out of 6 available animals.")
    expect listed(sam) == ["Cub", "Dot", "Eve"] and sam.count(css(".places li")) == 2
    expect sam.texts(css(".places .badge"))
      == ["0.40 days behind", "0.40 days behind", "0.40 days behind"]
    expect sam.texts(css(".places small"))[0] == "Featured 0 of 1 day"

    sam.click("Confirm today's list")
    expect sam.has_text(css(".day-list"), "Confirmed by sam at 9:00")
    expect listed(sam) == ["Cub", "Dot", "Eve"] and sam.count(css(".places li")) == 2
    expect sam.texts(css(".places .badge"))
      == ["0.20 days ahead", "0.20 days ahead", "0.20 days ahead"]

    team.hold(dot)
    sam.close()
    wait(2h)
    later = team.staff.open_tab("/team")
    expect later.has_text(css(".day-list"), "Confirmed by sam at 9:00")
    expect later.has_text(css(".day-list"), "out of 6 available animals.")
    expect later.texts(css(".places .badge")) == ["Partner hidden", "On hold", "0.20 days ahead"]
  })
}

test "a volunteer sees the proposal, but no button" {
  play(() => {
    team = Team()
    vera = team.volunteer.open_tab("/team")
    expect vera.has_text(css(".empty"), "Nobody is available yet.")
    _ = team.publish("Ace")
    expect becomes_true(5s, () => listed(vera) == ["Ace"])
    expect vera.is_visible("Waiting for staff to confirm")
      and not vera.is_visible("Confirm today's list")
  })
}

test "of two staff who press Confirm together, the slower is told who was first" {
  play(() => {
    team = Team()
    ace = team.publish("Ace")
    (sam, sue) = (team.staff.open_tab("/team"), new_member("sue", :staff).open_tab("/team"))
    sue.set_network(:late_request(2s))
    sue.click("Confirm today's list")
    sam.click("Confirm today's list")
    expect becomes_true(
      10s,
      () => sue.has_text(css("body"), "sam has already confirmed today's list."),
    )
    expect team.record(ace).tally.days_featured == 1
  })
}

test "a list is confirmed once, with no error, whatever the network does" {
  play(() => {
    team = Team()
    ace = team.publish("Ace")
    sam = team.staff.open_tab("/team")
    sam.set_network(each(:lost_request(1), :lost_reply(1), :repeat(5s)))
    sam.click("Confirm today's list")
    wait(45s)
    expect sam.is_visible("Featured today") and not sam.has_text(css("body"), "already confirmed")
    expect team.record(ace).tally.days_featured == 1
  })
}

test "Confirm is stopped once if the proposal has changed under the pointer" {
  play(() => {
    team = Team()
    (ace, _) = (team.publish("Ace"), team.publish("Bea"))
    sam = team.staff.open_tab("/team")
    team.hold(ace)
    wait(5s)
    sam.click("Confirm today's list")
    expect sam.has_text(css("body"), "has changed since") and listed(sam) == ["Bea"]
    sam.click("Confirm today's list")
    expect sam.is_visible("Featured today")
  })
}
