import test_tabs { css }
import server/scenarios
import ./main { play }
import ./team { Team }
import ./care
import ./history

test "staff read and erase a private note, which a volunteer isn't sent" with scenarios, test_tabs {
  play(() => {
    team = Team()
    screen = "/team/animals/{team.publish("Ace")}"
    sam = team.staff.open_tab(screen)
    sam.click("Put on hold")
    sam.type("Private note", "For the Okafors, 555-0100")
    sam.click("Save hold")
    expect sam.texts(css(".note p")) == ["For the Okafors, 555-0100"]

    vera = team.volunteer.open_tab(screen)
    expect vera.is_visible("On hold: adoption pending")
    expect not vera.received_text().contains("Okafors")

    sam.click("Erase note")
    sam.click("Erase")
    expect sam.count(css(".note")) == 0 and sam.is_visible("On hold: adoption pending")
  })
}

test "the note on a pair's adoption is kept with both of them" with scenarios {
  play(() => {
    team = Team()
    (ace, bea) = (team.publish("Ace"), team.publish("Bea"))
    team.bond(ace, bea)
    team.staff.send(Server.care.depart(team.seen(ace), :adopted, "To the Okafors"))
    expect team.staff.send(Server.history.of(each(ace, bea)))[0].private_note == "To the Okafors"
  })
}

test "erasing the note on a pair's adoption erases it for both of them" with scenarios, test_tabs {
  play(() => {
    team = Team()
    (ace, bea) = (team.publish("Ace"), team.publish("Bea"))
    team.bond(ace, bea)
    team.staff.send(Server.care.depart(team.seen(ace), :adopted, "To the Okafors"))
    sam = team.staff.open_tab("/team/animals/{ace}")
    sam.click("Erase note")
    sam.click("Erase")
    expect team.staff.send(Server.history.of(bea))[0].private_note is none
  })
}
