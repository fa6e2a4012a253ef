import test_tabs { css }
import server/scenarios
import ./main { play }
import ./team { Team }

test "staff read and erase a private note, which a volunteer isn't sent" with scenarios, test_tabs {
  play(() => {
    team = Team()
    screen = "/team/animals/{team.publish("Ace")}"
    sam = team.staff.open_tab(screen)
    sam.click("Put on hold")
    sam.type("Private note", "For the Okafors, 555-0100")
    sam.click("Save hold")
    expect sam.texts(css(".note p")) == ["For the Okafors, 555-0100"]

    vera = team.volunteer.open_tab(screen)
    expect vera.is_visible("On hold: adoption pending")
    expect not vera.received_text().contains("Okafors")

    sam.click("Erase note")
    sam.click("Erase")
    expect sam.count(css(".note")) == 0 and sam.is_visible("On hold: adoption pending")
  })
}
