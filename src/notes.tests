import test_tabs { css, in_row }
import server/scenarios
import ./main { play }
import ./team { Team }
import ./care
import ./history

test "staff read and erase a private note, which a volunteer isn't sent" with scenarios, test_tabs {
  play(() => {
    team = Team()
    screen = "/team/animals/{team.publish("Ace")}"
    sam = team.staff.open_tab(screen)
    sam.click("Put on hold")
    sam.type("Private note", "For the Okafors, 555-0100")
    sam.click("Save hold")
    expect sam.texts(css(".note p")) == ["For the Okafors, 555-0100"]

    vera = team.volunteer.open_tab(screen)
    expect vera.is_visible("On hold: adoption pending")
    expect not vera.received_text().contains("Okafors")

    sam.click("Erase note")
    sam.click("Erase")
    expect sam.count(css(".note")) == 0 and sam.is_visible("On hold: adoption pending")
  })
}

test "the note on a pair's adoption is kept with both of them" with scenarios {
  play(() => {
    team = Team()
    (ace, bea) = (team.publish("Ace"), team.publish("Bea"))
    team.bond(ace, bea)
    team.staff.send(Server.care.depart(team.seen(ace), :adopted, "To the Okafors"))
    expect team.staff.send(Server.history.of(each(ace, bea)))[0].private_note == "To the Okafors"
  })
}

test "erasing the note on a pair's adoption erases it for both of them" with scenarios, test_tabs {
  play(() => {
    team = Team()
    (ace, bea) = (team.publish("Ace"), team.publish("Bea"))
    team.bond(ace, bea)
    team.staff.send(Server.care.depart(team.seen(ace), :adopted, "To the Okafors"))
    sam = team.staff.open_tab("/team/animals/{ace}")
    sam.click("Erase note")
    sam.click("Erase")
    expect team.staff.send(Server.history.of(bea))[0].private_note is none
  })
}

test "an erased note is gone from every record, and every other note stays"
    with scenarios, test_tabs {
  play(() => {
    team = Team()
    ids = ["Ace", "Bea", "Cub"].map(name => team.publish(name))
    if each(false, true) { team.bond(ids[0], ids[1]) }
    for id in ids {
      team.staff.send(Server.care.hold(team.seen(id), :medical, none, "Limps"))
    }

    others = all_notes(team, ids)

    (written_on, note) = (each(0, 1), "To the Okafors")
    seen = team.seen(ids[written_on])
    team.staff.send(
      each(
        Server.care.hold(seen, :adoption, none, note),
        Server.care.depart(seen, :adopted, note),
        Server.care.depart(seen, :other, note),
      )
    )

    if seen.value.partner is not none and each(false, true) { team.part(ids[0]) }

    sam = team.staff.open_tab("/team/animals/{ids[written_on]}")
    sam.click(in_row(note, "Erase note"))
    sam.click("Erase")
    expect all_notes(team, ids) == others
  })
}

fn all_notes(team: Team, ids: [Text]) -> List<List<Text>> {
  ids.map(id => team.staff.send(Server.history.of(id)).filter_map(entry => copy entry.private_note))
}
