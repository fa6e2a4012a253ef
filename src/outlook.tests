import test_tabs { css }
import server/scenarios { wait }
import ./main { play }
import ./team { Team, configure }

with scenarios

test "the coming days are the same before and after today's list is confirmed" with test_tabs {
  play(() => {
    team = Team()
    configure(shelter => shelter.places = 1)
    for name in ["Ace", "Bea", "Cub"] { _ = team.publish(name) }
    if each(false, true) { team.confirm() }
    tab = team.volunteer.open_tab("/team")
    expect tab.texts(css("#outlook a")) == ["Bea", "Cub", "Ace", "Bea", "Cub"]
    expect tab.texts(css("#outlook .day"))[0] == "Tue, Mar 2"
  })
}

test "each day's proposal is the one that was forecast" {
  play(() => {
    team = Team()
    team.run_samples(2)
    forecast = team.staff.send(Server.outlook.coming_days())
    expect forecast.size == 5
    for upcoming in forecast {
      team.confirm()
      wait(24h)
      expect team.proposal().places.flat_map(ids => copy ids)
        == upcoming.faces.map(it => copy it.id)
    }
  })
}
