import calls { Seen }
import test_tabs { css }
import server/scenarios
import ./main { play }
import ./releases
import ./team { Team }

with scenarios, test_tabs

test "a link in the staff's advice doesn't push a record off a phone's screen" {
  play(() => {
    team = Team()
    ace = team.write("Ace")
    team.volunteer.send(Server.releases.submit(ace))
    link = "https://photos.example.com/albums/1BxiMVs0XRA5nFMdKvBdBZjgmUUqptlbs74OgvE2upms"
    team.staff.send(Server.releases.send_back(Seen.of(team.record(ace).version), "Use {link}"))
    tab = team.volunteer.open_tab("/team/animals/{ace}")
    tab.resize(360, 800)
    expect not tab.overflows_horizontally(css("html"))
  })
}
