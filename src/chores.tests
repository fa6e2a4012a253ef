import calls { Seen }
import test_tabs { css }
import server/scenarios { wait }
import ./main { play }
import ./releases
import ./team { Team }

test "Today lists the holds that are due and the unreleased profiles" with scenarios, test_tabs {
  play(() => {
    team = Team()
    [_, bea, cub, dot] = ["Ace", "Bea", "Cub", "Dot"].map(name => team.write(name)) else never
    for id in [copy bea, copy cub] { team.volunteer.send(Server.releases.submit(id)) }
    team.staff.send(Server.releases.send_back(Seen.of(team.record(bea).version), "Say more."))
    team.adopt(dot)
    team.hold(team.publish("Eve"), check_on: Date.of(2027, 3, 2))
    team.hold(team.publish("Fig"), check_on: Date.of(2027, 3, 3))
    wait(24h)

    tab = team.staff.open_tab("/team")
    expect tab.texts(css("#chores a")) == ["Eve", "Cub", "Bea", "Ace"]
    expect tab.texts(css("#chores .badge"))
      == ["Check hold, due Mar 2", "Ready for review", "Sent back", "Draft to finish"]
  })
}
