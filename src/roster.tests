import test_tabs
import server/scenarios
import ./main { play }
import ./team { Team, column }

test "the team's table says where each animal stands" with scenarios, test_tabs {
  play(() => {
    team = Team()
    [ace, bea, cub, _] = ["Ace", "Bea", "Cub", "Dot"].map(name => team.publish(name)) else never
    team.submit(team.write("Eve", species: :cat))
    team.bond(ace, bea)
    team.hold(bea)
    team.confirm()
    team.adopt(cub)

    tab = team.volunteer.open_tab("/team")
    tab.click("Animals")
    expect column(tab, 1) == ["Eve", "Dot", "Bea", "Ace"]
    expect column(tab, 2) == ["Cat", "Dog", "Dog", "Dog"]
    expect column(tab, 4) == ["Not released", "Available", "On hold", "Partner hidden"]
    expect column(tab, 5) == ["Ready for review", "Released", "Released", "Released"]
    expect column(tab, 6) == ["", "", "Ace", "Bea"]
    expect column(tab, 7) == ["0", "1", "0", "0"]

    tab.click("Adopted or left")
    expect column(tab, 1) == ["Cub"] and column(tab, 4) == ["Adopted"]
  })
}
