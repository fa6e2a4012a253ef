import test_tabs { css }
import server/scenarios { wait }
import ./main { play }
import ./team { Team }

test "an animal's history says who did what, and on which day" with scenarios, test_tabs {
  play(() => {
    team = Team()
    (ace, _) = (team.write("Ace"), team.publish("Bea"))
    team.rewrite(ace, details => details.breed = "Beagle")
    team.rewrite(ace, details => details.breed = "Beagle")
    wait(24h)
    team.release(ace)

    tab = team.volunteer.open_tab("/team/animals/{ace}")
    expect tab.texts(css(".timeline .what")) == ["Profile released", "Profile edited", "Added"]
    expect tab.texts(css(".timeline small"))
      == ["sam · Mar 2, 2027", "vera · Mar 1, 2027", "vera · Mar 1, 2027"]
  })
}
