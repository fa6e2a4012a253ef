import test_tabs { css }
import server/scenarios { wait }
import ./main { play }
import ./team { Team, configure, signed_in }

test "past lists say who was featured and what the day was worth" with scenarios, test_tabs {
  play(() => {
    var team = Team()
    configure(shelter => shelter.places = 1)
    for name in ["Ace", "Bea", "Cub", "Dot"] { _ = team.publish(name) }
    for _ in 0..32 {
      team.staff = signed_in("sam")  // A session only lasts for 30 days.
      team.confirm()
      wait(24h)
    }

    tab = team.staff.open_tab("/team/shares")
    tab.click("Past lists")
    expect tab.count(css("#lists li")) == 30 and tab.texts(css("#lists a"))[..2] == ["Dot", "Cub"]
    tab.click("Older lists")
    expect tab.texts(css("#lists strong")) == ["Tuesday, March 2, 2027", "Monday, March 1, 2027"]
    expect tab.texts(css("#lists a")) == ["Bea", "Ace"]
    expect tab.texts(css("#lists small"))[0]
      == "4 available, for a share of 0.25 each. Confirmed by sam."
  })
}

test "a past list counts a pair as two who were available, and as one for the share"
    with scenarios, test_tabs {
  play(() => {
    team = Team()
    team.run_samples(1)
    expect team.staff.open_tab("/team/shares/lists").texts(css("#lists small"))
      == ["12 available, for a share of 0.30 each. Confirmed by sam."]
  })
}
