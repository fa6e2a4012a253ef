import test_tabs { css }
import server/scenarios { wait }
import ./main { play }
import ./team { Team, column, configure }

with scenarios, test_tabs

// There's one place. Ace has it on Monday, out of four, and Bea on Tuesday, when Cub and Dot are on
// hold. It's now Wednesday, and Cub is back. Returns Bea's id.
fn run_two_days(team: Team) -> Text {
  configure(shelter => shelter.places = 1)
  [_, bea, cub, dot] = ["Ace", "Bea", "Cub", "Dot"].map(name => team.publish(name)) else never
  _ = team.write("Eve")
  team.confirm()
  wait(24h)
  team.hold(cub)
  team.hold(dot)
  team.confirm()
  wait(24h)
  team.end_hold(cub)
  bea
}

test "the table compares each animal's featured days with its share" {
  play(() => {
    team = Team()
    _ = run_two_days(team)
    tab = team.volunteer.open_tab("/team/shares")
    expect column(tab, 1) == ["Cub", "Dot", "Ace", "Bea"]
    expect column(tab, 2) == ["1", "1", "2", "2"]
    expect column(tab, 3) == ["0.25", "0.25", "0.75", "0.75"]
    expect column(tab, 4) == ["0", "0", "1", "1"]
    expect column(tab, 5)
      == ["0.25 days behind", "0.25 days behind", "0.25 days ahead", "0.25 days ahead"]
    expect column(tab, 7) == ["Today", "On hold", "Thu, Mar 4", "Fri, Mar 5"]

    (cub, bea) = ("tbody tr:nth-of-type(1)", "tbody tr:nth-of-type(4)")
    expect tab.attribute(css("{cub} .behind"), "style")?.contains("12%") == true
    expect tab.count(css("{bea} .ahead")) == 1
    expect tab.count(css("{cub} .mark")) == 14 and tab.count(css("{cub} .not_counted")) == 13
    expect tab.attribute(css("{bea} .waited"), "title") == "Mon, Mar 1: Available"
    expect tab.attribute(css("{bea} .featured"), "title") == "Tue, Mar 2: Featured"
  })
}

test "newcomers are level, and a turn that's over 60 days away is given as Later" {
  play(() => {
    team = Team()
    configure(shelter => shelter.places = 1)
    names = List.filled_by(62, n => "Pet {n + 1}")
    for name in names { _ = team.publish(name) }
    tab = team.volunteer.open_tab("/team/shares")
    var rows = List<(Text, Text, Text)>()
    loop {
      (shown, balances, turns) = (column(tab, 1), column(tab, 5), column(tab, 7))
      for i, name in shown { rows.push((name, balances[i], turns[i])) }
      if rows.size >= names.size { break }
      tab.click("Next page")
    }

    expect rows.map(row => copy row.0) == names and rows.all(row => row.1 == "Level")
    expect [0, 60, 61].map(i => copy rows[i].2) == ["Today", "Fri, Apr 30", "Later"]
  })
}

test "an animal's record has its own figures" {
  play(() => {
    team = Team()
    tab = team.volunteer.open_tab("/team/animals/{run_two_days(team)}")
    expect tab.texts(css("#turns dd"))
      == ["2", "0.75 days", "1 day", "0.25 days ahead", "Mar 2, 2027"]
  })
}

test "the table says so when it's empty" {
  play(() => {
    tab = Team().volunteer.open_tab("/team/shares")
    expect tab.is_visible("Nobody's profile has been released yet.")
  })
}

test "the figures that explain a share read as an example" {
  play(() => {
    tab = Team().volunteer.open_tab("/team/shares")
    expect tab.has_text(
      css(".explainer"),
      "For example, if there were 3 places and 12 animals, everyone's share would grow by 0.25 days.",
    )
  })
}
