import test_tabs { BrowserTab, css, open_tab }
import server/scenarios { anonymous, wait }
import ../share/shelter { Shelter }
import ./main { play }
import ./roster
import ./samples
import ./team { Team, configure, signed_in }

with scenarios

fn browsed(tab: BrowserTab) -> List<Text> { tab.texts(css("#others h3")) }
fn spotlit(tab: BrowserTab) -> List<Text> { tab.texts(css("#featured h3")) }

test "a visitor is told when nobody is listed" with test_tabs {
  play(() => {
    expect open_tab("/").is_visible("Nobody is listed right now. Please come back soon.")
  })
}

test "a single animal's card has its name just once" with test_tabs {
  play(() => {
    _ = Team().publish("Ace")
    expect open_tab("/").texts(css(".pet-card .words > *")) == ["Ace", "Dog", "A good friend"]
  })
}

test "a pair's card puts each name with that animal's facts and headline" with test_tabs {
  play(() => {
    signed_in("admin").send(Server.samples.load())
    visitor = open_tab("/?search=miso", browser: "visitor")
    expect visitor.texts(css(".pet-card .words > *")) == [
      "Miso & Tofu",
      "Miso", "Tabby · Female · 4 years", "Does the talking for both of them",
      "Tofu", "Shorthair · Male · 4 years", "Shy at first, then a lap for life",
    ]
  })
}

test "a visitor narrows the animals down, and reads how to adopt one" with test_tabs {
  play(() => {
    team = Team()
    (_, _, cleo) =
      (team.publish("Ace"), team.publish("Bea", species: :cat), team.write("Cléo", species: :cat))
    team.rewrite(cleo, details => details.good_with = [:dogs])
    team.release(cleo)
    configure(shelter => shelter.how_to_adopt = "Ring the bell.")

    tab = open_tab("/")
    expect browsed(tab) == ["Ace", "Bea", "Cléo"]
    tab.click("Cats")
    expect browsed(tab) == ["Bea", "Cléo"]
    tab.type("Good with", "dogs")
    expect browsed(tab) == ["Cléo"]
    tab.click("Dogs")
    expect tab.is_visible("Nobody matches that today. Try a wider search.")

    tab.visit("/")
    tab.type("Search", "cleo")
    expect browsed(tab) == ["Cléo"]
    tab.click("Cléo")
    expect tab.is_visible("Meet Cléo") and tab.is_visible("Ring the bell.")
  })
}

test "a pair is found by either species, but only for a household that suits both" with test_tabs {
  play(() => {
    team = Team()
    (ace, bea) = (team.write("Ace"), team.write("Bea", species: :cat))
    team.rewrite(ace, details => details.good_with = [:children, :cats])
    team.rewrite(bea, details => details.good_with = [:children])
    for id in [copy ace, copy bea] { team.release(id) }
    team.bond(ace, bea)
    tab = open_tab("/?species=cat&good_with=children")
    expect browsed(tab) == ["Ace & Bea"]
    tab.type("Good with", "cats")
    expect browsed(tab).is_empty()
  })
}

test "visitors see a profile once it's released, and an edit once that is" with test_tabs {
  play(() => {
    team = Team()
    id = team.write("Ace")
    tab = open_tab("/animals/{id}")
    expect tab.is_visible("This animal isn't listed right now.")
    expect anonymous().send(Server.gallery.browse()).others.is_empty()

    team.release(id)
    team.rewrite(id, details => details.story = "Likes a walk.")
    tab.reload()
    expect tab.texts(css(".story")) == ["Likes a nap."]
    team.release(id)
    tab.reload()
    expect tab.texts(css(".story")) == ["Likes a walk."]
  })
}

test "the featured come first, from when the list is confirmed until the shelter's midnight"
    with test_tabs {
  play(() => {
    team = Team()
    configure(shelter => shelter = Shelter { places: 1, time_zone: "America/Chicago" })
    for name in ["Ace", "Bea", "Cub"] { _ = team.publish(name) }
    tab = open_tab("/")
    expect spotlit(tab).is_empty() and browsed(tab) == ["Ace", "Bea", "Cub"]
    team.confirm()
    tab.reload()
    expect tab.texts(css("h3")) == ["Ace", "Bea", "Cub"] and spotlit(tab) == ["Ace"]
    tab.type("Search", "ace")
    expect browsed(tab) == ["Ace"]
    tab.close()

    wait(20h)  // It's after 23:00 in Chicago.
    expect spotlit(open_tab("/", browser: "late")) == ["Ace"]
    wait(1h)
    next_day = open_tab("/", browser: "early")
    expect spotlit(next_day).is_empty() and browsed(next_day) == ["Bea", "Cub", "Ace"]
  })
}

test "a hold or a new bond after the list is confirmed still shows pairs whole" with test_tabs {
  play(() => {
    team = Team()
    configure(shelter => shelter.places = 2)
    [ace, bea, cub, _] = ["Ace", "Bea", "Cub", "Dot"].map(name => team.publish(name)) else never
    team.confirm()
    team.hold(ace)
    team.bond(bea, cub)
    tab = open_tab("/")
    expect spotlit(tab) == ["Bea & Cub"] and browsed(tab) == ["Dot"]
    team.hold(cub)
    tab.reload()
    expect spotlit(tab).is_empty() and browsed(tab) == ["Dot"]
  })
}

test "a bond that's made or ended after the list doesn't cost a turn, or count one" with test_tabs {
  play(() => {
    team = Team()
    configure(shelter => shelter.places = 1)
    [ace, bea, cub] = ["Ace", "Bea", "Cub"].map(name => team.publish(name)) else never
    team.bond(ace, bea)
    team.confirm()
    team.part(ace)
    tab = open_tab("/")
    expect spotlit(tab) == ["Ace", "Bea"] and browsed(tab) == ["Cub"]

    team.bond(bea, cub)
    tab.reload()
    expect spotlit(tab) == ["Bea & Cub", "Ace"]
    expect [ace, bea, cub].map(id => team.record(id).tally.days_featured) == [1, 1, 0]
  })
}

test "a pair is found by the name on their card, and by any of its words" with test_tabs {
  play(() => {
    team = Team()
    team.run_samples(0)
    tab = open_tab("/")
    for search in ["Miso & Tofu", "tofu&miso", "miso and tofu", "Miso &", "tabby tofu"] {
      expect searched(tab, search) == ["Miso & Tofu"]
    }

    expect searched(tab, "mix beagle") == ["Barnaby"]
    expect searched(tab, "Miso & Clover").is_empty()

    roster = team.staff.send(Server.roster.list(true))
    team.hold(roster.first_where(it => it.face.name == "Tofu")?.face.id else never)
    tab.reload()
    for search in ["Miso & Tofu", "miso"] {
      expect searched(tab, search).is_empty()
      expect tab.is_visible("Nobody matches that today. Try a wider search.")
    }
  })
}

fn searched(tab: BrowserTab, search: Str) -> List<Text> {
  tab.type("Search", search)
  browsed(tab)
}
