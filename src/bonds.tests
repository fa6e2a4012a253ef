import test_tabs { css, open_tab, role }
import server/scenarios { anonymous, wait }
import ../share/profile { Details, Headline, Sex }
import ./gallery
import ./main { play }
import ./team { Team, shown_names }

with scenarios

test "staff bond two animals, who share a card and a page until the bond ends" with test_tabs {
  play(() => {
    team = Team()
    (ace, _, cub) = (team.publish("Ace"), team.publish("Bea"), team.publish("Cub", species: :cat))
    team.rewrite(cub, details => details.breed = "Tabby")
    sam = team.staff.open_tab("/team/animals/{ace}")
    sam.click("Bond with another animal")
    sam.type("Partner", "cu")
    expect sam.texts(role(:option)) == ["Cub (cat, Tabby)"]
    sam.click(role(:option, "Cub (cat, Tabby)"))
    sam.click("Save bond")

    visitor = open_tab("/?search=cub", browser: "visitor")
    expect visitor.texts(css("h3")) == ["Ace & Cub"]
    visitor.visit("/animals/{cub}")
    expect visitor.texts(css("article h2")) == ["Cub", "Ace"]

    sam.click("End bond")
    sam.click("End it")
    expect shown_names() == ["Ace", "Bea", "Cub"]
  })
}

// Adds a Labrador mix called Max, whose profile isn't released yet.
fn write_max(team: Team, sex: Sex, headline: Headline) -> Text {
  id = team.write("Max")
  team.rewrite(id, it => it = Details { ..it, breed: "Labrador mix", sex, headline })
  id
}

test "staff can tell three dogs called Max apart, and see the one they chose before saving"
    with test_tabs {
  play(() => {
    team = Team()
    clover = team.publish("Clover")
    (him, her) = (write_max(team, :male, "Loves a ball"), write_max(team, :female, "Shy at first"))
    team.add_photo(her, mark: "hers")
    for id in [copy him, copy her] { team.release(id) }
    team.hold(her)
    _ = write_max(team, :unknown, "")

    sam = team.staff.open_tab("/team/animals/{clover}")
    sam.click("Bond with another animal")
    sam.type("Partner", "max")
    expect sam.texts(role(:option)) == [
      "Max (dog, Labrador mix, male)",
      "Max (dog, Labrador mix, female, on hold)",
      "Max (dog, Labrador mix, not released)",
    ]

    expect not sam.is_visible(css("dialog .chosen"))
    sam.click(role(:option, "Max (dog, Labrador mix, female, on hold)"))
    expect sam.has_text(css("dialog .chosen"), "Shy at first")
    expect team.staff.get(sam.attribute(css("dialog img"), "src") else never).contains("hers")
    expect team.record(clover).partner is none
    sam.click("Save bond")
    expect team.record(clover).partner?.id == her
  })
}

test "of namesakes, each choice is told apart, and the one that's shown is the one that's bonded"
    with test_tabs {
  play(() => {
    team = Team()
    clover = team.publish("Clover")
    var ids = List<Text>()
    for sex in Sex.all {
      for (is_held, is_released) in [(false, false), (false, true), (true, false), (true, true)] {
        id = write_max(team, sex, "Number {ids.size}.")
        if is_released { team.release(id) }
        if is_held { team.hold(id) }
        ids.push(id)
      }
    }

    sam = team.staff.open_tab("/team/animals/{clover}")
    sam.click("Bond with another animal")
    sam.type("Partner", "max")
    labels = sam.texts(role(:option))
    expect Set.of(labels).size == ids.size

    // Staff pick one, and then change their mind.
    sam.click(role(:option, labels[5]))
    n = each(0..12)
    sam.type("Partner", "max")
    expect not sam.is_visible(css("dialog .chosen"))
    sam.click(role(:option, labels[n]))
    expect sam.has_text(css("dialog .chosen"), "Number {n}.")
    sam.click("Save bond")
    expect team.record(clover).partner?.id == ids[n]
  })
}

test "however a choice is made, nobody is bonded but the one who is shown" with test_tabs {
  play(() => {
    team = Team()
    clover = team.publish("Clover")
    ids = List.filled_by(2, n => write_max(team, :male, "Number {n}."))
    sam = team.staff.open_tab("/team/animals/{clover}")
    sam.click("Bond with another animal")
    sam.type("Partner", "max")
    how = each("click", "keys", "typing", "hold", "escape", "other words", "a slip")
    match how {
      "keys" => for key in ["down", "down", "enter"] { sam.press(key) }
      "typing" => {
        team.hold(ids[1])
        wait(3s)
        sam.type("Partner", "Max (dog, Labrador mix, male, on hold, not released)")
      }
      else => {
        sam.click(css("[role=option]:last-child"))
        if how == "hold" { team.hold(ids[1]) }
        if how == "a slip" {
          for key in ["x", "backspace", "tab"] { sam.press(key) }
        }

        if how == "other words" {
          sam.type("Partner", "ma")
          sam.press("tab")
        }

        if how == "escape" {
          sam.type("Partner", "nobody")
          for _ in 0..2 { sam.press("escape") }
        }
      }
    }

    wait(3s)
    shown = ids.filter(
      id => sam.count(css("dialog .chosen"), showing: team.record(id).version.pet.details.headline)
        == 1
    )
    sam.click("Save bond")
    expect team.record(clover).partner?.id == shown.first()
    if how != "typing" and how != "other words" { expect shown == [ids[1]] }
  })
}

test "a hold on either partner hides both" {
  play(() => {
    team = Team()
    (ace, bea) = (team.publish("Ace"), team.publish("Bea"))
    team.bond(ace, bea)
    (held, other) = each((ace, bea), (bea, ace))
    team.hold(held)
    expect shown_names().is_empty() and team.record(other).standing is :waiting
    expect anonymous().send(Server.gallery.one(other)) fails e and e.kind is :not_found
    team.end_hold(held)
    expect shown_names() == ["Ace & Bea"]
  })
}

test "an animal waits for its partner's profile to be released" {
  play(() => {
    team = Team()
    (ace, bea) = (team.publish("Ace"), team.write("Bea"))
    team.bond(ace, bea)
    expect shown_names().is_empty()
    team.release(bea)
    expect shown_names() == ["Ace & Bea"]
  })
}

test "a pair are adopted together, and come back together" {
  play(() => {
    team = Team()
    (ace, bea) = (team.publish("Ace"), team.publish("Bea"))
    team.bond(ace, bea)
    team.adopt(ace)
    expect team.record(bea).standing is :adopted
    team.take_back(bea)
    for id in [copy ace, copy bea] { team.end_hold(id) }
    expect shown_names() == ["Ace & Bea"]
  })
}

test "an adoption is refused if the animal has been bonded, or its partner held, since it was seen" {
  play(() => {
    team = Team()
    (ace, bea) = (team.publish("Ace"), team.publish("Bea"))
    when_single = team.seen(ace)
    team.bond(bea, ace)
    when_both_free = team.seen(ace)
    team.hold(bea)
    expect team.staff.send(
      Server.care.depart(each(when_single, when_both_free), :adopted, "")
    ) fails e and e.code == "changed_elsewhere"
  })
}

test "nobody is bonded to itself, to half of a pair, or to an animal who has left" {
  play(() => {
    team = Team()
    [ace, bea, cub, dot] = ["Ace", "Bea", "Cub", "Dot"].map(name => team.publish(name)) else never
    team.bond(ace, bea)
    team.adopt(dot)
    expect team.bond(cub, cub) fails e and e.message == "Choose another animal."
    expect team.bond(cub, bea) fails e and e.message == "Bea is already in a pair."
    expect team.bond(ace, cub) fails e and e.message == "Ace is already in a pair."
    expect team.bond(cub, dot) fails e and e.message == "Dot has already left the shelter."
  })
}

test "a late End bond doesn't part a pair who have been bonded again" {
  play(() => {
    team = Team()
    (ace, bea) = (team.publish("Ace"), team.publish("Bea"))
    team.bond(ace, bea)
    ending = Server.bonds.end(team.seen(ace))
    team.staff.send(ending)
    team.bond(ace, bea)
    expect team.staff.send(ending) fails e and e.code == "changed_elsewhere"
    expect shown_names() == ["Ace & Bea"]
  })
}
