import test_tabs { css }
import server/scenarios { anonymous, wait }
import ./main { play }
import ./records
import ./team { new_member }

with scenarios

test "a visitor can't add an animal" {
  play(() => {
    expect anonymous().send(Server.profiles.add(Details { name: "Biscuit" })) fails e
      and e.kind is :signed_out
  })
}

test "a volunteer starts a profile, and finishes it later" with test_tabs {
  play(() => {
    tab = new_member("vera").open_tab("/team/animals/new")
    tab.type("Name", "Biscuit")
    tab.type("Species", "rabbit")
    tab.click("Save profile")
    expect tab.texts(css("h1")) == ["Biscuit"] and tab.texts(css(".profile p")) == ["Rabbit"]
    expect tab.count(css("svg.coat-brown[aria-label='A drawing of Biscuit']")) == 1

    tab.click("Edit profile")
    tab.type("Breed", "Lop")
    tab.type("Sex", "female")
    tab.type("Born (a guess is fine)", "2024-03-02")
    tab.type("Headline", "All ears")
    tab.type("Story", "She likes parsley.")
    tab.click("Cats")
    tab.click("Save profile")
    expect tab.texts(css(".profile p, .profile li"))
      == ["All ears", "Lop · Female · 2 years", "She likes parsley.", "Good with cats"]
  })
}

test "a birthday that hasn't come is explained, and what was typed stays" with test_tabs {
  play(() => {
    tab = new_member("vera").open_tab("/team/animals/new")
    tab.type("Name", "Biscuit")
    tab.type("Born (a guess is fine)", "2027-03-02")
    tab.click("Save profile")
    expect tab.is_visible("That date hasn't come yet.") and tab.value("Name") == "Biscuit"
  })
}

test "one volunteer's edit doesn't silently overwrite another's" with test_tabs {
  play(() => {
    (vera, walt) = (new_member("vera"), new_member("walt"))
    id = vera.send(Server.profiles.add(Details { name: "Biscuit" }))
    editor = "/team/animals/{id}/edit"
    (hers, his) = (vera.open_tab(editor), walt.open_tab(editor))
    hers.type("Headline", "All ears")
    his.type("Headline", "Hops to it")
    hers.click("Save profile")
    wait(3s)
    his.click("Save profile")
    expect his.has_text(css("body"), "This changed to “All ears” while you were editing")
    expect vera.send(Server.records.one(id)).version.pet.details.headline == "All ears"
  })
}
