import calls { Edit }
import tasks
import test_tabs { css }
import server/scenarios { becomes_true, wait }
import ./main { play }
import ./profiles
import ./team { Team, shown_names }

with scenarios

test "a profile is sent for review, sent back, sent again and released" with test_tabs {
  play(() => {
    team = Team()
    screen = "/team/animals/{team.write("Biscuit")}"
    (vera, sam) = (team.volunteer.open_tab(screen), team.staff.open_tab(screen))
    expect not vera.is_visible("Release")
    vera.click("Send for review")

    sam.reload()
    sam.click("Send back")
    sam.type("What should change?", "Mention the cats.")
    sam.click("Send it back")
    wait(3s)
    expect vera.is_visible("Sent back") and vera.is_visible("Mention the cats.")
    vera.click("Send for review")

    sam.reload()
    sam.click("Release")
    expect sam.is_visible("Biscuit's profile has been released.") and not sam.is_visible("Release")
  })
}

test "a volunteer can't release a profile by calling the server" {
  play(() => {
    team = Team()
    seen = Seen.of(team.record(team.write("Biscuit")).version)
    expect team.volunteer.send(Server.releases.release(seen)) fails e and e.kind is :forbidden
  })
}

test "a profile with no story can't be sent for review or released" {
  play(() => {
    team = Team()
    id = team.volunteer.send(Server.profiles.add(Details { name: "Biscuit", headline: "Hi" }))
    reason = "Biscuit's profile needs a headline and a story first."
    expect team.submit(id) fails e and e.message == reason
    expect team.release(id) fails e and e.message == reason
  })
}

test "a draft that has never been released can't be sent back or discarded" {
  play(() => {
    team = Team()
    ace = team.write("Ace")
    expect team.send_back(ace, "Say more.") fails e
      and e.message == "That profile isn't waiting for review."
    expect team.staff.send(Server.releases.discard(Seen.of(team.record(ace).version))) fails e
      and e.message == "There's no released profile to go back to."
  })
}

test "a profile isn't released if it has changed since staff read it" {
  play(() => {
    team = Team()
    id = team.write("Biscuit")
    seen = Seen.of(team.record(id).version)
    team.rewrite(id, details => details.story = "Bites.")
    expect team.staff.send(Server.releases.release(seen)) fails e and e.code == "changed_elsewhere"
    expect team.record(id).released is none
  })
}

test "an edit saved during a release doesn't reach visitors with it" {
  play(() => {
    team = Team()
    id = team.write("Biscuit")
    version = team.record(id).version
    releasing = Server.releases.release(Seen.of(version))
    editing = Server.profiles.update(id, Edit.of(version.pet.details, Details {
      ..version.pet.details,
      name: "Zed",
    }))

    simulate(only: [], () => {
      replies = tasks.map_index(2, i => if i == 0 {
        team.staff.post_call(releasing)
      } else {
        team.volunteer.post_call(editing)
      })

      expect replies[1].status() == 200 and team.record(id).version.review is :draft
      if replies[0].status() == 200 {
        expect shown_names() == ["Biscuit"]
      } else {
        expect replies[0].contains("changed_elsewhere") and shown_names().is_empty()
      }
    })
  })
}

test "an edit to a released profile is marked for staff, until it's undone" with test_tabs {
  play(() => {
    team = Team()
    id = team.publish("Biscuit")
    team.rewrite(id, details => details.story = "Likes a walk.")
    expect team.record(id).version.review is :draft
    tab = team.staff.open_tab("/team/animals/{id}")
    expect tab.has_text(css("del"), "nap") and tab.has_text(css("ins"), "walk")

    team.rewrite(id, details => details.story = "Likes a nap.")
    expect team.record(id).version.review is :released
  })
}

test "staff discard an edit, which a volunteer can't" with test_tabs {
  play(() => {
    team = Team()
    id = team.publish("Biscuit")
    team.rewrite(id, details => details.story = "Bites.")
    discarding = Server.releases.discard(Seen.of(team.record(id).version))
    expect team.volunteer.send(discarding) fails e and e.kind is :forbidden

    tab = team.staff.open_tab("/team/animals/{id}")
    tab.click("Discard changes")
    tab.click("Discard")
    expect tab.texts(css(".story")) == ["Likes a nap."] and not tab.is_visible("Release")
  })
}

test "discarding the changes to a held animal's profile leaves it on hold" {
  play(() => {
    team = Team()
    ace = team.publish("Ace")
    team.hold(ace)
    team.rewrite(ace, details => details.story = "Bites.")
    team.staff.send(Server.releases.discard(Seen.of(team.record(ace).version)))
    expect team.record(ace).standing is :on_hold and shown_names() == []
  })
}

test "staff are told the species of a new animal who has a breed and a photo" with test_tabs {
  play(() => {
    team = Team()
    id = team.write("Biscuit", species: :rabbit)
    team.rewrite(id, details => details.breed = "Rex")
    team.add_photo(id)
    expect team.staff.open_tab("/team/animals/{id}").has_text(css("main"), "Rabbit")
  })
}

test "staff can tell apart any two versions that they might release" with test_tabs {
  play(() => {
    team = Team()
    id = team.write("Biscuit")
    if each(false, true) { team.release(id) }
    team.add_photo(id)  // There's then no drawing to give the species or the coat away.
    team.rewrite(id, details => {
      details.breed = "Rex"
      details.born = Date.of(2020, 1, 1)
    })

    (tab, profile) = (team.staff.open_tab("/team/animals/{id}"), css("h1, .review, .about"))
    before = tab.texts(profile)
    team.rewrite(id, details => change_one_field(edit details))
    tab.reload()
    expect tab.texts(profile) != before
  })
}

fn change_one_field(edit details: Details) {
  // A new field won't compile until it's listed here, which is a reminder to give it a case.
  Details {
    name: _,
    species: _,
    sex: _,
    coat: _,
    breed: _,
    born,
    good_with: _,
    headline: _,
    story: _,
  } = copy details

  match each(0..9) {
    0 => details.name = "Zed"
    1 => details.species = :rabbit
    2 => details.sex = :male
    3 => details.coat = :white
    4 => details.breed = "Lop"
    5 => details.born = born?.plus_days(1)
    6 => details.good_with = [:cats]
    7 => details.headline = "Keep away"
    else => details.story = "Bites."
  }
}

test "Send back doesn't open by itself, after a colleague has released the profile" with test_tabs {
  play(() => {
    team = Team()
    id = team.write("Biscuit")
    team.submit(id)
    sam = team.staff.open_tab("/team/animals/{id}")
    sam.click("Send back")
    team.release(id)
    expect becomes_true(5s, () => not sam.is_visible("Send it back"))
    team.rewrite(id, details => details.story = "Likes a walk.")
    expect becomes_true(5s, () => sam.is_visible("Draft"))
    expect not sam.is_visible("Send it back")
  })
}
