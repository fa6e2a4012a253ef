import calls
import tasks
import test_tabs { css }
import server/scenarios { anonymous, becomes_true }
import ./main { play }
import ./releases
import ./team { Team, picture, uploading }

with scenarios

test "visitors get a photo once it's released, and not while the animal or its partner is held" {
  play(() => {
    team = Team()
    (ace, bea) = (team.publish("Ace"), team.publish("Bea"))
    (public, for_team) = ("/photos/{ace}", "/team/photos/{ace}")
    team.add_photo(ace, mark: "first")
    expect anonymous().get(public).status() == 404 and anonymous().get(for_team).status() == 401

    team.release(ace)
    team.add_photo(ace, mark: "second")
    expect anonymous().get(public).contains("first")
    expect team.volunteer.get(for_team).contains("second")

    team.bond(ace, bea)
    team.hold(each(ace, bea))
    expect anonymous().get(public).status() == 404
  })
}

test "a visitor's pages point to a photo that a visitor can fetch" with test_tabs {
  play(() => {
    team = Team()
    ace = team.write("Ace")
    team.add_photo(ace, mark: "first")
    team.release(ace)
    tab = anonymous().open_tab(each("/", "/animals/{ace}"))
    expect anonymous().get(tab.attribute(css("img"), "src") else never).contains("first")
  })
}

// A portrait crops its photo to fit. A test's tab loads no photo, so this goes by the markup.
test "staff are shown the whole of a photo that they're about to release" with test_tabs {
  play(() => {
    team = Team()
    ace = team.write("Ace")
    if each(false, true) {
      team.add_photo(ace, mark: "earlier")
      team.release(ace)
    }

    team.add_photo(ace, mark: "newest")
    (tab, uncropped) = (team.staff.open_tab("/team/animals/{ace}"), css("img:not(.portrait img)"))
    expect tab.count(uncropped) == 1
    expect team.staff.get(tab.attribute(uncropped, "src") else never).contains("newest")
  })
}

test "a profile isn't released if its photo has changed since staff saw it" {
  play(() => {
    team = Team()
    ace = team.write("Ace")
    team.add_photo(ace)
    seen = Seen.of(team.record(ace).version)
    team.add_photo(ace)
    expect team.staff.send(Server.releases.release(seen)) fails e and e.code == "changed_elsewhere"
  })
}

test "a window's earlier photo never overwrites its later one, whichever arrives first" {
  play(() => {
    team = Team()
    (ace, bea) = (team.write("Ace"), team.write("Bea"))
    simulate(only: [], () => {
      _ = tasks.map_index(
        3,
        n => team.volunteer.send(uploading(ace, picture("no. {n}"), number: n)),
      )
      expect team.volunteer.get("/team/photos/{ace}").contains("no. 2")

      // That holds up no other animal's photo, and no other window's.
      team.add_photo(bea, mark: "for Bea")
      expect team.volunteer.get("/team/photos/{bea}").contains("for Bea")
      team.volunteer.send(uploading(ace, picture("from a phone"), load_id: 1))
      team.volunteer.send(uploading(ace, picture("no. 1"), number: 1))
      expect team.volunteer.get("/team/photos/{ace}").contains("from a phone")
    })
  })
}

test "a photo's call has the names that an earlier release sends" {
  expect uploading("ace", picture(""), load_id: 7, number: 2).body.contains(`{"page":7,"number":2}`)
}

test "a file that only claims to be a picture is refused" {
  play(() => {
    team = Team()
    expect team.volunteer.send(uploading(team.write("Ace"), "<script>")) fails e
      and e.message == "That file isn't a picture."
  })
}

test "the page leaves out what a photo's file says besides its pixels" with test_tabs {
  play(() => {
    team = Team()
    ace = team.publish("Ace")
    tab = team.volunteer.open_tab("/team/animals/{ace}")
    tab.add_file("notes.png", "image/png", "not a picture")
    tab.drop_files(css(".picker"), ["notes.png"])
    expect becomes_true(5s, () => tab.has_text(css("body"), "couldn't be read as a picture"))

    tab.add_file("ace.png", "image/png", picture("12 Foster Lane"))
    tab.drop_files(css(".picker"), ["ace.png"])
    expect becomes_true(5s, () => tab.is_visible("The photo has changed."))
    saved = team.volunteer.get("/team/photos/{ace}")
    expect saved.contains("JFIF") and not saved.contains("Foster Lane")

    tab.click("Remove photo")
    expect tab.is_visible("Add a photo") and team.record(ace).version.review is :released
  })
}
