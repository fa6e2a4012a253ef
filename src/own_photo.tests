// Staff's own photo doesn't stop their next press, and anyone else's change does.
import test_tabs { BrowserTab, css }
import server/scenarios { anonymous, becomes_true, wait }
import ./main { play }
import ./photos { add_photo, choose_photo, saved_width }
import ./team { Team, shown_names }

with scenarios, test_tabs

const refusal = "this has changed since you opened it"

// A real page usually hears of its photo by following changes, before the upload is answered. A
// scene's only does so if the answer is late.
fn change_photo(tab: BrowserTab, width: u8) {
  tab.set_network(:late_reply(2s), only: "/photos/set")
  choose_photo(tab, width)
  wait(5s)
}

test "once staff's own photo shows, one press releases it" {
  play(() => {
    team = Team()
    ace = team.write("Ace")
    sam = team.staff.open_tab("/team/animals/{ace}")
    change_photo(sam, 1)
    sam.click("Release")
    expect shown_names() == ["Ace"] and saved_width(team, ace) == 1
    expect anonymous().get("/photos/{ace}").bytes() == team.staff.get("/team/photos/{ace}").bytes()
  })
}

test "once staff's own photo shows, one press discards it or removes it" {
  play(() => {
    team = Team()
    ace = team.write("Ace")
    add_photo(team, ace, mark: "released")
    team.release(ace)
    team.rewrite(ace, details => details.story = "Bites.")
    sam = team.staff.open_tab("/team/animals/{ace}")
    change_photo(sam, 1)
    sam.click("Discard changes")
    sam.click("Discard")
    expect sam.texts(css(".story")) == ["Likes a nap."]
    expect team.staff.get("/team/photos/{ace}").contains("released")

    change_photo(sam, 2)
    expect saved_width(team, ace) == 2
    sam.click("Remove photo")
    expect saved_width(team, ace) is none
  })
}

test "a volunteer's change stops the first Release, during staff's photo or after it" {
  play(() => {
    team = Team()
    ace = team.write("Ace")
    sam = team.staff.open_tab("/team/animals/{ace}")
    sam.set_network(:late_request(5s), only: "/photos/set")
    choose_photo(sam, 1)
    when = each("while it's being sent", "after it shows", "over it")
    if when != "while it's being sent" {
      expect becomes_true(10s, () => sam.is_visible("Change photo"))
    }

    if when == "over it" {
      add_photo(team, ace)
    } else {
      team.rewrite(ace, it => it.story = "Bites.")
    }

    wait(10s)
    sam.click("Release")
    expect sam.has_text(css("body"), refusal) and team.record(ace).released is none
    wait(1s)
    sam.click("Release")
    expect team.record(ace).released == team.record(ace).version.pet
  })
}
