// Staff's own photo doesn't stop their next press, and anyone else's change does.
import test_tabs { BrowserTab, css }
import server/scenarios { anonymous, becomes_true, wait }
import ./main { play }
import ./team { Team, choose_photo, shown_names, signed_in }

with scenarios, test_tabs

const refusal = "because this has changed since you"

// A real page usually hears of its photo by following changes, before the upload is answered. A
// scene's only does so if the answer is late.
fn change_photo(tab: BrowserTab, width: u8) {
  tab.set_network(:late_reply(2s), only: "/photos/set")
  choose_photo(tab, width)
  wait(5s)
}

test "once staff's own photo shows, one press releases it" {
  play(() => {
    team = Team()
    ace = team.write("Ace")
    sam = team.staff.open_tab("/team/animals/{ace}")
    change_photo(sam, 1)
    sam.click("Release")
    expect shown_names() == ["Ace"] and team.saved_width(ace) == 1
    expect anonymous().get("/photos/{ace}").bytes() == team.staff.get("/team/photos/{ace}").bytes()
  })
}

test "once a photo from their other window shows, one press releases it" {
  play(() => {
    team = Team()
    ace = team.write("Ace")
    screen = "/team/animals/{ace}"
    (one, other) = (team.staff.open_tab(screen), team.staff.open_tab(screen))
    change_photo(one, 1)
    expect other.is_visible("Change photo")
    other.click("Release")
    expect shown_names() == ["Ace"] and team.saved_width(ace) == 1
    expect anonymous().get("/photos/{ace}").bytes() == team.staff.get("/team/photos/{ace}").bytes()
  })
}

test "once staff's own photo shows, one press discards it or removes it" {
  play(() => {
    team = Team()
    ace = team.write("Ace")
    team.add_photo(ace, mark: "released")
    team.release(ace)
    team.rewrite(ace, details => details.story = "Bites.")
    sam = team.staff.open_tab("/team/animals/{ace}")
    change_photo(sam, 1)
    sam.click("Discard changes")
    sam.click("Discard")
    expect sam.texts(css(".story")) == ["Likes a nap."]
    expect team.staff.get("/team/photos/{ace}").contains("released")

    change_photo(sam, 2)
    expect team.saved_width(ace) == 2
    sam.click("Remove photo")
    expect team.saved_width(ace) is none
  })
}

test "a volunteer's change stops the first Release, during staff's photo or after it" {
  play(() => {
    team = Team()
    ace = team.write("Ace")
    sam = team.staff.open_tab("/team/animals/{ace}")
    sam.set_network(:late_request(5s), only: "/photos/set")
    choose_photo(sam, 1)
    when = each("while it's being sent", "after it shows", "over it")
    if when != "while it's being sent" {
      expect becomes_true(10s, () => sam.is_visible("Change photo"))
    }

    if when == "over it" {
      team.add_photo(ace)
    } else {
      team.rewrite(ace, it => it.story = "Bites.")
    }

    wait(10s)
    sam.click("Release")
    expect sam.has_text(css("body"), refusal) and team.record(ace).released is none
    wait(1s)
    sam.click("Release")
    expect team.record(ace).released == team.record(ace).version.pet
  })
}

type Press = release | send_back | discard | remove

// When someone else changes the profile, around the time of staff's own photo.
type Timing =
  | nobody_does
  | before
  | meanwhile
  | with_the_answer  // A hidden tab doesn't follow changes, so it hears of both at once.
  | after

test "a press is stopped once if someone else changed the profile, and otherwise never" {
  set_time_limit(2m)
  play(() => {
    team = Team()
    ace = team.publish("Ace")
    team.add_photo(ace)
    team.submit(ace)
    sam = team.staff.open_tab("/team/animals/{ace}")
    timing = each(Timing.all)
    if timing is :before { meddle(team, ace) }
    if timing is :meanwhile | :with_the_answer {
      sam.set_network(:late_request(5s), only: "/photos/set")
      choose_photo(sam, 1)
      if timing is :with_the_answer { sam.hide() }
      meddle(team, ace)
    } else {
      change_photo(sam, 1)
    }

    if timing is :after { meddle(team, ace) }
    wait(10s)
    sam.show()
    button = each(Press.all)
    if timing is not :nobody_does {
      expect not press(team, ace, sam, button)

      // Once they've been told, a photo of their own doesn't stop them again.
      if button is :send_back { sam.click("Cancel") }
      sam.set_network(:ok)
      change_photo(sam, 2)
    }

    expect press(team, ace, sam, button)
  })
}

fn meddle(team: Team, id: Str) {
  if each(true, false) { team.rewrite(id, it => it.name = "Zed") } else { team.add_photo(id) }
  wait(1s)
}

// Returns whether it changed anything. If it didn't, the page has to say why.
fn press(team: Team, id: Str, tab: BrowserTab, button: Press) -> Bool {
  before = team.record(id).version
  wait(1s)  // The page drops a click on a button that has only just moved.
  match button {
    :release => tab.click("Release")
    :remove => tab.click("Remove photo")
    :discard => for label in ["Discard changes", "Discard"] { tab.click(label) }
    :send_back => {
      tab.click("Send back")
      tab.type("What should change?", "Mention the cats.")
      tab.click("Send it back")
    }
  }

  has_worked = team.record(id).version != before
  expect has_worked or tab.has_text(css("body"), refusal)
  has_worked
}

test "a button that someone's change brings for the first time isn't stopped by that change" {
  play(() => {
    team = Team()
    ace = team.publish("Ace")
    sam = team.staff.open_tab("/team/animals/{ace}")
    team.add_photo(ace)
    wait(1s)
    expect press(team, ace, sam, each(Press.release, :discard, :remove))
  })
}

test "a Release that comes back, by someone's change, is stopped" {
  play(() => {
    team = Team()
    ace = team.write("Ace")
    sam = team.staff.open_tab("/team/animals/{ace}")
    expect press(team, ace, sam, :release)
    team.rewrite(ace, it => it.story = "Bites.")
    expect not press(team, ace, sam, :release) and press(team, ace, sam, :release)
  })
}

test "a change that the page hadn't heard of stops just one press" {
  play(() => {
    team = Team()
    ace = team.write("Ace")
    sam = team.staff.open_tab("/team/animals/{ace}")
    sam.set_network(:late_request(1s), only: "/releases/release")
    sam.click("Release")
    team.rewrite(ace, it => it.story = "Bites.")
    wait(5s)
    expect sam.has_text(css("body"), refusal) and team.record(ace).released is none
    expect press(team, ace, sam, :release)
  })
}

test "words that staff changed in another window stop a Release" {
  play(() => {
    team = Team()
    ace = team.write("Ace")
    sam = team.staff.open_tab("/team/animals/{ace}")
    Team { ..team, volunteer: team.staff }.rewrite(ace, it => it.story = "Bites.")
    expect not press(team, ace, sam, :release) and press(team, ace, sam, :release)
  })
}

test "a new story doesn't stop Remove, nor a hold or their own steps a Release" {
  play(() => {
    team = Team()
    ace = team.write("Ace")
    team.add_photo(ace)
    sam = team.staff.open_tab("/team/animals/{ace}")
    if each(true, false) {
      team.rewrite(ace, it => it.story = "Bites.")
      expect press(team, ace, sam, :remove)
    } else {
      Team { ..team, staff: signed_in("admin") }.hold(ace)
      expect press(team, ace, sam, :remove)
      sam.click("Send for review")
      expect press(team, ace, sam, :release)
    }
  })
}

test "staff are asked before a Release overtakes their photo" {
  play(() => {
    team = Team()
    ace = team.write("Ace")
    sam = team.staff.open_tab("/team/animals/{ace}")
    sam.set_network(:late_request(5s), only: "/photos/set")
    choose_photo(sam, 1)
    sam.click("Release")  // A test's tab says no.
    expect sam.browser_messages().size == 1 and shown_names().is_empty()
    wait(10s)
    expect press(team, ace, sam, :release)
  })
}
