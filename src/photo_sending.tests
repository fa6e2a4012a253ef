// What becomes of the photos that someone chooses while their connection is bad.
import test_server
import test_tabs { BrowserTab, css }
import server/scenarios { becomes_true, wait }
import ./history
import ./main { play }
import ./team { Team, choose_photo }

with scenarios, test_tabs

fn go_to(tab: BrowserTab, name: Str) {
  tab.click("Animals")
  tab.click(name)
}

fn fail_to_send(tab: BrowserTab, width: u8) {
  tab.set_network(:offline)
  choose_photo(tab, width)
  expect becomes_true(1m, () => tab.is_visible(try_again))
  tab.set_network(:ok)
  wait(10s)
}

const try_again = css(".picker button", text: "Try again")

test "a failed photo doesn't hold up another animal's, and can still be tried again" {
  play(() => {
    team = Team()
    (ace, bea) = (team.write("Ace"), team.write("Bea"))
    tab = team.volunteer.open_tab("/team/animals/{ace}")
    fail_to_send(tab, 1)
    go_to(tab, "Bea")
    choose_photo(tab, 2)
    expect team.saved_width(bea) == 2 and team.saved_width(ace) is none
    expect tab.is_visible("Change photo") and not tab.is_visible(try_again)

    go_to(tab, "Ace")
    tab.click(try_again)
    expect becomes_true(5s, () => tab.is_visible("Change photo")) and team.saved_width(ace) == 1
  })
}

test "a second photo replaces one that has failed, which is then never sent" {
  play(() => {
    team = Team()
    ace = team.write("Ace")
    tab = team.volunteer.open_tab("/team/animals/{ace}")
    fail_to_send(tab, 1)
    choose_photo(tab, 2)
    expect team.saved_width(ace) == 2 and not tab.is_visible(try_again)
    wait(2m)
    expect team.saved_width(ace) == 2
    expect team.staff.send(Server.history.of(ace)).count(it => it.what is :edited) == 1
  })
}

test "a file that isn't a picture doesn't replace a failed photo" {
  play(() => {
    team = Team()
    ace = team.write("Ace")
    tab = team.volunteer.open_tab("/team/animals/{ace}")
    fail_to_send(tab, 1)
    tab.add_file("notes.png", "image/png", "not a picture")
    tab.drop_files(css(".picker"), ["notes.png"])
    expect becomes_true(5s, () => tab.has_text(css("body"), "couldn't be read as a picture"))
    tab.click(try_again)
    expect becomes_true(5s, () => team.saved_width(ace) == 1)
  })
}

test "a page that has been reloaded can replace the photos that it sent before" {
  play(() => {
    team = Team()
    ace = team.write("Ace")
    tab = team.volunteer.open_tab("/team/animals/{ace}")
    for width in [u8(1), 2] { choose_photo(tab, width) }
    tab.reload()
    choose_photo(tab, 3)
    expect team.saved_width(ace) == 3
  })
}

// What happens to a photo as it's chosen. The connection is good again for the next.
type Trouble =
  | nothing
  | outage
  | blip        // It's still being tried when the next is chosen.
  | slow        // It's still on its way when the next is chosen.
  | slow_reply  // It's saved, but the page hasn't heard when the next is chosen.
  | no_reply    // It's saved, and the page gives up without hearing.
  | straggler   // The page gives up, and it reaches the server after all the others.

data Pick { is_for_ace: Bool, trouble: Trouble }
type Picks = List<Pick> where it.size <= 4

test "whatever became of one photo, the next for that animal is the one that it keeps" {
  set_time_limit(5m)
  choose_all([each(Trouble.all), :nothing].map(trouble => Pick { is_for_ace: true, trouble }))
}

test "a photo that fails after it has been replaced isn't listed" {
  set_time_limit(5m)
  choose_all([Trouble.slow, :straggler].map(trouble => Pick { is_for_ace: true, trouble }))
}

test "a photo is saved however many others have failed" {
  set_time_limit(5m)
  play(() => {
    team = Team()
    tab = team.volunteer.open_tab("/team")
    for name in ["Ace", "Bea", "Cub", "Dot"] {
      _ = team.write(name)
      go_to(tab, name)
      fail_to_send(tab, 1)
    }

    eve = team.write("Eve")
    go_to(tab, "Eve")
    choose_photo(tab, 2)
    expect team.saved_width(eve) == 2
  })
}

test "through any troubles, an animal's last photo is saved or shown, and no earlier one follows it" (
  picks: Picks,
) {
  set_time_limit(5m)
  choose_all(picks)
}

// Each photo is wider than the one before.
fn choose_all(picks: [Pick]) {
  play(() => {
    team = Team()
    ids = Map.of(["Ace", "Bea"], name => (Text(name), team.write(name)))
    tab = team.volunteer.open_tab("/team")
    var last = Map<Text, Int>()
    for i, pick in picks {
      name = if pick.is_for_ace { "Ace" } else { "Bea" }
      go_to(tab, name)
      choose_with(pick.trouble, tab, u8(i + 1))
      last[name] = i
      is_saved = team.saved_width(ids.get(name) else never) == i + 1
      expect is_saved or (pick.trouble is not :nothing and tab.is_visible(css(".uploads li")))
    }

    wait(if picks.any(it => it.trouble is :straggler) { straggling } else { 20s })
    for name, i in last {
      go_to(tab, name)

      // Only the last can be listed, and only if the connection failed while it was on its way.
      may_have_failed =
        picks[i].trouble is not :nothing and picks[i..].any(it => it.trouble.is_fatal())
      expect tab.count(css(".uploads li")) <= if may_have_failed { 1 } else { 0 }
      if tab.is_visible(try_again) { tab.click(try_again) }
      expect becomes_true(5s, () => team.saved_width(ids.get(name) else never) == i + 1)
    }
  })
}

fn Trouble.is_fatal(self) -> Bool { self is :outage | :no_reply | :straggler }

const straggling = 4m

fn choose_with(trouble: Trouble, tab: BrowserTab, width: u8) {
  match trouble {
    :nothing => {}
    :outage | :blip => tab.set_network(:offline)
    :slow => tab.set_network(:late_request(8s), only: "/photos/set")
    :slow_reply => tab.set_network(:late_reply(8s), only: "/photos/set")
    :no_reply => tab.set_network(:lost_reply(test_server.every_time), only: "/photos/set")
    :straggler => tab.set_network(:late_request(straggling), only: "/photos/set")
  }

  choose_photo(tab, width)
  if trouble is :straggler { tab.set_network(:offline) }
  if trouble.is_fatal() {
    expect becomes_true(3m, () => tab.is_visible(css(".uploads li[data-stage=failed]")))
  }

  tab.set_network(:ok)
}
