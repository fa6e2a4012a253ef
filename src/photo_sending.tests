// What becomes of the photos that someone chooses while their connection is bad.
import test_tabs { BrowserTab, css }
import server/scenarios { becomes_true, wait }
import ./history
import ./main { play }
import ./team { Team }

with scenarios, test_tabs

// Returns a BMP that's one pixel high. The page redraws a photo, so a test knows one by its width.
fn strip(width: u8) -> List<u8> {
  var file = concat(["BM"])
  for field in [54 + 4 * u32(width), 0, 54, 40, width, 1] { file.put_le32(field) }
  for field in [u16(1), 32] { file.put_le16(field) }
  file.grow_by(24 + 4 * Int(width), 0)
  file
}

// Returns once the page has had time to send it, on a good connection.
pub fn choose_photo(tab: BrowserTab, width: u8) {
  tab.add_file("{width}.bmp", "image/bmp", strip(width))
  tab.drop_files(css(".picker"), ["{width}.bmp"])
  wait(1s)
}

// Returns the width of the photo that the team has for that animal.
pub fn saved_width(team: Team, id: Str) -> Int? {
  reply = team.volunteer.get("/team/photos/{id}")
  if reply.status() == 404 { return none }
  jpeg = reply.bytes()
  frame = jpeg.find_bytes([0xFF, 0xC0]) else panic("a JPEG has a frame")
  Int(jpeg.be16(frame + 7) else never)
}

pub fn go_to(tab: BrowserTab, name: Str) {
  tab.click("Animals")
  tab.click(name)
}

fn fail_to_send(tab: BrowserTab, width: u8) {
  tab.set_network(:offline)
  choose_photo(tab, width)
  expect becomes_true(1m, () => tab.is_visible(try_again))
  tab.set_network(:ok)
  wait(10s)
}

const try_again = css(".picker button", text: "Try again")

test "a failed photo doesn't hold up another animal's, and can still be tried again" {
  play(() => {
    team = Team()
    (ace, bea) = (team.write("Ace"), team.write("Bea"))
    tab = team.volunteer.open_tab("/team/animals/{ace}")
    fail_to_send(tab, 1)
    go_to(tab, "Bea")
    choose_photo(tab, 2)
    expect saved_width(team, bea) == 2 and saved_width(team, ace) is none
    expect tab.is_visible("Change photo") and not tab.is_visible(try_again)

    go_to(tab, "Ace")
    tab.click(try_again)
    expect becomes_true(5s, () => tab.is_visible("Change photo")) and saved_width(team, ace) == 1
  })
}

test "a second photo replaces one that has failed, which is then never sent" {
  play(() => {
    team = Team()
    ace = team.write("Ace")
    tab = team.volunteer.open_tab("/team/animals/{ace}")
    fail_to_send(tab, 1)
    choose_photo(tab, 2)
    expect saved_width(team, ace) == 2 and not tab.is_visible(try_again)
    wait(2m)
    expect saved_width(team, ace) == 2
    expect team.staff.send(Server.history.of(ace)).count(it => it.what is :edited) == 1
  })
}
