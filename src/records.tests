import test_tabs { css }
import server/scenarios { wait }
import ./main { play }
import ./team { Team }

test "no dialog on a record opens by itself, whatever colleagues do and undo"
    with scenarios, test_tabs {
  play(() => {
    team = Team()
    (ace, bea) = (team.write("Ace"), team.publish("Bea"))
    team.submit(ace)
    sam = team.staff.open_tab("/team/animals/{ace}")
    sam.click(each("Send back", "Put on hold", "Record adoption", "Bond with another animal"))

    var was_open = true
    for step in 0..8 {
      match step {
        0 => team.release(ace)
        1 => team.rewrite(ace, details => details.story = "Likes a walk.")
        2 => team.submit(ace)
        3 => team.bond(ace, bea)
        4 => team.part(ace)
        5 => team.hold(ace)
        6 => team.adopt(ace)
        else => team.take_back(ace)
      }

      wait(3s)
      is_open = sam.count(css("dialog form")) > 0
      expect was_open or not is_open
      was_open = is_open
    }
  })
}
