// Every test of whether a screen fits.
import calls { Seen }
import test_tabs { css }
import server/scenarios
import ../share/enquiry { Letter }
import ../share/profile { Details }
import ../share/shelter { Shelter }
import ./asking
import ./care
import ./inbox
import ./main { play }
import ./people
import ./profiles
import ./reservations
import ./roster
import ./team { Team, configure, signed_in }

with scenarios, test_tabs

test "every screen fits a phone, and the tables fit a laptop" {
  set_time_limit(3m)
  play(() => {
    team = Team()
    team.run_samples(3)
    team.confirm()
    rows = team.staff.send(Server.roster.list(true))
    (miso, tofu) = (rows[13].face.id, rows[12].face.id)
    tab = signed_in("admin").open_tab("/")
    tab.resize(360, 800)
    screens: List<Text> = [
      "/", "/animals/{miso}", "/team", "/team/animals", "/team/animals/new", "/team/animals/{miso}",
      "/team/shares", "/team/shares/lists", "/team/settings", "/people", "/team/enquiries",
    ]

    for screen in screens {
      tab.visit(screen)
      expect not tab.overflows_horizontally(css("html"))
    }

    team.hold(tofu)
    tab.resize(1280, 800)
    for screen in ["/team/animals", "/team/shares"] {
      tab.visit(screen)
      expect not tab.overflows_horizontally(css(":has(> table)"))
    }
  })
}

test "a link in the staff's advice doesn't push a record off a phone's screen" {
  play(() => {
    team = Team()
    ace = team.write("Ace")
    team.submit(ace)
    link = "https://photos.example.com/albums/1BxiMVs0XRA5nFMdKvBdBZjgmUUqptlbs74OgvE2upms"
    team.send_back(ace, "Use {link}")
    tab = team.volunteer.open_tab("/team/animals/{ace}")
    tab.resize(360, 800)
    expect not tab.overflows_horizontally(css("html"))
  })
}

test "every screen fits a phone, when each text is one word that's as long as is allowed" {
  set_time_limit(3m)
  play(() => {
    team = Team()
    (admin, word) = (signed_in("admin"), "W".repeat(3_000))
    admin.send(Server.people.invite(word[..100], "{"w".repeat(64)}@example.com", :volunteer))
    configure(shelter => shelter = Shelter { name: word[..60], how_to_adopt: word[..1_000] })
    details = Details { name: word[..40], breed: word[..60], headline: word[..120], story: word }
    [ace, bea, draft, held] =
      List.filled_by(4, _ => admin.send(Server.profiles.add(details))) else never
    for id in [copy ace, copy bea, copy held] { team.release(id) }
    team.bond(ace, bea)
    team.confirm()
    team.staff.send(Server.care.hold(team.seen(held), :other, none, word[..1_000]))
    team.rewrite(ace, it => it.story = "M".repeat(3_000))
    team.submit(draft)
    team.send_back(draft, word[..500])

    tab = admin.open_tab("/")
    tab.resize(360, 800)
    screens: List<Text> = [
      "/", "/animals/{ace}", "/team", "/team/animals", "/team/animals/{ace}",
      "/team/animals/{ace}/edit", "/team/animals/{draft}", "/team/animals/{held}", "/team/shares",
      "/team/shares/lists", "/team/settings", "/people",
    ]

    too_wide = screens.filter(screen => {
      tab.visit(screen)
      tab.overflows_horizontally(css("html"))
    })

    expect too_wide == []

    tab.visit("/team/animals/{ace}")
    for button in ["Put on hold", "Record adoption", "End bond", "Discard changes"] {
      tab.click(button)
      expect not tab.overflows_horizontally(css("dialog"))
      tab.press("escape")
    }

    tab.visit("/team/animals/{draft}")
    tab.click("Bond with another animal")
    tab.type("Partner", "W")
    tab.click(css("[role=option]"))
    expect tab.is_visible(css(".chosen")) and not tab.overflows_horizontally(css("dialog"))
  })
}

test "the enquiries fit a phone, when each text is one word that's as long as is allowed" {
  set_time_limit(3m)
  play(() => {
    team = Team()
    (admin, word) = (signed_in("admin"), "W".repeat(1_000))
    (ace, bea) = (team.publish(word[..40]), team.publish(word[..40]))
    team.bond(ace, bea)
    email = "{word[..64]}@{word[..60]}.{word[..60]}.{word[..63]}.org"
    letter = Letter { name: word[..80], email, phone: word[..30], message: word }
    for _ in 0..2 { _ = admin.send(Server.asking.enter(ace, letter)) }
    first = admin.send(Server.inbox.list(true, 1)).entries[0].progress
    admin.send(Server.reservations.reserve(team.seen(ace), Seen.of(first)))
    for n in 0..400 { team.enter(ace, "{n}") }  // so that there are buttons for many pages

    tab = admin.open_tab("/")
    tab.resize(360, 800)
    screens: List<Text> = [
      "/team",
      "/team/enquiries?page=5",
      "/team/enquiries",
      "/team/animals/{ace}",
    ]
    for screen in screens {
      tab.visit(screen)
      expect not tab.overflows_horizontally(css("html"))
    }

    buttons = [
      css("button", text: "Add an enquiry"),
      css("button", text: "Record adoption"),
      css(".enquiries li:first-child button", text: "Close"),
    ]

    for button in buttons {
      tab.click(button)
      expect not tab.overflows_horizontally(css("dialog"))
      tab.press("escape")
    }
  })
}
