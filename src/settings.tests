import test_tabs
import server/scenarios { anonymous }
import ./main { play }
import ./team { configure, new_member, signed_in }

with scenarios

test "an admin changes the settings, and is told of a mistake" with test_tabs {
  play(() => {
    tab = signed_in("admin").open_tab("/team")
    tab.click("Settings")
    tab.type("Shelter's name", "Willow Lane")
    tab.type("Time zone", "America/Chicago")
    tab.type("Featured places", "0")
    tab.click("Save settings")
    expect tab.is_visible("Choose from 1 to 12 places.")
    tab.type("Featured places", "2")
    tab.click("Save settings")
    expect anonymous().send(Server.settings.shelter())
      == Shelter { name: "Willow Lane", places: 2, time_zone: "America/Chicago" }
  })
}

test "a time zone that doesn't exist is refused" {
  play(() => {
    expect configure(shelter => shelter.time_zone = "Mars/Olympus") fails e
      and e.message == "Choose a time zone from the list."
  })
}

test "staff aren't offered the settings, and can't change them" with test_tabs {
  play(() => {
    sam = new_member("sam", :staff)
    expect not sam.open_tab("/team").is_visible("Settings")
    change = Edit.of(Shelter {}, Shelter { places: 12 })
    expect sam.send(Server.settings.update(change)) fails e and e.kind is :forbidden
  })
}

test "only an admin is offered Open settings, and only until the settings are changed"
    with test_tabs {
  play(() => {
    expect not new_member("sam", :staff).open_tab("/team").is_visible("Open settings")
    tab = signed_in("admin").open_tab("/team")
    tab.click("Open settings")
    tab.type("Featured places", "2")
    tab.click("Save settings")
    tab.click("Today")
    expect tab.is_visible("Load sample animals") and not tab.is_visible("Open settings")
  })
}
