import tasks
import test_tabs { css, open_tab }
import server/scenarios { anonymous, stored_rows }
import ./gallery
import ./main { play }
import ./team { Team, ask, letter_from }

with scenarios

fn saved_count() -> Int { stored_rows("enquiries").size }

test "a visitor asks from an animal's page, and is thanked" with test_tabs {
  play(() => {
    visitor = open_tab("/animals/{Team().publish("Ace")}", browser: "visitor")
    visitor.type("Name", "Visitor A")
    (field, text) = each(
      ("Email address", "a@example.org"),
      ("Email address", " zoë@example.org "),
      ("Phone number", "555-0100"),
    )
    visitor.type(field, text)
    visitor.click("Send enquiry")
    expect visitor.is_visible("Thank you. We have your enquiry, and will be in touch.")
    expect saved_count() == 1 and not visitor.is_visible("Send enquiry")
  })
}

test "a form that can't be answered, or is too long, is refused and saves nothing" with test_tabs {
  play(() => {
    visitor = open_tab("/animals/{Team().publish("Ace")}", browser: "visitor")
    visitor.type("Name", "Visitor A")
    visitor.type("Phone number", "555-0100")
    mistakes: List<(Text, Text, Text)> = [
      ("Phone number", "", "Enter an email address or a phone number."),
      ("Phone number", "  ", "Enter an email address or a phone number."),
      ("Email address", "nobody", "That doesn't look like an email address."),
      ("Name", " ", "Enter a name of up to 80 characters."),
      ("Name", "é".repeat(81), "Enter a name of up to 80 characters."),
      ("Email address", address_of(255), "Keep the address to 254 characters."),
      ("Phone number", "5".repeat(31), "Keep the number to 30 characters."),
      ("Message", "é".repeat(1_001), "Keep the message to 1,000 characters."),
    ]

    (field, text, message) = each(mistakes)
    visitor.type(field, text)
    visitor.click("Send enquiry")
    expect visitor.texts(css(".field-error")) == [message] and saved_count() == 0
  })
}

fn address_of(size: Int) -> Text {
  "{"a".repeat(64)}@{"b".repeat(63)}.{"c".repeat(63)}.{"d".repeat(size - 197)}.org"
}

test "each field can be as long as its limit" {
  play(() => {
    letter = Letter {
      name: "é".repeat(80),
      email: address_of(254),
      phone: "5".repeat(30),
      message: "é".repeat(1_000),
    }

    _ = anonymous().send(Server.asking.send(Team().publish("Ace"), letter))
    expect saved_count() == 1
  })
}

test "an enquiry about a hidden animal gets the same reply as one about nobody" {
  play(() => {
    team = Team()
    [ace, bea, cub] = ["Ace", "Bea", "Cub"].map(name => team.publish(name)) else never
    team.bond(ace, bea)
    team.hold(bea)
    team.adopt(cub)
    (hidden, letter) =
      (each(ace, bea, cub, team.write("Dot")), each(letter_from("A"), Letter { name: "A" }))
    expect anonymous().send(Server.asking.send(hidden, letter)) fails refusal
      and anonymous().send(Server.asking.send("no-such-id", letter)) fails usual
      and refusal == usual
      and refusal.kind is :not_found
    expect saved_count() == 0
  })
}

test "asking changes no share and no public page" {
  play(() => {
    team = Team()
    (_, bea) = (team.publish("Ace"), team.publish("Bea"))
    team.confirm()
    (page, record) = (anonymous().send(Server.gallery.browse()), team.record(bea))
    ask(bea, "A")
    expect anonymous().send(Server.gallery.browse()) == page and team.record(bea) == record
  })
}

test "of three visitors who ask at once, just one gets the day's last place" {
  set_time_limit(3m)
  play(() => {
    ace = Team().publish("Ace")
    for _ in 0..199 { ask(ace, "A") }
    sending = Server.asking.send(ace, letter_from("B"))
    simulate(only: [], () => {
      replies = tasks.map_index(3, _ => anonymous().post_call(sending))
      expect replies.count(reply => reply.status() == 200) == 1
      expect replies.count(reply => reply.contains("Please phone or visit us.")) == 2
      expect saved_count() == 200
    })
  })
}

test "staff take the day's last place from the public page, and need none on a record"
    with test_tabs {
  set_time_limit(3m)
  play(() => {
    team = Team()
    ace = team.publish("Ace")
    for _ in 0..199 { ask(ace, "A") }
    sam = team.staff.open_tab("/animals/{ace}")
    sam.type("Name", "Visitor B")
    sam.type("Email address", "b@example.org")
    sam.click("Send enquiry")
    expect sam.is_visible("Thank you. We have your enquiry, and will be in touch.")
    expect ask(ace, "C") fails e
      and e.message == "We can't take any more enquiries online today. Please phone or visit us."

    sam.visit("/team/animals/{ace}")
    sam.click("Add an enquiry")
    sam.type("Name", "Visitor D")
    sam.type("Email address", "d@example.org")
    sam.click("Save enquiry")
    expect saved_count() == 201
  })
}

test "an enquiry whose reply is lost is saved once, and outlasts a restart" with test_tabs {
  play(() => {
    visitor = open_tab("/animals/{Team().publish("Ace")}", browser: "visitor")
    visitor.type("Name", "Visitor A")
    visitor.type("Phone number", "555-0100")
    visitor.set_network(:lost_reply(1))
    visitor.click("Send enquiry")
    expect scenarios.becomes_true(30s, () => visitor.screen().contains("Thank you."))
    scenarios.kill()
    scenarios.start([])
    expect saved_count() == 1
  })
}
