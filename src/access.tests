import calls { Edit, Seen }
import time { Date }
import server/access_test { Customer }
import server/scenarios { Reply, TestClient, anonymous, wait }
import server/two_worlds
import ../share/profile { Details }
import ../share/status { NoteText }
import ./featured
import ./main { play }
import ./samples
import ./team { Team, id_of, letter_from, new_member, signed_in, uploading }
import ./asking
import ./bonds
import ./care
import ./enquiries
import ./inbox
import ./releases
import ./reservations
import ./profiles
import ./people

// The team works on the same animals, so this is about roles. It finds each export by itself, and
// fails if someone can use one that their role doesn't allow.
test "each route refuses those who may not use it" with scenarios {
  set_time_limit(5m)
  access_test.run(play, set_up_team, [
    :shared("/*"),
    :untested("/_calls/samples/load"),  // It needs an empty shelter, so samples.tests tries it.
  ])
}

// Each of the next tests plays a scene twice, changing only a secret, and fails if any route then
// sends an outsider something different.
test "only staff can tell what a member's email address is" with scenarios {
  set_time_limit(5m)
  two_worlds.run(play, worlds => {
    (admin, team) = (signed_in("admin"), Team())
    ace = team.publish("Ace")
    _ = worlds.secretly_either(
      owner: admin,
      outsiders: [team.volunteer, anonymous()],
      () => admin.post_call(Server.people.invite("Ann", "ann@example.com", :volunteer)),
      () => admin.post_call(Server.people.invite("Ann", "amy@example.com", :volunteer)),
    )

    try_awkward_calls([team.volunteer, anonymous()], team, ace)
  })
}

test "only staff can tell what a private note says, or that there is one" with scenarios {
  set_time_limit(5m)
  two_worlds.run(play, worlds => {
    team = Team()
    ace = team.publish("Ace")
    _ = worlds.secretly_either(
      owner: team.staff,
      outsiders: [team.volunteer, anonymous()],
      () => hold_and_adopt(team, ace, note: "To the Okafors"),
      () => hold_and_adopt(team, ace, note: ""),
    )

    try_awkward_calls([team.volunteer, anonymous()], team, ace)
  })
}

fn hold_and_adopt(team: Team, id: Str, note: NoteText = "") -> Reply {
  team.staff.send(Server.care.hold(team.seen(id), :adoption, none, note))
  team.staff.post_call(Server.care.depart(team.seen(id), :adopted, note))
}

test "only staff can tell who asked about an animal, or what they wrote" with scenarios {
  set_time_limit(5m)
  two_worlds.run(play, worlds => {
    team = Team()
    ace = team.publish("Ace")
    _ = worlds.secretly_either(
      owner: team.staff,
      outsiders: [team.volunteer, anonymous()],
      () => anonymous().post_call(Server.asking.send(ace, letter_from("A"))),
      () => anonymous().post_call(Server.asking.send(ace, letter_from("B"))),
    )

    try_awkward_calls([team.volunteer, anonymous()], team, ace)
  })
}

test "nobody but staff can learn that someone has asked, by asking in their name" with scenarios {
  set_time_limit(5m)
  two_worlds.run(play, worlds => {
    team = Team()
    ace = team.publish("Ace")
    outsiders = [team.volunteer, anonymous()]
    _ = worlds.secretly_either(
      owner: team.staff,
      outsiders: outsiders,
      () => anonymous().post_call(Server.asking.send(ace, letter_from("1"))),
      () => anonymous().post_call(Server.asking.send(ace, letter_from("2"))),
    )

    for outsider in outsiders {
      expect outsider.send(Server.asking.send(ace, letter_from("1"))) is none
    }

    try_awkward_calls(outsiders, team, ace)
  })
}

test "a visitor can't tell what an unreleased edit says, even of an animal they can see"
    with scenarios {
  set_time_limit(5m)
  two_worlds.run(play, worlds => {
    team = Team()
    ace = team.publish("Ace")
    before = team.record(ace).version.pet.details

    // Every field is changed. This has no `..before`, so list any that's added.
    after = Details {
      name: "Zed",
      species: :rabbit,
      sex: :male,
      coat: :white,
      breed: "Angora",
      born: Date.of(2020, 1, 1),
      good_with: [:cats],
      headline: "Keep away",
      story: "Bites.",
    }

    _ = worlds.secretly(owner: team.volunteer, outsiders: [anonymous()], () => {
      team.add_photo(ace)
      team.volunteer.post_call(Server.profiles.update(ace, Edit.of(before, after)))
    })
  })
}

test "a visitor can't tell a held, an adopted or an unreleased animal from one that isn't there"
    with scenarios {
  set_time_limit(5m)
  two_worlds.run(play, worlds => {
    team = Team()
    _ = team.publish("Ace")
    _ = worlds.secretly(owner: team.staff, outsiders: [anonymous()], () => {
      (bea, cub) = (team.write("Bea"), team.publish("Cub"))
      team.add_photo(bea)
      team.release(bea)
      team.bond(bea, cub)
      team.hold(cub)
      team.adopt(team.publish("Dot"))
      team.staff.post_call(Server.profiles.add(Details { name: "Eve" }))
    })
  })
}

// two_worlds can't make up these calls, whose arguments have to agree with what's saved.
fn try_awkward_calls(outsiders: [TestClient], team: Team, id: Str) {
  version = Seen.of(team.record(id).version)
  team.enter(team.write("Zip"), "Z")
  oldest = Seen.of(team.staff.send(Server.inbox.list(true, 1)).entries[0].progress)
  for outsider in outsiders {
    expect outsider.send(Server.enquiries.close(oldest, :spam)) fails _
    expect outsider.send(Server.releases.send_back(version, "Say more.")) fails _
    expect outsider.send(Server.reservations.reserve(team.seen(id), oldest)) fails _
    expect outsider.send(Server.releases.discard(version)) fails _
    expect outsider.send(Server.care.end_hold(team.seen(id))) fails _
    expect outsider.send(Server.care.take_back(team.seen(id))) fails _
    expect outsider.send(Server.bonds.join(team.seen(id), id)) fails _
    expect outsider.send(Server.bonds.end(team.seen(id))) fails _
    expect outsider.send(Server.featured.confirm(Seen.of(team.proposal()))) fails _
    expect outsider.send(Server.samples.load()) fails _
    expect outsider.send(uploading(id, "not a picture")) fails _
  }

  team.add_photo(id)
}

// Each of these lists what a role may use after `except`, so a route that's added later is refused.
const not_for_volunteers = """
  /_calls/* except /_calls/session /_calls/sign_out /_calls/account/* /_calls/reset/*
  /_calls/settings/shelter /_calls/gallery/* /_calls/profiles/* /_calls/records/*
  /_calls/releases/submit /_calls/history/of /_calls/roster/list /_calls/today/*
  /_calls/chores/list /_calls/outlook/coming_days /_calls/shares/list /_calls/past_lists/*
  /_calls/photos/* /_calls/asking/send
  """

const only_for_admins = """
  /_calls/people/* /_calls/samples/* /_calls/settings/* except /_calls/settings/shelter
  /_calls/people/list /_calls/people/invite /_calls/people/withdraw /_calls/people/set_disabled
  """

fn set_up_team(name: Str) -> Customer {
  (volunteer, admin) = (new_member(name), signed_in("admin"))
  (clerk, leaver) = (new_member("clerk-{name}", :staff), new_member("left-{name}", :staff))
  admin.send(Server.people.set_disabled(id_of("left-{name}"), true))
  team = Team { volunteer, staff: clerk }
  ace = team.write("Ace")
  team.rewrite(ace, details => {
    details.good_with = [:cats]
    details.born = Date.of(2020, 1, 1)
  })

  team.add_photo(ace)
  team.release(ace)
  for other in ["Bea", "Cub", "Dot"] { _ = team.publish(other) }
  for initial in ["A", "B", "C"] { team.enter(ace, "{initial}-{name}") }
  team.close("C-{name}")
  eve = team.write("Eve")
  team.enter(eve, "D-{name}")
  team.reserve(eve, "D-{name}")
  wait(24h)  // Both set-ups run on one server, and each needs a day of its own.
  team.confirm()
  Customer {
    people: [copy volunteer],
    staff: [admin, copy clerk],
    staff_only: [
      "/_calls/people/*", "/_calls/care/*", "/_calls/notes/*", "/_calls/bonds/*",
      "/_calls/asking/enter", "/_calls/inbox/*", "/_calls/enquiries/*", "/_calls/reservations/*",
    ],
    refused: [
      (volunteer, not_for_volunteers),
      (clerk, only_for_admins),
      (leaver, "/_calls/profiles/* /_calls/records/* /_calls/people/* /team/photos/*"),
    ],
  }
}
