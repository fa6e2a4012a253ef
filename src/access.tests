import server/access_test { Customer }
import server/scenarios { anonymous }
import server/two_worlds
import ./account { joined, signed_in }
import ./main { play }
import ./people { invited }
import ./team { Team }

// The team works on the same animals, so this is about roles. It finds each export by itself, and
// fails if someone can use one that their role doesn't allow.
test "each route refuses those who may not use it" with scenarios {
  set_time_limit(5m)
  access_test.run(play, set_up_team, [:shared("/*")])
}

// This plays a scene twice, changing only a secret, and fails if any route then sends an outsider
// something different.
test "only staff can tell what a member's email address is" with scenarios {
  set_time_limit(5m)
  two_worlds.run(play, worlds => {
    (admin, (bo, _)) = (signed_in("admin"), invited("bo"))
    _ = worlds.secretly_either(
      owner: admin,
      outsiders: [bo, anonymous()],
      () => admin.post_call(Server.people.invite("Ann", "ann@example.com", :volunteer)),
      () => admin.post_call(Server.people.invite("Ann", "amy@example.com", :volunteer)),
    )
  })
}

// Each of these lists what a role may use after `except`, so a route that's added later is refused.
const not_for_volunteers = """
  /_calls/* except /_calls/session /_calls/sign_out /_calls/account/* /_calls/reset/*
  /_calls/settings/shelter /_calls/gallery/* /_calls/profiles/* /_calls/records/*
  /_calls/releases/submit /_calls/history/of
  """

const only_for_admins = """
  /_calls/people/* /_calls/settings/* except /_calls/settings/shelter
  /_calls/people/list /_calls/people/invite /_calls/people/withdraw /_calls/people/set_disabled
  """

fn set_up_team(name: Str) -> Customer {
  (volunteer, admin) = (joined(name), signed_in("admin"))
  ((clerk, _), (leaver, leaver_id)) =
    (invited("clerk-{name}", :staff), invited("left-{name}", :staff))
  admin.send(Server.people.set_disabled(leaver_id, true))
  team = Team { volunteer, staff: clerk }
  ace = team.write("Ace")
  team.rewrite(ace, details => details.good_with = [:cats])
  team.release(ace)
  Customer {
    people: [copy volunteer],
    staff: [admin, copy clerk],
    staff_only: ["/_calls/people/*", "/_calls/care/*"],
    refused: [
      (volunteer, not_for_volunteers),
      (clerk, only_for_admins),
      (leaver, "/_calls/profiles/* /_calls/records/* /_calls/people/*"),
    ],
  }
}
