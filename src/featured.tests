import tasks
import server/scenarios { kill, start, wait }
import ./care
import ./main { play }
import ./team { Team, configure, new_member, shown_names }

with scenarios

// Returns an animal's days available, its days featured, and its share in hundredths of a day.
fn figures(team: Team, id: Str) -> (Int, Int, Int) {
  tally = team.record(id).tally
  (tally.days_available, tally.days_featured, tally.share / 10_000)
}

test "days on hold, days before release and days with no list don't count toward a share" {
  play(() => {
    team = Team()
    configure(shelter => shelter.places = 1)
    (ace, bea, cub) = (team.publish("Ace"), team.publish("Bea"), team.write("Cub"))
    team.confirm()  // Ace, of two
    wait(48h)
    team.hold(bea)
    team.confirm()  // Ace, alone
    wait(24h)
    team.end_hold(bea)
    team.release(cub)
    team.confirm()  // Bea, of three

    expect figures(team, ace) == (3, 2, 183)
    expect figures(team, bea) == (2, 1, 83)
    expect figures(team, cub) == (1, 0, 33)
    wait(24h)
    expect team.proposal().places == [[cub]]
  })
}

test "a pair takes one place, and neither builds up a share while the other is on hold" {
  play(() => {
    team = Team()
    configure(shelter => shelter.places = 1)
    (ace, bea, cub) = (team.publish("Ace"), team.publish("Bea"), team.publish("Cub"))
    team.bond(ace, cub)
    expect team.proposal().places == [[ace, cub]]
    team.confirm()
    wait(24h)
    team.hold(cub)
    team.confirm()

    expect figures(team, ace) == (1, 1, 50) and figures(team, cub) == (1, 1, 50)
    expect figures(team, bea) == (2, 1, 150)
  })
}

test "three staff confirm at once, and the day is counted once" {
  play(() => {
    team = Team()
    ace = team.publish("Ace")
    staff = [copy team.staff, new_member("sue", :staff), new_member("sid", :staff)]
    confirming = Server.featured.confirm(Seen.of(team.proposal()))
    simulate(only: [], () => {
      replies = tasks.map_index(staff.size, i => staff[i].post_call(confirming))
      expect replies.count(reply => reply.status() == 200) == 1
      expect replies.count(reply => reply.contains("has already confirmed today's list")) == 2
      expect figures(team, ace) == (1, 1, 100)
    })
  })
}

test "a hold made as the list is confirmed comes either before all of it or after" {
  play(() => {
    team = Team()
    (ace, bea, sue) = (team.publish("Ace"), team.publish("Bea"), new_member("sue", :staff))
    confirming = Server.featured.confirm(Seen.of(team.proposal()))
    holding = Server.care.hold(team.seen(ace), :medical, none, "")
    simulate(only: [], () => {
      replies = tasks.map_index(2, i => if i == 0 {
        team.staff.post_call(confirming)
      } else {
        sue.post_call(holding)
      })

      is_confirmed = replies[0].status() == 200
      expect is_confirmed or replies[0].contains("The proposal has changed")
      expect replies[1].status() == 200 and shown_names() == ["Bea"]
      for id in [copy ace, copy bea] {
        expect figures(team, id) == if is_confirmed { (1, 1, 100) } else { (0, 0, 0) }
      }
    })
  })
}

test "a day is counted once, even if the server crashes or its disk fails" {
  play(() => {
    team = Team()
    ace = team.publish("Ace")
    same_call = team.staff.with_header("idempotency-key", "monday")
    confirming = Server.featured.confirm(Seen.of(team.proposal()))
    _ = simulate(() => same_call.post_call(confirming))
    same_call.send(confirming)
    expect figures(team, ace) == (1, 1, 100)
  })
}

test "a restart doesn't allow a second list" {
  play(() => {
    team = Team()
    _ = team.publish("Ace")
    confirming = Server.featured.confirm(Seen.of(team.proposal()))
    team.staff.send(confirming)
    kill()
    start([])
    expect team.staff.send(confirming) fails e
      and e.message == "sam has already confirmed today's list."
  })
}

test "a proposal is refused once one of its animals is on hold, or its day is over" {
  play(() => {
    team = Team()
    (ace, _) = (team.publish("Ace"), team.publish("Bea"))
    confirming = Server.featured.confirm(Seen.of(team.proposal()))
    team.hold(ace)
    expect team.staff.send(confirming) fails e and e.message.starts_with("The proposal has changed")
    team.end_hold(ace)
    wait(15h)
    expect team.staff.send(confirming) fails e and e.message.starts_with("The day has changed")
  })
}

test "staff can't pick a favorite, and a volunteer can't confirm" {
  play(() => {
    team = Team()
    configure(shelter => shelter.places = 1)
    (_, bea) = (team.publish("Ace"), team.publish("Bea"))
    favorite = Proposal { ..team.proposal(), places: [[bea]] }
    expect team.staff.send(Server.featured.confirm(Seen.of(favorite))) fails e
      and e.code == "changed_elsewhere"
    expect team.volunteer.send(Server.featured.confirm(Seen.of(team.proposal()))) fails e
      and e.kind is :forbidden
  })
}

test "an empty list isn't confirmed, so the day can still have one" {
  play(() => {
    team = Team()
    expect team.confirm() fails e and e.message == "Nobody is available to be featured."
    _ = team.publish("Ace")
    team.confirm()
  })
}

test "a list for an earlier date, after a change of zone, doesn't hide a later turn" {
  play(() => {
    team = Team()
    ace = team.publish("Ace")
    team.confirm()  // It's March 1.
    configure(shelter => shelter.time_zone = "Pacific/Honolulu")
    team.confirm()  // There it's still February 28.
    expect figures(team, ace) == (2, 2, 200)
    expect team.record(ace).tally.last_featured == Date.of(2027, 3, 1)
  })
}
