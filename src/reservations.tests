import tasks
import time { Date }
import server/scenarios { wait }
import ../share/happenings { Happening }
import ../share/status { HoldReason }
import ./main { play }
import ./team { Team, ask, configure, new_member, shown_names }
import ./bonds

with scenarios

fn is_reserved(team: Team, id: Str) -> Bool { team.record(id).situation.is_reserved }

fn hold_of(team: Team, id: Str) -> (HoldReason, Date?)? {
  :on_hold(hold) = team.record(id).situation.status else return none
  (hold.reason, hold.check_on)
}

// Returns what has happened since the animal was added and released, oldest first.
fn events(team: Team, id: Str) -> List<Happening> {
  all = team.volunteer.send(Server.history.of(id)).reversed()
  all[2..].map(entry => copy entry.what)
}

test "reserving one of a pair reserves both, and one who is on hold keeps that hold" {
  play(() => {
    team = Team()
    configure(shelter => shelter.time_zone = "America/Los_Angeles")
    (ace, bea) = (team.publish("Ace"), team.publish("Bea"))
    team.bond(ace, bea)
    team.hold(bea)
    team.enter(ace, "A")
    wait(18h)  // It's 03:00 UTC on March 2, and still March 1 at the shelter.
    team.reserve(each(ace, bea), "A")
    expect is_reserved(team, ace) and is_reserved(team, bea)
    expect hold_of(team, ace) == (:adoption, Date.of(2027, 3, 8))
    expect hold_of(team, bea) == (:medical, none)
    expect events(team, ace) == [:bonded("Bea"), :reserved, :held(:adoption)]
    expect events(team, bea) == [:bonded("Ace"), :held(:medical), :reserved]

    for (id, name) in [(copy ace, "Ace"), (copy bea, "Bea")] {
      refusal = "{name} is reserved. Cancel that reservation first."
      expect team.end_hold(id) fails e and e.message == refusal
      expect team.part(id) fails e and e.message == refusal
    }

    team.hold(ace)
    expect hold_of(team, ace) == (:medical, none) and is_reserved(team, ace)
  })
}

test "two staff reserve an animal at once, for different people, and just one succeeds" {
  play(() => {
    team = Team()
    ace = team.publish("Ace")
    initials = ["A", "B"]
    for initial in initials { ask(ace, initial) }
    staff = [copy team.staff, new_member("sue", :staff)]
    reserving =
      initials.map(it => Server.reservations.reserve(team.seen(ace), Seen.of(team.progress(it))))
    simulate(only: [], () => {
      replies = tasks.map_index(2, i => staff[i].post_call(reserving[i]))
      winner = replies.find_where(reply => reply.status() == 200) else never
      expect replies[1 - winner].contains("changed_elsewhere")
      expect team.progress(initials[winner]).stage == :reserved(ace)
      expect team.progress(initials[1 - winner]).stage is :new
      expect events(team, ace) == [:reserved, :held(:adoption)]
    })
  })
}

test "cancelling a reservation, or closing its enquiry, leaves both of a pair on hold" {
  play(() => {
    team = Team()
    (ace, bea) = (team.publish("Ace"), team.publish("Bea"))
    team.bond(ace, bea)
    ask(ace, "A")
    team.reserve(ace, "A")
    is_closing = each(false, true)
    if is_closing { team.close("A") } else { team.cancel("A") }
    expect team.progress("A").stage == if is_closing { :closed(:withdrew) } else { :contacted }
    expect team.cancel("A") fails e and e.message == "That enquiry has no reservation."
    for id in [copy ace, copy bea] {
      expect events(team, id)[1..] == [:reserved, :held(:adoption), :reservation_cancelled]
      expect not is_reserved(team, id) and shown_names() == []
      team.end_hold(id)
    }

    expect shown_names() == ["Ace & Bea"]
  })
}

test "an animal is reserved with its present partner, whoever the enquiry was about" {
  play(() => {
    team = Team()
    [ace, bea, cub, dot] = ["Ace", "Bea", "Cub", "Dot"].map(name => team.publish(name)) else never
    ask(ace, "A")
    ask(bea, "B")
    team.bond(ace, bea)
    team.reserve(bea, "A")
    expect is_reserved(team, ace) and is_reserved(team, bea)
    expect team.reserve(each(ace, bea), "B") fails e and e.message.contains("is reserved")
    team.cancel("A")
    team.part(ace)
    expect team.reserve(bea, "A") fails e and e.message == "That enquiry isn't about Bea."

    team.bond(cub, dot)
    ask(cub, "C")
    team.part(cub)
    team.reserve(cub, "C")
    expect shown_names() == ["Dot"]
    for (id, other_id) in [(copy dot, copy cub), (copy cub, copy dot)] {
      expect team.bond(id, other_id) fails e and e.message.starts_with("Cub is reserved")
    }

    expect team.reserve(dot, "C") fails e
      and e.message == "That enquiry is closed, or already has a reservation."
    team.adopt(dot)
    expect team.progress("C").stage == :reserved(cub)
  })
}

test "nobody is reserved for a closed enquiry, or after they've left" {
  play(() => {
    team = Team()
    ace = team.publish("Ace")
    for initial in ["A", "B"] { ask(ace, initial) }
    team.close("A")
    expect team.reserve(ace, "A") fails e and e.kind is :invalid
    team.adopt(ace)
    expect team.reserve(ace, "B") fails e and e.message == "Ace has already left the shelter."
  })
}

test "an adoption closes the enquiry that it's reserved for, and another departure cancels that" {
  play(() => {
    team = Team()
    (ace, bea) = (team.publish("Ace"), team.publish("Bea"))
    team.bond(ace, bea)
    for initial in ["A", "B"] { ask(ace, initial) }
    team.reserve(ace, "A")
    how = each(Departure.all)
    team.staff.send(Server.care.depart(team.seen(each(ace, bea)), how, ""))
    expect team.progress("A").stage == if how is :adopted { :adopted } else { :contacted }
    expect team.progress("B").stage is :new
    expected: List<Happening> = if how is :adopted {
      [:departed(how)]
    } else {
      [:reservation_cancelled, :departed(how)]
    }

    for id in [copy ace, copy bea] {
      expect not is_reserved(team, id) and events(team, id)[3..] == expected
    }
  })
}

test "a reservation and a colleague's decision that would clash with it are never both saved" {
  play(() => {
    team = Team()
    (ace, bea) = (team.publish("Ace"), team.publish("Bea"))
    ask(ace, "A")
    team.hold(ace)
    (seen, a) = (team.seen(ace), Seen.of(team.progress("A")))
    staff = [copy team.staff, new_member("sue", :staff)]
    clash = each(
      Server.care.end_hold(seen),
      Server.bonds.join(team.seen(bea), ace),
      Server.enquiries.close(a, :spam),
    )

    racing = [Server.reservations.reserve(seen, a), clash]
    simulate(only: [], () => {
      is_saved = tasks.map_index(2, i => staff[i].post_call(racing[i]).status() == 200)
      expect is_saved[0] != is_saved[1] and is_reserved(team, ace) == is_saved[0]
    })
  })
}
