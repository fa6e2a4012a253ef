// Tries each action on an animal's record, to see that none does another's job on the side.
import calls { Seen }
import server/scenarios
import ./care
import ./history
import ./inbox
import ./main { play }
import ./notes
import ./photos
import ./releases
import ./team { Team }

with scenarios

type Action =
  | rewrite
  | set_photo
  | remove_photo
  | submit
  | release
  | send_back
  | discard
  | change_hold
  | end_hold
  | adopt_and_return
  | bond_or_part
  | erase_note
  | confirm
  | enter_enquiry
  | mark_contacted
  | reserve_and_cancel
  | reserve_and_close
  | close_and_erase

test "a hold only ends by End hold for that animal" {
  play(() => {
    team = Team()
    (ace, bea) = two_held_with_edits(team)
    action = each(Action.all)
    perform(team, action, ace, bea)
    expect (team.record(ace).situation.status is :on_hold(_)) == (action is not :end_hold)
    expect team.record(bea).situation.status is :on_hold(_)
  })
}

test "what visitors read of an animal only changes by Release for that animal" {
  play(() => {
    team = Team()
    (ace, bea) = two_held_with_edits(team)
    (ace_was, bea_was) = (team.record(ace), team.record(bea))
    action = each(Action.all)
    perform(team, action, ace, bea)
    expected = if action is :release { some(ace_was.version.pet) } else { ace_was.released }
    expect team.record(ace).released == expected and team.record(bea).released == bea_was.released
  })
}

test "an enquiry that has no reservation is only closed by Close for that enquiry" {
  play(() => {
    team = Team()
    (ace, bea) = two_held_with_edits(team)
    action = each(Action.all)
    perform(team, action, ace, bea)
    closed = team.staff.send(Server.inbox.list(false, 1)).entries
    expect closed.size == Int(action is :reserve_and_close | :close_and_erase)
    expect team.progress("B").stage is :new
  })
}

// Both are released and on hold, with an edit that's waiting for review. They may be a pair.
// Enquiries A and B are about Ace.
fn two_held_with_edits(team: Team) -> (Text, Text) {
  [ace, bea, _] = ["Ace", "Bea", "Cub"].map(name => team.publish(name)) else never
  if each(false, true) { team.bond(ace, bea) }
  for id in [copy ace, copy bea] {
    team.staff.send(Server.care.hold(team.seen(id), :medical, none, "A sore paw"))
    team.add_photo(id)
    team.rewrite(id, details => details.name = "Max")
    team.submit(id)
  }

  for initial in ["A", "B"] { team.enter(ace, initial) }
  (ace, bea)
}

fn perform(team: Team, action: Action, id: Str, other_id: Str) {
  (staff, record) = (team.staff, team.record(id))
  version = Seen.of(record.version)
  match action {
    :rewrite => team.rewrite(id, details => details.story = "Likes a walk.")
    :set_photo => team.add_photo(id)
    :remove_photo => staff.send(Server.photos.remove(Seen.of(record.version.pet.face())))
    :submit => {
      staff.send(Server.releases.send_back(version, "Say more."))
      staff.send(Server.releases.submit(id))
    }
    :release => team.release(id)
    :send_back => staff.send(Server.releases.send_back(version, "Say more."))
    :discard => staff.send(Server.releases.discard(version))
    :change_hold => team.hold(id)
    :end_hold => team.end_hold(id)
    :adopt_and_return => {
      team.adopt(id)
      team.take_back(id)
    }
    :bond_or_part if record.partner is none => team.bond(id, other_id)
    :bond_or_part => team.part(id)
    :erase_note => {
      entry = staff.send(Server.history.of(id)).first_where(it => it.private_note is not none)
      staff.send(Server.notes.erase(entry?.id else never))
    }
    :confirm => team.confirm()
    :enter_enquiry => team.enter(id, "C")
    :mark_contacted => team.contact("A")
    :reserve_and_cancel => {
      team.reserve(id, "A")
      team.cancel("A")
    }
    :reserve_and_close => {
      team.reserve(id, "A")
      team.close("A")
    }
    :close_and_erase => {
      team.close("A")
      team.erase("A")
    }
  }
}
