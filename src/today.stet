// Today's list, as the team sees it before and after it's confirmed.
import time { Date }
import server/backend { Now, User }
import ../share/pet { Face }
import ../share/status { Standing }
import ../share/tally { Tally }
import ./access
import ./account
import ./fairness
import ./featured
import ./featured { Proposal }
import ./pets
import ./records
import ./state { State }

pub data Member { face: Face, standing: Standing, tally: Tally }
pub data Place { key id: Text, members: List<Member> }

// `by` is a name, and `at` is the time on the shelter's clock.
pub data Confirmation { by: Text, at: time.TimeOfDay }

pub type Stage = proposed(Proposal) | confirmed(Confirmation)

// `available` counts the animals that the places are shared among.
pub data Today { day: Date, stage: Stage, places: List<Place>, available: Int }

export query list(user: User, db: State, now: Now) -> Today {
  // Until the day has a list, the team is sent the proposal that `featured.confirm` accepts.
  claim if succeeds and db.lists.row(db.today(now)) is none {
    result.stage == :proposed(Proposal(db.today(now), featured.next_round(db)))
  }

  day = db.today(now)
  if db.lists.get(day) is some(list) {
    by = account.name_of(db, list.confirmed_by)
    return Today {
      day,
      stage: :confirmed(Confirmation { by, at: db.local_time(list.confirmed_at).time }),
      places: in_places(db, user, list.featured),
      available: list.featured.size + list.waiting.size,
    }
  }

  round = featured.next_round(db)
  Today {
    day,
    stage: :proposed(Proposal(day, round)),
    places: in_places(db, user, fairness.ids(round.featured)),
    available: fairness.ids(round.featured + round.waiting).size,
  }
}

// Puts partners in one place, and keeps the order.
fn in_places(db: State, user: User, ids: [Text]) -> List<Place> {
  var places = Map<Text, List<Member>>()
  for id in ids {
    animal = access.animal(db, user, id)
    place_id = if animal.partner_id is some(partner_id) and places.has(partner_id) {
      partner_id
    } else {
      id
    }

    places.get_or_insert(place_id, []).push(Member {
      face: pets.face(id, animal.profile),
      standing: records.standing(db, id, animal),
      tally: db.tally(id),
    })
  }

  places.map((id, members) => Place { id, members })
}
