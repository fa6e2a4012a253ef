// Who will be featured on the coming days, if nobody comes or goes and each list is confirmed.
import time { Date }
import server/backend { Now, User }
import ../share/pet { Face }
import ./access
import ./fairness
import ./featured
import ./pets
import ./state { State }

pub data Upcoming { key day: Date, faces: List<Face> }

const days_shown = 5

// Starts with tomorrow.
export query coming_days(user: User, db: State, now: Now) -> List<Upcoming> {
  today = db.today(now)
  expected_lists(db, today, days_shown)
    .filter(((day, ids)) => day > today and not ids.is_empty())
    .map(((day, ids)) => Upcoming {
      day,
      faces: ids.map(id => pets.face(id, access.animal(db, user, id).profile)),
    })
}

// Returns the ids on each list that's still to be confirmed, up to `days_ahead` after today.
pub fn expected_lists(db: State, today: Date, days_ahead: Int) -> List<(Date, List<Text>)> {
  last = today.plus_days(days_ahead) else today
  days = today.through(last).filter(day => not db.lists.has(day))
  rounds = fairness.forecast(featured.candidates(db), db.shelter.places, days)
  List.filled_by(days.size, i => (days[i], fairness.ids(rounds[i].featured)))
}
