// Each animal's featured days beside its fair share, for the team.
import fields
import time { Date }
import server/backend { Now, User }
import ../share/pet { Face }
import ../share/status { Standing }
import ../share/tally { Tally }
import ./access
import ./outlook
import ./pets
import ./records
import ./state { DayList, State }

// What a day counted as for one animal.
pub type Mark = featured | waited | not_counted

pub data Share {
  face: Face,
  standing: Standing,
  tally: Tally,
  behind: Int,
  recent: List<Mark>,  // one for each of `Shares.recent_days`
  next_turn: Date?,    // none if they're hidden, or it's beyond the forecast
}

pub Share is fields.Fields

pub data Shares { today: Date, recent_days: List<Date>, rows: List<Share> }

const days_back = 13
const days_ahead = 60

// Lists the animals at the shelter whose profiles are released, furthest behind first.
export query list(user: User, db: State, now: Now) -> Shares {
  today = db.today(now)
  recent_days = (today.plus_days(-days_back) else today).through(today)
  recent_lists = recent_days.map(day => db.lists.get(day))
  turns = next_turns(db, today)
  rows = db.ids_here().filter_map(id => {
    animal = access.animal(db, user, id)
    if animal.released is none { return none }
    some(Share {
      face: pets.face(id, animal.profile),
      standing: records.standing(db, id, animal),
      tally: db.tally(id),
      behind: db.tally(id).behind(),
      recent: recent_lists.map(list => mark(list, id)),
      next_turn: turns.get(id),
    })
  })

  Shares { today, recent_days, rows: rows.sorted_by(row => -row.behind) }
}

fn mark(confirmed: DayList?, id: Text) -> Mark {
  list = confirmed else return :not_counted
  if list.featured.has(id) {
    :featured
  } else if list.waiting.has(id) {
    :waited
  } else {
    :not_counted
  }
}

fn next_turns(db: State, today: Date) -> Map<Text, Date> {
  var turns = Map<Text, Date>()
  for (day, ids) in outlook.expected_lists(db, today, days_ahead) {
    for id in ids {
      if not turns.has(id) { turns[id] = day }
    }
  }

  turns
}
