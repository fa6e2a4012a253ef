// Made-up animals, with which an admin can try the app out.
import calls
import time { Date }
import server/backend { Staff, Tx }
import ../share/enquiry { Letter }
import ../share/profile { Details }
import ../share/status { Hold }
import ./asking
import ./bonds
import ./history
import ./roles
import ./sample_profiles { Sample }
import ./state
import ./state { Animal, Profile, State }

const about_barnaby = Letter {
  name: "Priya Nair",
  email: "priya@example.org",
  message: "We have a quiet house and a fenced garden. Could we meet Barnaby on Saturday?",
}

const about_miso = Letter {
  name: "Tom Whitaker",
  phone: "555-0142",
  message: "I work from home, and have room for two. Afternoons are best for a call.",
}

export query can_load(staff: Staff, db: State) -> Bool {
  roles.check_at_least(staff.role, :admin)
  db.animals.size() == 0
}

export mutation load(staff: Staff, edit db: State, edit tx: Tx) {
  claim if succeeds { releases_are_recorded(db, old db) }

  // Nobody presses Release on the samples, so this mustn't be able to reach a real animal.
  claim if succeeds { (old db).animals.size() == 0 }

  roles.check_at_least(staff.role, :admin)
  if db.animals.size() > 0 {
    fail calls.invalid("Samples can only go in an empty shelter.")
  }

  var ids = Map<Text, Text>()
  for sample in sample_profiles.all {
    invariant db.history.has_same_origin(old db.history)
    invariant every key: (Text, Text) {
      if (old db).history.row(key) is not none { db.history.row(key) is not none }
    }

    invariant releases_are_recorded(db, old db)
    invariant every id: Text { db.animals.row(id)?.reserved_for is none }

    id = tx.new_id()
    row = animal(sample, db.today(tx.now), tx.now)
    db.animals.insert(id, row)
    history.add(edit db, edit tx, id, :added)
    if row.released is not none { history.add_release(edit db, edit tx, id) }
    ids[sample.details.name] = id
  }

  bonds.pair_up(staff, edit db, edit tx, ids.get("Miso") else never, ids.get("Tofu") else never)
  bonds.pair_up(staff, edit db, edit tx, ids.get("Pickle") else never, ids.get("Bean") else never)
  _ = asking.take_down(staff, edit db, edit tx, ids.get("Barnaby") else never, about_barnaby)
  _ = asking.take_down(staff, edit db, edit tx, ids.get("Miso") else never, about_miso)
}

spec fn releases_are_recorded(db: State, was: State) -> Bool {
  every id: Text {
    if db.animals.row(id) is some(row) and row.released is not none {
      row.released == row.profile and state.gains_release(was, db, id)
    }
  }
}

fn animal(sample: Sample, today: Date, now: Moment) -> Animal {
  profile = Profile {
    details: Details { ..sample.details, born: today.plus_months(-sample.months) },
  }

  released = Animal { profile, released: profile, review: :released }
  match sample.stage {
    :draft => Animal { profile }
    :submitted => Animal { profile, review: :submitted }
    :available => released
    :held => Animal {
      ..released,
      status: :on_hold(Hold { reason: :medical, since: now, check_on: today }),
    }
  }
}
