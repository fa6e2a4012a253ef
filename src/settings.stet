// The shelter's settings, which an admin changes.
import calls { Edit }
import tzdata
import server/backend { Staff, User }
import ../share/shelter { Shelter }
import ./roles
import ./state { State }

export query shelter(_user: User?, db: State) -> Shelter by anyone { copy db.shelter }

export query time_zones(staff: Staff, _db: State) -> List<Text> {
  roles.check_at_least(staff.role, :admin)
  tzdata.names()
}

// allow(mass-assignment): an admin may set every one of the settings.
export mutation update(staff: Staff, edit db: State, change: Edit<Shelter>) -> Shelter {
  roles.check_at_least(staff.role, :admin)
  changed = change.over(db.shelter)
  if tzdata.load(changed.time_zone) is none {
    fail calls.invalid("Choose a time zone from the list.", field: "time_zone")
  }

  db.shelter = changed
  changed
}
