// Turns a saved profile into what a page shows.
import time { Date }
import ../share/pet { Face, Pet }
import ./state { Profile }

pub fn face(id: Str, profile: Profile) -> Face { Face(id, profile.details, profile.photo?.id) }

pub fn whole(id: Str, profile: Profile, today: Date) -> Pet {
  Profile { details, photo } = profile
  Pet { id, details, age: details.born.map(born => age(born, today)), photo_id: photo?.id }
}

// Gives an age in the unit that people would say it in.
pub fn age(born: Date, today: Date) -> Text {
  months = born.months_until(today)
  weeks = (today.day_number() - born.day_number()) / 7
  if months >= 12 {
    (months / 12).with_noun("year", "years")
  } else if months >= 3 {
    months.with_noun("month", "months")
  } else if weeks >= 1 {
    weeks.with_noun("week", "weeks")
  } else {
    "Newborn"
  }
}
