// The team's list of all the animals.
import fields
import server/backend { User }
import ../share/pet { Face }
import ../share/status { Standing }
import ./pets
import ./records
import ./state { State }

pub data Row {
  face: Face,
  breed: Text,
  standing: Standing,
  review: Text,
  partner: Text,
  days_featured: Int,
}

pub Row is fields.Fields

// Lists those who are at the shelter, or else those who have gone, newest first.
export query list(_user: User, db: State, is_here: Bool) -> List<Row> {
  db.animals.all_with_key(it => it.is_here, is_here).reversed().map(row => {
    (id, animal) = (row.key(), row.value())
    Row {
      face: pets.face(id, animal.profile),
      breed: animal.profile.details.breed,
      standing: records.standing(db, id, animal),
      review: animal.review.label(),
      partner: db.partner_of(id).map(((_, partner)) => partner.name()) else "",
      days_featured: db.tally(id).days_featured,
    }
  })
}
