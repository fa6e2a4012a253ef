// The confirmed lists, from which anyone on the team can check a share.
import time { Date }
import server/backend { User }
import ../share/pet { Face }
import ./access
import ./account
import ./pets
import ./state { State }

pub data PastList { key day: Date, faces: List<Face>, available: Int, share: Int, by: Text }

// `next` is what to pass as `before` for the following page, if there is one.
pub data Page { lists: List<PastList>, next: Text? }

const page_size = 30

export query newest_first(user: User, db: State, before: Text?) -> Page {
  page = db.lists.all().reversed().page(before else "", page_size, (day, list) => PastList {
    day,
    faces: list.featured.map(id => pets.face(id, access.animal(db, user, id).profile)),
    available: list.featured.size + list.waiting.size,
    share: list.share,
    by: account.name_of(db, list.confirmed_by),
  })

  Page { lists: page.items, next: page.next }
}
