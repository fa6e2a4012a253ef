// An animal's photo. It's part of the profile, so visitors only get it once that's released.
import calls { Seen }
import error
import json { Json }
import server/backend { After, Request, Tx, User }
import server/backend_uploads { SavedFile }
import server/http
import ../share/pet { Face }
import ./access
import ./history
import ./listings
import ./pets
import ./state { database, Photo, Profile, State }

// Each time that a browser loads the app, it picks a random id, and then numbers its photos in the
// order that they're chosen.
pub data Choice { load_id: Int, number: Int }

// A window that's still on an earlier release sends the id by this name.
pub Choice is Json { load_id as "page" }

export mutation set(
  _user: User,
  id: Text,
  choice: Choice,
  photo: calls.Upload<4_000_000>,
) -> After<NewPhoto, ()> {
  run in background

  After(NewPhoto { id, choice, photo })
}

data NewPhoto { id: Text, choice: Choice, photo: calls.Upload<4_000_000> }

NewPhoto is backend_uploads.Change {
  fn save(self, user: User, edit db: State, edit tx: Tx, file: SavedFile) {
    var animal = access.animal(db, user, @id)
    if not file.is_picture() { fail calls.invalid("That file isn't a picture.") }

    // A browser can't call back a photo that's on its way, so it may arrive after its replacement.
    key = (@id, @choice.load_id)
    if db.photo_numbers.get(key) is some(last) and @choice.number < last { return }
    db.photo_numbers.put(key, @choice.number)

    // The sender's name for the file would reach visitors without staff having read it.
    photo = Photo { id: tx.new_id(), file: SavedFile { ..file, name: "photo" } }
    animal.revise(Profile { ..animal.profile, photo })
    db.animals.put(@id, animal)
    history.add(edit db, edit tx, @id, :edited)
  }
}

export mutation remove(user: User, edit db: State, edit tx: Tx, seen: Seen<Face>) {
  id = seen.value.id
  var animal = access.animal(db, user, id)
  if animal.profile.photo is none { return }
  seen.check_unchanged(pets.face(id, animal.profile))
  animal.revise(Profile { ..animal.profile, photo: none })
  db.animals.put(id, animal)
  history.add(edit db, edit tx, id, :edited)
}

// This goes by the listing, so a hold hides the photo too, even from someone who has its address.
fn released_photo(db: State, id: Str) -> Photo? {
  claim result
    == if listings.is_available(db, id) { db.animals.row(id)?.released?.photo } else { none }

  listings.of(db, id)?.first.profile.photo
}

pub fn send_released(_: http.Anyone, edit out: http.Stream, request: Request, id: Str) {
  photo = database.read(request, db => released_photo(db, id)) else fail error.not_found()
  backend_uploads.send_unchecked(request, database.upload_folder(), photo.file, edit out)
}

pub fn send_to_team(caller: http.SignedIn<Text>, edit out: http.Stream, request: Request, id: Str) {
  folder = database.upload_folder()
  backend_uploads.send(request, caller, database.state(), folder, edit out, (db, user) => {
    access.animal(db, user, id).profile.photo?.file else fail calls.not_found()
  })
}
