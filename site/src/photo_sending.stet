// Sends the photos that someone chooses. That goes on after they've left the animal's record, so
// what's kept here belongs to no view, and lasts until the app is loaded again.
import uploads
import widgets/toasts
import ../../src/photos
import ../../src/photos { Choice }
import ./photo_redrawing { redrawn }

// The server goes by these numbers to drop a photo that arrives after its replacement.
var last_choice = Choice { load_id: Random.below(1_000_000_000_000), number: 0 }

// An animal's photos take turns here, so that they're sent in the order that they were chosen.
pub action prepare_and_send(animal_id: Text, original: File) {
  queue if running for animal_id

  photo = await redrawn(original) catch _ {
    toasts.show("That file couldn't be read as a picture. Try a JPEG or a PNG.", kind: :error)
    return
  }

  send(animal_id, photo)
}

// After a failure this waits for "Try again", which may never come, so nothing can wait for it.
action send(animal_id: Text, photo: File) {
  overlap if running

  cancel_uploads(animal_id)
  @last_choice.number += 1
  choice = copy @last_choice
  _ = await uploads.send(
    photo,
    () => await Server.photos.set(animal_id, choice, photo),
    group: animal_id,
  )
}

// ## Photos that have been replaced

var replaced_ids = Set<Int>()

fn cancel_uploads(animal_id: Str) {
  for upload in uploads.queue.filter(it => it.group == animal_id) {
    @replaced_ids.add(upload.id)
    uploads.cancel(upload.id)
  }
}

live replaced_failures = uploads.queue
  .filter(it => it.stage is :failed(_, _) and @replaced_ids.has(it.id))
  .map(it => it.id)

// An upload that was too far on to be canceled may still fail, and would then be listed again.
task drop_replaced_failures {
  restart on @replaced_failures

  for id in @replaced_failures { uploads.cancel(id) }
}
