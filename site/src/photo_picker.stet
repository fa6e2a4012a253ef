// An animal's picture, with the team's buttons to change it.
import browser
import uploads
import widgets/toasts
import ../../share/pet { Face }
import ../../src/photos
import ../../src/photos { Choice }
import ./portrait { Portrait }
import ./profile_decision { profile_decision }

const longest_side = 1_400

var last_choice = Choice { page: Random.below(1_000_000_000_000), number: 0 }
var replaced_uploads = Set<Int>()

pub view PhotoPicker(face: Face, others_revision: Text?) {
  live decision = profile_decision(face, others_revision, is_offered: face.photo_id is not none)

  <uploads.DropZone
    class="picker"
    on.files={if value.first() is some(file) { prepare(face.id, file) }}
  >
    <Portrait face={face} class="picture"/>
    <div class="buttons">
      <uploads.FileButton
        class="small"
        accept="image/*"
        multiple={false}
        on.files={if value.first() is some(file) { prepare(face.id, file) }}
      >
        if face.photo_id is none { "Add a photo" } else { "Change photo" }
      </uploads.FileButton>
      if face.photo_id is not none {
        <button
          class="small ghost"
          aria-label="Remove photo"
          on.click={await @decision.decide(seen => await Server.photos.remove(seen))}
        >
          "Remove"
        </button>
      }
    </div>
    if prepare.running_for(face.id) { <p class="muted" role="status">"Preparing the photo…"</p> }
    <uploads.UploadList group={face.id}/>
  </uploads.DropZone>
}

// An animal's photos take turns here, so that they're sent in the order that they were chosen.
action prepare(id: Text, original: File) {
  queue if running for id

  photo = await redrawn(original) catch _ {
    toasts.show("That file couldn't be read as a picture. Try a JPEG or a PNG.", kind: :error)
    return
  }

  send(id, photo)
}

// After a failure this waits for "Try again", which may never come, so nothing can wait for it.
action send(id: Text, photo: File) {
  overlap if running

  for earlier in uploads.queue.filter(it => it.group == id) {
    @replaced_uploads.add(earlier.id)
    uploads.cancel(earlier.id)
  }

  @last_choice.number += 1
  choice = copy @last_choice
  _ = await uploads.send(photo, () => await Server.photos.set(id, choice, photo), group: id)
}

// A photo that was too far on to be canceled may still fail, and would then be listed again.
task drop_replaced_failures {
  restart on @replaced_failures

  for id in @replaced_failures { uploads.cancel(id) }
}

live replaced_failures = uploads.queue
  .filter(it => it.stage is :failed(_, _) and @replaced_uploads.has(it.id))
  .map(it => it.id)

// A phone's photo is huge, and may say where it was taken, which could be a foster home. Drawing it
// afresh makes it smaller and leaves that out.
fn redrawn(original: File) -> File {
  bitmap = await window.create_image_bitmap(original)
  side = max(longest_side, max(bitmap.width, bitmap.height))
  (width, height) =
    (max(1, bitmap.width * longest_side / side), max(1, bitmap.height * longest_side / side))
  canvas = OffscreenCanvas(width, height)
  pen = canvas.get_context("2d") else panic("a new canvas has a 2D context")

  // A JPEG has no transparency, and would show it as black.
  pen.fill_style = "white"
  pen.fill_rect(0, 0, width, height)
  pen.draw_image(bitmap, 0, 0, width, height)
  File(
    [await canvas.convert_to_blob(type: "image/jpeg", quality: 0.85)],
    "photo.jpg",
    type: "image/jpeg",
  )
}
