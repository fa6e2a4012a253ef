// An animal's picture, with the team's buttons to change it.
import browser
import calls
import uploads
import widgets/toasts
import ../../share/pet { Face }
import ../../src/photos
import ./portrait { Portrait }

const longest_side = 1_400

pub view PhotoPicker(face: Face) {
  live decision = calls.deciding_on(face)

  <uploads.DropZone
    class="picker"
    on.files={if value.first() is some(file) { upload(face.id, file) }}
  >
    <Portrait face={face} class="picture"/>
    <div class="buttons">
      <uploads.FileButton
        class="small"
        accept="image/*"
        multiple={false}
        on.files={if value.first() is some(file) { upload(face.id, file) }}
      >
        if face.photo_id is none { "Add a photo" } else { "Change photo" }
      </uploads.FileButton>
      if face.photo_id is not none {
        <button
          class="small ghost"
          aria-label="Remove photo"
          on.click={await Server.photos.remove(@decision.seen)}
        >
          "Remove"
        </button>
      }
    </div>
    <uploads.UploadList group={face.id}/>
  </uploads.DropZone>
}

action upload(id: Text, original: File) {
  queue if running

  photo = await redrawn(original) catch _ {
    toasts.show("That file couldn't be read as a picture. Try a JPEG or a PNG.", kind: :error)
    return
  }

  _ = await uploads.send(photo, () => await Server.photos.set(id, photo), group: id)
}

// A phone's photo is huge, and may say where it was taken, which could be a foster home. Drawing it
// afresh makes it smaller and leaves that out.
fn redrawn(original: File) -> File {
  bitmap = await window.create_image_bitmap(original)
  side = max(longest_side, max(bitmap.width, bitmap.height))
  (width, height) =
    (max(1, bitmap.width * longest_side / side), max(1, bitmap.height * longest_side / side))
  canvas = OffscreenCanvas(width, height)
  pen = canvas.get_context("2d") else panic("a new canvas has a 2D context")

  // A JPEG has no transparency, and would show it as black.
  pen.fill_style = "white"
  pen.fill_rect(0, 0, width, height)
  pen.draw_image(bitmap, 0, 0, width, height)
  File(
    [await canvas.convert_to_blob(type: "image/jpeg", quality: 0.85)],
    "photo.jpg",
    type: "image/jpeg",
  )
}
