// An animal's picture, with the team's buttons to change it.
import uploads
import ../../share/pet { Face }
import ../../src/photos
import ./photo_sending
import ./portrait { Portrait }
import ./profile_decision { Revision, profile_decision }

pub view PhotoPicker(face: Face, others_revision: Text?) {
  live revision = Revision { by_others: others_revision }
  live decision = profile_decision(face, @revision, is_offered: face.photo_id is not none)

  fn choose(files: [File]) {
    if files.first() is some(file) { photo_sending.prepare_and_send(face.id, file) }
  }

  <uploads.DropZone class="picker" on.files={choose(value)}>
    <Portrait face={face} class="picture"/>
    <div class="buttons">
      <uploads.FileButton class="small" accept="image/*" multiple={false} on.files={choose(value)}>
        if face.photo_id is none { "Add a photo" } else { "Change photo" }
      </uploads.FileButton>
      if face.photo_id is not none {
        <button
          class="small ghost"
          aria-label="Remove photo"
          on.click={await @decision.decide(seen => await Server.photos.remove(seen))}
        >
          "Remove"
        </button>
      }
    </div>
    if photo_sending.prepare_and_send.running_for(face.id) {
      <p class="muted" role="status">"Preparing the photo…"</p>
    }
    <uploads.UploadList group={face.id}/>
  </uploads.DropZone>
}
