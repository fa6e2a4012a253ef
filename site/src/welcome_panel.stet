// First steps for an admin, which go away once they've been taken.
import widgets/dialog
import ../../share/shelter { Shelter }
import ../../src/samples
import ../../src/settings

pub view WelcomePanel() {
  live shelter = Server.settings.shelter()
  live can_load_samples = Server.samples.can_load()

  if @shelter == (Shelter {}) {
    <div class="card row">
      <p>
        "Give the shelter its name and time zone, so that each day's list ends at your midnight."
      </p>
      <a class="button end" href="/team/settings">"Open settings"</a>
    </div>
  }
  if @can_load_samples == true {
    <div class="card row">
      <p>"Just looking around? You can fill the shelter with made-up animals."</p>
      <button
        class="end"
        on.click={
          detail = "Visitors will see them, and their records can't be deleted. So don't do this on your real site."
          if await dialog.confirm("Load the samples?", detail: detail, accept: "Load them") {
            await Server.samples.load()
          }
        }
      >
        "Load sample animals"
      </button>
    </div>
  }
}
