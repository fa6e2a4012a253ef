// The shelter's settings. For anyone but an admin a query is refused, and they get the error page.
import editing { Draft }
import widgets/toasts
import ../../src/settings
import ./layout { Field }
import ./team_frame { TeamFrame }

view SettingsScreen() at "/team/settings" in TeamFrame {
  live shelter = await Server.settings.shelter()
  live zones = await Server.settings.time_zones()
  var draft = Draft.of(@shelter)

  <title>"Settings"</title>
  <h1>"Settings"</h1>
  <form
    class="card short-form"
    edits={edit @draft}
    key={1}
    on.submit={
      await Server.settings.update(form)
      toasts.show("The settings have been saved.", kind: :success)
    }
  >
    <Field label="Shelter's name" value={edit @draft.name} required/>
    <label>
      "How to adopt"
      <textarea aria-label="How to adopt" rows="4" value={edit @draft.how_to_adopt}></textarea>
      <small>
        "Visitors see this on every profile. Give your hours, address and phone number."
      </small>
    </label>
    <label>
      "Featured places"
      <input aria-label="Featured places" type="number" value={edit @draft.places} required/>
      <small>"How many each day. A bonded pair shares one. A confirmed list stays as it is."</small>
    </label>
    <label>
      "Time zone"
      <select aria-label="Time zone" value={edit @draft.time_zone}>
        for zone in @zones { <option value={zone}>{zone.replace("_", " ")}</option> }
      </select>
      <small>"Each day's list ends at midnight there."</small>
    </label>
    <footer><button class="primary">"Save settings"</button></footer>
  </form>
}
