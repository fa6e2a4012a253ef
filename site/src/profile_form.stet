// The screens on which a profile is started and edited.
import editing { Draft }
import router
import ../../share/profile { Coat, Companion, Details, Sex, Species }
import ../../src/profiles
import ../../src/records
import ./layout { Field }
import ./team_frame { TeamFrame }

view NewProfile() at "/team/animals/new" in TeamFrame {
  var draft = Draft<Details>.blank()

  <title>"Add an animal"</title>
  <hgroup>
    <h1>"Add an animal"</h1>
    <p>"A name is enough to start with. Visitors see nothing until staff release the profile."</p>
  </hgroup>
  <form
    class="card"
    edits={edit @draft}
    key={1}
    on.submit={
      id = await Server.profiles.add(form)
      form.reset()
      router.replace("/team/animals/{id}")
    }
  >
    <ProfileFields details={edit @draft} on.cancel={router.push("/team/animals")}/>
  </form>
}

view EditProfile(id: Text) at "/team/animals/{id}/edit" in TeamFrame {
  live record = await Server.records.one(id)
  var draft = Draft.of(@record.version.pet.details)

  <title>"Edit {@record.version.pet.details.name}"</title>
  <hgroup>
    <h1>"Edit {@record.version.pet.details.name}"</h1>
    <p>"Visitors won't see your changes until staff release them."</p>
  </hgroup>
  <form
    class="card"
    edits={edit @draft}
    key={id}
    on.submit={
      await Server.profiles.update(id, form)
      router.return_to("/team/animals/{id}")
    }
  >
    <ProfileFields details={edit @draft} on.cancel={router.return_to("/team/animals/{id}")}/>
  </form>
}

view ProfileFields(edit details: Draft<Details>, on.cancel) {
  <div class="fields">
    <Field label="Name" value={edit @details.name} required autocomplete="off"/>
    <label>
      "Species"
      <select value={edit @details.species}>
        for species in Species.all { <option value={species}>{species.label}</option> }
      </select>
    </label>
    <Field label="Breed" value={edit @details.breed}/>
    <label>
      "Sex"
      <select value={edit @details.sex}>
        for sex in Sex.all { <option value={sex}>{sex.label}</option> }
      </select>
    </label>
    <label>
      "Coat"
      <select value={edit @details.coat}>
        for coat in Coat.all { <option value={coat}>{coat.label}</option> }
      </select>
    </label>
    <Field label="Born (a guess is fine)" type="date" value={edit @details.born}/>
  </div>
  <Field
    label="Headline"
    placeholder="One line that makes someone stop scrolling"
    value={edit @details.headline}
  />
  <label>
    "Story"
    <textarea
      placeholder="What are they like to spend an afternoon with? What home would suit them?"
      value={edit @details.story}
    ></textarea>
  </label>
  <fieldset class="row">
    <legend>"Good with"</legend>
    for companion in Companion.all {
      <label>
        <input type="checkbox" value={companion} checked={edit @details.good_with}/>
        {companion.label}
      </label>
    }
  </fieldset>
  <footer>
    <button class="primary">"Save profile"</button>
    <button type="button" on.click={on.cancel()}>"Cancel"</button>
  </footer>
}
