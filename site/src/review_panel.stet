// What's next for a profile that visitors haven't been given yet.
import extra/diff_view
import extra/prose_diff { Paragraph }
import widgets/dialog
import widgets/toasts
import ../../share/pet { Pet }
import ../../share/profile { Details }
import ../../share/review { Advice }
import ../../src/releases
import ../../src/releases { Version }
import ./layout { FormDialog }
import ./profile_decision { Revision, profile_decision }

// `released` is the version that visitors have, if there is one.
pub view ReviewPanel(version: Version, others_revision: Text?, released: Pet?, is_staff: Bool) {
  // Words are edited on another screen, so new ones always count, even if they're the person's own.
  live revision = Revision { by_others: others_revision, words: version.pet.details }
  live decision = profile_decision(version, @revision, is_offered: version.review is not :released)
  live name = version.pet.details.name

  if version.review is :released { return }
  <section class="card stack review" aria-label="Review">
    <h2>{version.review.label()}</h2>
    if version.review is :sent_back(advice) { <p class="alert warning">{advice}</p> }
    if released is some(earlier) {
      <p class="muted">"These changes won't reach visitors until staff release them."</p>
      if earlier.photo_id != version.pet.photo_id { <p>"The photo has changed."</p> }
      if earlier.details != version.pet.details {
        <diff_view.Prose
          before={paragraphs(earlier.details)}
          after={paragraphs(version.pet.details)}
        />
      }
    } else {
      <p class="muted">"Visitors won't see {@name} until staff release this profile."</p>
      <AllFields details={version.pet.details}/>
    }

    // A portrait crops the photo, but visitors can fetch all of it.
    if version.pet.photo_id is some(photo_id) and released?.photo_id != photo_id {
      <img src="/team/photos/{version.pet.id}?v={photo_id}" alt="The whole photo of {@name}"/>
    }
    <div class="row">
      if is_staff {
        <button
          class="primary"
          on.click={
            await @decision.decide(seen => await Server.releases.release(seen))
            toasts.show("{@name}'s profile has been released.", kind: :success)
          }
        >
          "Release"
        </button>
      }
      if version.review is not :submitted {
        <button
          class.primary={not is_staff}
          on.click={await Server.releases.submit(version.pet.id)}
        >
          "Send for review"
        </button>
      } else if is_staff {
        <SendBackButton decision={@decision} name={@name}/>
      }
      if is_staff and released is not none {
        <button
          class="ghost end"
          on.click={
            question = "Discard the changes to {@name}'s profile?"
            if await dialog.confirm(question, accept: "Discard", is_destructive: true) {
              await @decision.decide(seen => await Server.releases.discard(seen))
            }
          }
        >
          "Discard changes"
        </button>
      }
    </div>
  </section>
}

// Its dialog goes with it, as soon as the profile is no longer waiting for review.
view SendBackButton(decision: profile_decision<Version>, name: Str) {
  var is_sending_back = false

  fn send_back(advice: Advice) {
    await decision.decide(seen => await Server.releases.send_back(seen, advice))
  }

  <button on.click={@is_sending_back = true}>"Send back"</button>
  if @is_sending_back {
    <FormDialog title="Send {name}'s profile back" on.close={@is_sending_back = false}>
      <form
        on.submit={
          await send_back(form)
          @is_sending_back = false
        }
      >
        <label>"What should change?" <textarea name="advice" required autofocus></textarea></label>
        <footer>
          <button class="primary">"Send it back"</button>
          <button type="button" on.click={@is_sending_back = false}>"Cancel"</button>
        </footer>
      </form>
    </FormDialog>
  }
}

view AllFields(details: Details) {
  <ul class="facts">
    for i, line in fact_lines(details) key i { <li>{line}</li> }
  </ul>
  <p class="words">"Headline: {details.headline}\nStory: {details.story}"</p>
}

fn paragraphs(details: Details) -> List<Paragraph> {
  prose_diff.from_text((fact_lines(details) + [details.headline, details.story]).join("\n"))
}

// Writes out every field but the headline and the story, so that none can be released unseen.
fn fact_lines(details: Details) -> List<Text> {
  Details { name, species, sex, coat, breed, born, good_with, headline: _, story: _ } = details
  [
    "Name: {name}",
    "Species: {species.label}",
    "Breed: {breed}",
    "Sex: {sex.label}",
    "Coat: {coat.label}",
    "Born: {born.map(day => "{day}") else "not known"}",
    "Good with: {good_with.map(companion => Text(companion.name)).join(", ")}",
  ]
}
