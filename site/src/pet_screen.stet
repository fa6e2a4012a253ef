// The profile that a visitor reads.
import icons { Icon }
import time { Date }
import ../../src/asking
import ../../src/gallery
import ../../src/settings
import ./letter_fields { LetterFields, repeat_notice }
import ./pet_names
import ./portrait { Portrait }
import ./profile_view { ProfileText }
import ./public_frame { PublicFrame }

view PetScreen(id: Text) at "/animals/{id}" in PublicFrame {
  live card = await Server.gallery.one(id)
  live shelter = await Server.settings.shelter()
  live names = pet_names.on_card(@card)

  <title>"Meet {@names} at {@shelter.name}"</title>
  <meta name="description" content={@card.pets.map(pet => Text(pet.details.headline)).join(". ")}/>
  <header class="stack">
    <a class="back" href="/"><Icon name={icons.arrow_left}/>"All the animals"</a>
    <h1>"Meet {@names}"</h1>
    if @card.pets.size > 1 {
      <p class="muted">"These two are a bonded pair, and are looking for one home together."</p>
    }
  </header>
  for pet in @card.pets {
    <article>
      <Portrait face={pet.face()} is_public={true} class="picture"/>
      <div class="stack">
        if @card.pets.size > 1 { <h2>{pet.details.name}</h2> }
        <ProfileText pet={pet}/>
      </div>
    </article>
  }
  <div class="next-steps">
    <section class="card stack adopt">
      <h2>"Could yours be the home for {@names}?"</h2>
      if @shelter.how_to_adopt.is_blank() {
        <p>"Come and say hello. We'd love to introduce you."</p>
      } else {
        <p>{@shelter.how_to_adopt.trim()}</p>
      }
    </section>
    <AskPanel id={id} names={@names}/>
  </div>
}

view AskPanel(id: Text, names: Str) {
  var is_sent = false
  var first_day: Date? = none  // Only staff are sent this.

  <section class="card stack ask" aria-label="Enquiry">
    <h2>"Ask about {names}"</h2>
    if @is_sent {
      <p class="alert success" role="status">
        "Thank you. We have your enquiry, and will be in touch."
      </p>
      if @first_day is some(day) {
        <p>{repeat_notice(day)}</p>
      } else {
        <p>"If you've asked before and are still waiting, you keep your place in line."</p>
      }
    } else {
      <form
        data-never-store=""
        on.submit={
          @first_day = await Server.asking.send(id, form)
          @is_sent = true
        }
      >
        <p class="muted">
          "Give your name, and an email address or a phone number. Only our staff can read what you send."
        </p>
        <LetterFields/>
        <footer><button class="primary">"Send enquiry"</button></footer>
      </form>
    }
  </section>
}
