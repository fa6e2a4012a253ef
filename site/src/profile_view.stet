// An animal's profile, which looks the same to the team as it will to visitors.
import icons { Icon }
import ../../share/pet { Pet }
import ../../share/profile { Companion }

pub view ProfileText(pet: Pet) {
  live details = pet.details

  <div class="profile stack">
    if not @details.headline.is_blank() { <p class="headline">{@details.headline}</p> }
    <p class="muted">{facts(pet)}</p>
    if not @details.story.is_blank() { <p class="story">{@details.story.trim()}</p> }
    <GoodWith companions={@details.good_with}/>
  </div>
}

view GoodWith(companions: [Companion]) {
  if companions.is_empty() { return }
  <ul class="row good-with">
    for companion in Companion.all if companions.has(companion) {
      <li class="badge success"><Icon name={icons.check}/>"Good with {companion.name}"</li>
    }
  </ul>
}

// Gives a line such as "Beagle · Female · 3 years", without whatever isn't known.
pub fn facts(pet: Pet) -> Text {
  details = pet.details
  kind = if details.breed.is_blank() { details.species.label } else { details.breed.trim() }
  var known: List<Text> = [kind]
  if details.sex is not :unknown { known.push(details.sex.label) }
  if pet.age is some(age) { known.push(age) }
  known.join(" · ")
}
