// The cards that visitors browse.
import icons { Icon }
import ../../src/gallery { Card }
import ./pet_names
import ./portrait { Portrait }
import ./profile_view { facts }

pub view CardGrid(cards: [Card], is_large: Bool = false, ...ul) {
  <ul class="cards" class.large={is_large} ...>
    for card in cards { <PetCard card={card}/> }
  </ul>
}

view PetCard(card: Card) {
  <li class="pet-card">
    <div class="pictures">
      for pet in card.pets { <Portrait face={pet.face()} is_public={true}/> }
    </div>
    if card.pets.size > 1 {
      <span class="pair"><Icon name={icons.heart_handshake}/>"Bonded pair"</span>
    }
    <div class="words">
      <h3><a href="/animals/{card.id}">{pet_names.on_card(card)}</a></h3>
      for pet in card.pets {
        if card.pets.size > 1 { <h4>{pet.details.name}</h4> }
        <p class="muted facts">{facts(pet)}</p>
        <p class="headline">{pet.details.headline}</p>
      }
    </div>
  </li>
}
