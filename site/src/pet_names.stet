// The two ways of naming an animal together with any partner.
import ../../src/gallery { Card }
import ../../src/records { Record }

// Visitors get the released names, as in "Ace & Bea".
pub fn on_card(card: Card) -> Text { card.pets.map(pet => Text(pet.details.name)).join(" & ") }

// The team gets those that it's working on, as in "Ace and Bea".
pub fn on_record(record: Record) -> Text {
  name = record.version.pet.details.name
  if record.partner is some(it) { "{name} and {it.name}" } else { "{name}" }
}
