// An animal's face and name, which lead to its record.
import ../../src/pets { Pet }
import ./portrait { Portrait }

pub view PetChip(pet: Pet) {
  <a class="pet-chip" href="/team/animals/{pet.id}">
    <Portrait pet={pet} class="face" aria-hidden="true"/>
    <span>{pet.details.name}</span>
  </a>
}
