// An animal's face and name, which lead to its record.
import ../../share/pet { Face }
import ./portrait { Portrait }

pub view PetChip(face: Face) {
  <a class="pet-chip" href="/team/animals/{face.id}">
    <Portrait face={face} class="face" aria-hidden="true"/>
    <span>{face.name}</span>
  </a>
}
