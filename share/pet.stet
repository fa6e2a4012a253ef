// An animal, as a page shows it.
import ./profile { Coat, Details, Species }

// A whole profile.
pub data Pet { key id: Text, details: Details, age: Text? }

// Just enough for a name and a picture, as in a list.
pub data Face { key id: Text, name: Text, species: Species, coat: Coat }

pub fn Face.new(id: Str, details: Details) -> Face {
  Face { id, name: details.name, species: details.species, coat: details.coat }
}

pub fn Pet.face(self) -> Face { Face(@id, @details) }
