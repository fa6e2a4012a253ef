// An animal, as a page shows it.
import ./profile { Coat, Details, Species }

// A whole profile.
pub data Pet { key id: Text, details: Details, age: Text?, photo_id: Text? }

// Just enough for a name and a picture, as in a list.
pub data Face { key id: Text, name: Text, species: Species, coat: Coat, photo_id: Text? }

pub fn Face.new(id: Str, details: Details, photo_id: Text?) -> Face {
  Face { id, name: details.name, species: details.species, coat: details.coat, photo_id }
}

pub fn Pet.face(self) -> Face { Face(@id, @details, @photo_id) }
