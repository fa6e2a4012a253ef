// The shelter's settings. Visitors may see all of them.
import json { Json }

pub type ShelterName = Text
  where not it.is_blank() and it.char_count() <= 60, "Enter a name of up to 60 characters."

pub type Directions = Text where it.char_count() <= 1_000, "Keep this to 1,000 characters."
pub type Places = Int where 1 <= it <= 12, "Choose from 1 to 12 places."

pub data Shelter {
  name: ShelterName = "Our shelter",
  how_to_adopt: Directions = "",
  places: Places = 3,       // how many are featured each day
  time_zone: Text = "UTC",  // where midnight ends the day
}

pub Shelter is Json
