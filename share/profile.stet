// What a profile says about an animal. A form shows the message that follows each `where`.
import time

pub table Species | label: Str  | plural: Str {
  dog             | "Dog"       | "Dogs"
  cat             | "Cat"       | "Cats"
  rabbit          | "Rabbit"    | "Rabbits"
  small_pet       | "Small pet" | "Small pets"
}

pub table Sex | label: Str {
  female      | "Female"
  male        | "Male"
  unknown     | "Not known"
}

// This colors the drawing that stands in for a photo.
pub table Coat | label: Str {
  brown        | "Brown"
  black        | "Black"
  ginger       | "Ginger"
  cream        | "Cream"
  gray         | "Gray"
  white        | "White"
}

pub table Companion | label: Str {
  children          | "Children"
  dogs              | "Dogs"
  cats              | "Cats"
}

pub type Name = Text
  where not it.is_blank() and it.char_count() <= 40, "Enter a name of up to 40 characters."

pub type Breed = Text where it.char_count() <= 60, "Keep the breed to 60 characters."
pub type Headline = Text where it.char_count() <= 120, "Keep the headline to 120 characters."
pub type Story = Text where it.char_count() <= 3_000, "Keep the story to 3,000 characters."

// A profile can be saved with little more than a name, and finished later.
pub data Details {
  name: Name,
  species: Species = :dog,
  sex: Sex = :unknown,
  coat: Coat = :brown,
  breed: Breed = "",
  born: time.Date? = none,
  good_with: List<Companion> = [],
  headline: Headline = "",
  story: Story = "",
} where good_with.size <= 3
