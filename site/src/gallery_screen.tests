import ../../share/pet { Pet }
import ../../share/profile { Breed, Details, Name }
import ./pet_names

fn card_of(animals: [(Name, Breed)]) -> Card {
  pets = animals.map(((name, breed)) => Pet {
    id: name,
    details: Details { name, breed },
    age: none,
    photo_id: none,
  })

  Card { id: "", pets }
}

fn finds(search: Str, card: Card) -> Bool { suits(card, none, none, search) }

test "any card is found by its heading, and by any breed on it" (
  first: (Name, Breed),
  partner: (Name, Breed)?,
) {
  card = card_of(if partner is some(second) { [first, second] } else { [first] })
  expect finds(pet_names.on_card(card), card)
    and card.pets.all(pet => finds(pet.details.breed, card))
}

// None of these is part of another, or has "and" in it.
table Word | written: Str | typed: Str {
  miso     | "Miso"       | "MISO"
  cleo     | "Cléo"       | "cleo"
  zoe      | "Zoe"        | "zoë"
  tabby    | "Tabby"      | "abb"
  beagle   | "Beagle"     | "bea"
}

table Gap | text: Str {
  space   | " "
  wide    | "\u{3000}"
  sign    | "&"
  spaced  | " & "
  word    | " and "
  shouted | "&AND  "
}

type Typing = List<(Word, Gap)> where 1 <= it.size <= 4

test "a card is found just when it has every word, in any order and however they're joined" (
  a: (Word, Word),
  b: (Word, Word),
  typing: Typing,
) {
  card = card_of([a, b].map(((name, breed)) => (Name(name.written), Breed(breed.written))))
  search = typing.map(((word, gap)) => "{word.typed}{gap.text}").join("")
  expect finds(search, card) == typing.all(((word, _)) => [a.0, a.1, b.0, b.1].has(word))
}

test "a first \"and\" is looked for, and a word doesn't run from a name into a breed" {
  (andy, miso) = (card_of([("Andy", "")]), card_of([("Miso", "Tabby")]))
  for search in ["and", " & And"] { expect finds(search, andy) and not finds(search, miso) }
  expect not finds("misotabby", miso) and not finds("miso andy", miso)
  expect finds("", miso) and finds(" & ", miso)
}
