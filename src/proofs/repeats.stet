// Ties the clues that the search goes by to what it means for two enquiries to match.
part of repeats

spec fn has_clue(db: State, user: User, id: Text, clue: Clue) -> Bool {
  db.enquiries.row(id)?.stage.is_open() == true
    and is_about(db, id, clue.animal_id)
    and access.letter(db, user, id) is some(letter)
    and gives(letter, clue.contact)
}

spec fn gives(letter: Letter, contact: Contact) -> Bool {
  match contact {
    :address(text) => not letter.email.is_blank() and text == letter.email.trim().lower_ascii()
    :number(digits) => digits.size > 0 and digits == digits_of(letter.phone)
  }
}

spec fn has_only_oldest(db: State, user: User, oldest: Map<Clue, Text>) -> Bool {
  every clue, id in oldest {
    has_clue(db, user, id, clue) and every other_id: Text {
      if has_clue(db, user, other_id, clue) { id <= other_id }
    }
  }
}

proof fn match_shares_a_clue(db: State, user: User, id: Text, other_id: Text) {
  claim if matches(db, user, id, other_id) { shares_a_clue(db, user, id, other_id) }

  if matches(db, user, id, other_id)
      and db.enquiries.row(id) is some(enquiry)
      and access.letter(db, user, id) is some(letter) {
    animal_id = if is_about(db, other_id, enquiry.animal_id) {
      enquiry.animal_id
    } else {
      enquiry.partner_id else ""
    }

    address = Clue { animal_id, contact: :address(letter.email.trim().lower_ascii()) }
    number = Clue { animal_id, contact: :number(letter.phone.bytes.filter(it => it.is_digit())) }
    prove (has_clue(db, user, id, address) and has_clue(db, user, other_id, address))
      or (has_clue(db, user, id, number) and has_clue(db, user, other_id, number))
  }
}

spec fn shares_a_clue(db: State, user: User, id: Text, other_id: Text) -> Bool {
  any clue: Clue {
    has_clue(db, user, id, clue) and has_clue(db, user, other_id, clue)
  }
}
