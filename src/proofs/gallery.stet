// The steps behind the claims in gallery.stet.
part of gallery

proof fn is_listed_at_most_once(db: State, all: [Listing], id: Text) {
  require every it in all {
    listings.is_sound(db, it) and listings.heads_a_listing(db, it.first.id)
  }

  require all.all_distinct(it => it.first.id)
  claim all.count(it => it.has(id)) <= 1

  if all.size > 0 { is_listed_at_most_once(db, all[..all.size - 1], id) }
}

// The claims on `browse`, which leave it only one answer.
spec fn is_the_page(db: State, page: Gallery, today: Date) -> Bool {
  (every card in page.cards() { is_fit_to_show(db, card, today) })
    and (every id: Text {
      page.cards().count(card => card.shows(id)) == Int(listings.is_available(db, id))
    })
    and (every card in page.featured { is_on_list(db, card, today) })
    and (every card in page.others { not is_on_list(db, card, today) })
    and is_in_line(db, page.featured)
    and is_in_line(db, page.others)
}

proof fn pages_agree(a: State, b: State, x: Gallery, y: Gallery, today: Date) {
  require look_alike(a, b) and is_the_page(a, x, today) and is_the_page(b, y, today)
  claim identical(x, y)

  prove look_alike(b, a)
  prove every card in x.featured {
    any it in y.featured { identical(it, card) }
  } by {
    has_the_card(a, b, card, y, today)
  }

  prove every card in x.others {
    any it in y.others { identical(it, card) }
  } by {
    has_the_card(a, b, card, y, today)
  }

  prove every card in y.featured {
    any it in x.featured { identical(it, card) }
  } by {
    has_the_card(b, a, card, x, today)
  }

  prove every card in y.others {
    any it in x.others { identical(it, card) }
  } by {
    has_the_card(b, a, card, x, today)
  }

  lines_agree(a, b, x.featured, y.featured, today)
  lines_agree(a, b, x.others, y.others, today)
}

proof fn has_the_card(a: State, b: State, card: Card, page: Gallery, today: Date) {
  require look_alike(a, b) and is_the_page(b, page, today)
  require is_fit_to_show(a, card, today) and listings.heads_a_listing(a, card.id)
  claim if is_on_list(a, card, today) {
    any it in page.featured { identical(it, card) }
  } else {
    any it in page.others { identical(it, card) }
  }

  prove listings.is_available(b, card.id)

  count_range(page.cards(), it => it.shows(card.id))
  if page.cards().first_where(it => it.shows(card.id)) is some(found) {
    prove is_fit_to_show(b, found, today) and listings.heads_a_listing(b, found.id)
    prove found.id == card.id
    cards_agree(a, b, card, found, today)
    prove is_on_list(a, card, today) == is_on_list(b, found, today)
  }
}

proof fn cards_agree(a: State, b: State, x: Card, y: Card, today: Date) {
  require look_alike(a, b) and x.id == y.id
  require is_fit_to_show(a, x, today) and is_fit_to_show(b, y, today)
  claim identical(x, y)

  prove listings.is_available(a, x.id)
  prove if a.animals.row(x.id)?.partner_id is some(id) { listings.is_available(a, id) }
  prove every i in 0..x.pets.size { identical(x.pets[i], y.pets[i]) }
}

proof fn lines_agree(a: State, b: State, x: [Card], y: [Card], today: Date) {
  require every card in y { is_fit_to_show(b, card, today) }
  require look_alike(a, b) and is_in_line(a, x) and is_in_line(b, y)
  require every card in x {
    any it in y { identical(it, card) }
  }

  require every card in y {
    any it in x { identical(it, card) }
  }

  claim identical(x, y)

  prove every card in y { state.rank(a, card.id).0 == state.rank(b, card.id).0 } by {
    prove if b.animals.row(card.id)?.partner_id is some(id) { listings.is_available(b, id) }
  }

  same_members_sorted(x, y, (p, q) => comes_before(a, p.id, q.id))
}
