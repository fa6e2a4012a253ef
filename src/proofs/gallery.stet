// The steps behind the claims in gallery.stet.
part of gallery

proof fn is_listed_at_most_once(db: State, all: [Listing], id: Text) {
  require every it in all {
    listings.is_sound(db, it) and listings.heads_a_listing(db, it.first.id)
  }

  require all.all_distinct(it => it.first.id)
  claim all.count(it => it.has(id)) <= 1

  if all.size > 0 { is_listed_at_most_once(db, all[..all.size - 1], id) }
}
