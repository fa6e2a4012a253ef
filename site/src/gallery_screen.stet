// The adoption page.
import icons { Icon }
import text_search
import unicode
import ../../share/profile { Companion, Species }
import ../../src/gallery
import ../../src/gallery { Card }
import ./pet_card { CardGrid }
import ./public_frame { PublicFrame }

view GalleryScreen(
  edit species: Species? = none,
  edit good_with: Companion? = none,
  edit search: Text = "",
) at "/" in PublicFrame {
  live page = await Server.gallery.browse()
  live is_filtered = @species is not none or @good_with is not none or not @search.is_blank()

  // A search looks through the featured animals too, so that it misses nobody.
  live found = if @is_filtered {
    (@page.featured + @page.others).filter(card => suits(card, @species, @good_with, @search))
  } else {
    @page.others
  }

  <hgroup>
    <h1>"Someone here is waiting for you"</h1>
    <p>"Every animal takes a turn at the top of this page, the shy ones and the old ones too."</p>
  </hgroup>
  if not @page.featured.is_empty() {
    <section class="stack spotlight" aria-label="Featured today">
      <h2><Icon name={icons.sun}/>"Featured today"</h2>
      <CardGrid cards={@page.featured} is_large={true} id="featured"/>
    </section>
  }
  if @page.featured.is_empty() and @page.others.is_empty() {
    <p class="empty">"Nobody is listed right now. Please come back soon."</p>
  } else if not @page.others.is_empty() {
    <section class="stack" aria-label="Browse">
      <h2>
        if @page.featured.is_empty() { "Looking for a home" } else { "Also looking for a home" }
      </h2>
      <Filters species={edit @species} good_with={edit @good_with} search={edit @search}/>
      if @found.is_empty() {
        <p class="empty">"Nobody matches that today. Try a wider search."</p>
      }
      <CardGrid cards={@found} id="others"/>
    </section>
  }
}

view Filters(edit species: Species?, edit good_with: Companion?, edit search: Text) {
  <div class="row filters">
    <div class="segmented" role="group" aria-label="Species">
      <button aria-pressed={@species is none} on.click={@species = none}>"All"</button>
      for choice in Species.all {
        <button aria-pressed={@species == choice} on.click={@species = choice}>
          {choice.plural}
        </button>
      }
    </div>
    <select class="end" aria-label="Good with" value={edit @good_with}>
      <option value="">"Any household"</option>
      for choice in Companion.all { <option value={choice}>"Good with {choice.name}"</option> }
    </select>
    <input type="search" aria-label="Search" placeholder="Name or breed" value={edit @search}/>
  </div>
}

// A household has to suit everyone on the card, since they come together.
fn suits(card: Card, species: Species?, good_with: Companion?, search: Str) -> Bool {
  all_details = card.pets.map(pet => copy pet.details)
  if species is some(wanted) and not all_details.any(it => it.species == wanted) { return false }
  if good_with is some(other) and not all_details.all(it => it.good_with.has(other)) {
    return false
  }

  search_words(search).all(word => {
    all_details.any(it => text_search.contains("{it.name} {it.breed}", word))
  })
}

// People join a pair's names with "&" or "and". A first "and" may be the start of a name.
fn search_words(search: Str) -> List<Text> {
  var words = List<Text>()
  for word in unicode.words(search.replace("&", " ")) {
    if words.is_empty() or text_search.fold(word) != "and" { words.push(word) }
  }

  words
}
