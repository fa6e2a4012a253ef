// Plays generated weeks at a small shelter, and compares the server with a plain model of the
// brief.
import calls { Seen }
import server/scenarios { anonymous, wait }
import ./bonds
import ./care
import ./gallery
import ./main { play }
import ./settings { configure }
import ./team { Team }

const animal_count = 5

// The model counts in sixtieths of a day, which up to five candidates share with no rounding.
const sixtieths = 60

type Number = Int where 0 <= it < animal_count
type FewPlaces = Int where 1 <= it <= 3

type Step = hold_or_end(Number) | adopt_or_return(Number) | bond_or_part(Number, Number) | nothing

data Day { morning: Step, is_confirmed: Bool, afternoon: Step }

type Days = List<Day> where it.size <= 10

data Plain {
  id: Text,
  is_held: Bool = false,
  is_gone: Bool = false,
  partner: Int,  // its own number, if it's single
  days_available: Int = 0,
  days_featured: Int = 0,
  share: Int = 0,
}

test "holds, adoptions and bonds in any order leave the turns fair" (days: Days, places: FewPlaces)
    with scenarios {
  set_time_limit(5m)
  play(() => {
    team = Team()
    configure(shelter => shelter.places = places)
    var model = List.filled_by(animal_count, n => Plain { id: team.publish("Pet"), partner: n })
    for day in days {
      take_step(team, edit model, day.morning)
      if day.is_confirmed and not available(model).is_empty() { confirm(team, edit model, places) }
      take_step(team, edit model, day.afternoon)
      expect_same_cards(model)
      wait(24h)
    }

    for plain in model {
      tally = team.record(plain.id).tally
      expect tally.days_available == plain.days_available
      expect tally.days_featured == plain.days_featured
      expect 0 <= plain.share * 1_000_000 / sixtieths - tally.share <= plain.days_available
    }
  })
}

fn take_step(team: Team, edit model: List<Plain>, step: Step) {
  match step {
    :hold_or_end(n) if not model[n].is_gone => {
      if model[n].is_held { team.end_hold(model[n].id) } else { team.hold(model[n].id) }
      model[n].is_held = not model[n].is_held
    }
    :adopt_or_return(n) => {
      was_gone = model[n].is_gone
      if was_gone {
        team.staff.send(Server.care.take_back(team.seen(model[n].id)))
      } else {
        team.adopt(model[n].id)
      }

      for each_one in [n, model[n].partner] {
        model[each_one].is_gone = not was_gone
        model[each_one].is_held = false
      }
    }
    :bond_or_part(n, _) if model[n].partner != n => {
      team.staff.send(Server.bonds.end(team.seen(model[n].id)))
      for each_one in [n, model[n].partner] { model[each_one].partner = each_one }
    }
    :bond_or_part(n, m) => {
      is_possible =
        n != m and model[m].partner == m and not model[n].is_gone and not model[m].is_gone
      expect is_possible != (team.bond(model[n].id, model[m].id) fails _)
      if is_possible { (model[n].partner, model[m].partner) = (m, n) }
    }
    else => {}
  }
}

// Returns the numbers of the animals on each card that visitors should see.
fn available(model: [Plain]) -> List<List<Int>> {
  var cards = List<List<Int>>()
  for n, plain in model {
    card: List<Int> = if plain.partner == n { [n] } else { [n, plain.partner] }
    if n <= plain.partner and card.all(it => not model[it].is_held and not model[it].is_gone) {
      cards.push(card)
    }
  }

  cards
}

// Ties may go either way, so this judges the server's choice and doesn't make its own.
fn confirm(team: Team, edit model: List<Plain>, places: Int) {
  chosen = team.proposal().places
  team.confirm()
  cards = available(model)
  featured = cards.filter(card => chosen.has(ids(model, card)))
  expect featured.size == chosen.size and featured.size == min(places, cards.size)
  for card in cards.filter(it => not featured.has(it)) {
    expect featured.all(other => behind(model, other) >= behind(model, card))
  }

  for card in cards {
    for n in card {
      model[n].days_available += 1
      model[n].share += featured.size * sixtieths / cards.size
      if featured.has(card) { model[n].days_featured += 1 }
    }
  }
}

fn behind(model: [Plain], card: [Int]) -> Int {
  card.map(n => model[n].share - model[n].days_featured * sixtieths).max() else never
}

fn ids(model: [Plain], card: [Int]) -> List<Text> { card.map(n => copy model[n].id) }

fn expect_same_cards(model: [Plain]) {
  page = anonymous().send(Server.gallery.browse())
  shown = (page.featured + page.others).map(card => card.pets.map(pet => copy pet.id))
  expect shown.sorted() == available(model).map(card => ids(model, card))
}
