// Plays generated weeks at a small shelter, and compares the server with a plain model of the
// brief and of NOTES.md.
import calls { Seen }
import time { Date }
import server/scenarios { anonymous, wait }
import ../share/tally { Tally }
import ./featured
import ./featured { Proposal }
import ./gallery
import ./gallery { Card }
import ./main { play }
import ./team { Team, ask, configure }
import ./today

const first_animals = 5
const most_animals = 7

// The model also counts in these parts of a day, which up to seven candidates share with no
// rounding.
const parts = 420

// `shift` is how far the zone's date is from UTC's at 10:30 UTC, when the steps are taken.
table Zone | id: Str              | shift: Int {
  utc      | "UTC"                | 0
  west     | "Pacific/Pago_Pago"  | -1
  east     | "Pacific/Kiritimati" | 1
}

type Number = Int where 0 <= it < most_animals
type FewPlaces = Int where 1 <= it <= 3

type Step =
  | hold_or_end(Number)
  | adopt_or_return(Number)
  | bond_or_part(Number, Number)
  | arrive(is_released: Bool)
  | rename(Number)
  | release(Number)
  | set_places(FewPlaces)
  | set_zone(Zone)
  | ask(Number)
  | reserve_and_cancel(Number)
  | nothing

data Day { morning: Step = :nothing, is_confirmed: Bool = true, afternoon: Step = :nothing }

type Days = List<Day> where it.size <= 10

data Plain {
  id: Text,
  draft_name: Text = "Pet",
  released_name: Text?,
  is_held: Bool = false,
  is_gone: Bool = false,
  partner: Int,  // its own number, if it's single
  days_available: Int = 0,
  turns: List<Int> = [],
  exact_share: Int = 0,    // in parts
  rounded_share: Int = 0,  // in millionths
}

// Animals go by their numbers, and dates by the days since March 1.
data Model {
  animals: List<Plain> = [],
  places: Int,
  zone: Zone = :utc,
  days_passed: Int = 0,
  lists: Map<Int, List<Int>> = Map(),
}

test "whatever happens, in any order, the turns stay fair" (days: Days, places: FewPlaces)
    with scenarios {
  set_time_limit(5m)
  compare(days, places)
}

test "newcomers, drafts and new settings all meet in one busy fortnight" with scenarios {
  days = [
    Day { afternoon: :arrive(false) },
    Day { morning: :bond_or_part(0, 5), afternoon: :rename(1) },  // An unreleased partner hides 0.
    Day { morning: :arrive(true), afternoon: :bond_or_part(3, 6) },
    Day { morning: :release(5), afternoon: :set_places(3) },
    Day { morning: :set_zone(:east), afternoon: :hold_or_end(6) },
    Day { morning: :set_zone(:west), afternoon: :release(1) },  // It's a day before the last list.
    Day { morning: :hold_or_end(6) },                           // This date has its list already.
    Day { morning: :adopt_or_return(5), afternoon: :set_zone(:utc) },
    Day { morning: :set_places(2), afternoon: :bond_or_part(3, 3) },
    Day { morning: :adopt_or_return(0), is_confirmed: false },
    Day { morning: :rename(0), afternoon: :bond_or_part(2, 4) },
    Day { morning: :set_places(1) },
    Day { morning: :hold_or_end(0) },  // Its partner is still on the hold from their return.
    Day { morning: :hold_or_end(5) },
    Day { morning: :ask(2), afternoon: :reserve_and_cancel(4) },
    Day { morning: :ask(2), afternoon: :hold_or_end(4) },
  ]

  compare(days, each(1, 2))
}

fn compare(days: [Day], places: FewPlaces) {
  play(() => {
    team = Team()
    var model = Model { places }
    wait(90m)
    take_step(team, edit model, :set_places(places))
    for _ in 0..first_animals { take_step(team, edit model, :arrive(true)) }
    for day in days {
      take_step(team, edit model, day.morning)
      expect_same_cards(model)
      if day.is_confirmed { confirm(team, edit model) }
      take_step(team, edit model, day.afternoon)
      expect_same_cards(model)
      wait(24h)
      model.days_passed += 1
    }

    for plain in model.animals {
      tally = team.record(plain.id).tally
      expect tally == Tally {
        days_available: plain.days_available,
        days_featured: plain.turns.size,
        share: plain.rounded_share,
        last_featured: plain.turns.max().map(day => date(day)),
      }

      expect 0 <= plain.exact_share * 1_000_000 / parts - tally.share <= plain.days_available
    }
  })
}

fn take_step(team: Team, edit model: Model, step: Step) {
  count = model.animals.size
  match step {
    :hold_or_end(n) => hold_or_end(team, edit model.animals[n % count])
    :adopt_or_return(n) => adopt_or_return(team, edit model.animals, n % count)
    :bond_or_part(n, m) => bond_or_part(team, edit model.animals, n % count, m % count)
    :arrive(is_released) if count < most_animals => {
      model.animals.push(Plain { id: team.write("Pet"), released_name: none, partner: count })
      if is_released { release(team, edit model.animals[count]) }
    }
    :rename(n) => {
      edit plain = model.animals[n % count]
      plain.draft_name += "!"
      team.rewrite(plain.id, details => details.name = plain.draft_name)
    }
    :release(n) => release(team, edit model.animals[n % count])
    :set_places(places) => {
      configure(shelter => shelter.places = places)
      model.places = places
    }
    :set_zone(zone) => {
      configure(shelter => shelter.time_zone = zone.id)
      model.zone = zone
    }
    :ask(n) => {
      is_shown = model.cards().any(card => card.has(n % count))
      expect is_shown != (ask(model.animals[n % count].id, "A") fails _)
    }
    :reserve_and_cancel(n) => reserve_and_cancel(team, edit model, n % count)
    :arrive(_) | :nothing => {}
  }
}

fn release(team: Team, edit plain: Plain) {
  team.release(plain.id)
  plain.released_name = copy plain.draft_name
}

fn hold_or_end(team: Team, edit plain: Plain) {
  if plain.is_gone { return }
  if plain.is_held { team.end_hold(plain.id) } else { team.hold(plain.id) }
  plain.is_held = not plain.is_held
}

// enquiry_model.tests has what can happen while a reservation stands.
fn reserve_and_cancel(team: Team, edit model: Model, n: Int) {
  if model.animals[n].is_gone { return }
  team.enter(model.animals[n].id, "R")
  team.reserve(model.animals[n].id, "R")
  for each_one in [n, model.animals[n].partner] { model.animals[each_one].is_held = true }
  expect_same_cards(model)
  team.close("R")
}

fn adopt_or_return(team: Team, edit animals: List<Plain>, n: Int) {
  was_gone = animals[n].is_gone
  if was_gone { team.take_back(animals[n].id) } else { team.adopt(animals[n].id) }
  for each_one in [n, animals[n].partner] {
    animals[each_one].is_gone = not was_gone
    animals[each_one].is_held = was_gone  // Every return starts on hold.
  }
}

fn bond_or_part(team: Team, edit animals: List<Plain>, n: Int, m: Int) {
  if animals[n].partner != n {
    team.part(animals[n].id)
    for each_one in [n, animals[n].partner] { animals[each_one].partner = each_one }
    return
  }

  is_possible =
    n != m and animals[m].partner == m and not animals[n].is_gone and not animals[m].is_gone
  expect is_possible != (team.bond(animals[n].id, animals[m].id) fails _)
  if is_possible { (animals[n].partner, animals[m].partner) = (m, n) }
}

fn confirm(team: Team, edit model: Model) {
  line = model.cards().sorted_by(card => (-model.behind(card), model.last_turn(card)))
  filled = min(model.places, line.size)
  (chosen, waiting) = (line[..filled], line[filled..])
  proposal = Proposal { day: date(model.today()), places: chosen.map(card => model.ids(card)) }
  confirming = Server.featured.confirm(Seen.of(proposal))
  if model.lists.has(model.today()) or line.is_empty() {
    expect team.staff.send(confirming) fails e and e.kind is :invalid
    return
  }

  // The faces that staff see are those of the list that they confirm.
  expect team.proposal() == proposal
  shown = team.staff.send(Server.today.list()).places
  expect shown.map(place => place.members.map(member => copy member.face.id)) == proposal.places
  team.staff.send(confirming)

  // Rounding only ever settles what would have been a tie.
  for card in waiting {
    expect chosen.all(other => model.exactly_behind(other) >= model.exactly_behind(card))
  }

  day = model.today()
  model.lists[day] = chosen.flat_map(card => copy card)
  for place, card in line {
    for n in card {
      edit plain = model.animals[n]
      plain.days_available += 1
      plain.exact_share += filled * parts / line.size
      plain.rounded_share += filled * 1_000_000 / line.size
      if place < filled { plain.turns.push(day) }
    }
  }
}

fn expect_same_cards(model: Model) {
  page = anonymous().send(Server.gallery.browse())
  on_list = model.lists.get(model.today()) else []
  line = model.cards().sorted_by(card => -model.behind(card))
  expect named(page.featured) == model.named(line.filter(card => card.any(n => on_list.has(n))))
  expect named(page.others) == model.named(line.filter(card => not card.any(n => on_list.has(n))))
}

fn named(cards: [Card]) -> List<List<(Text, Text?)>> {
  cards.map(card => card.pets.map(pet => (copy pet.id, some(Text(pet.details.name)))))
}

fn Model.named(self, cards: [List<Int>]) -> List<List<(Text, Text?)>> {
  cards.map(card => card.map(n => (copy @animals[n].id, copy @animals[n].released_name)))
}

// Returns the numbers of the animals on each card that visitors should see, oldest first.
fn Model.cards(self) -> List<List<Int>> {
  var cards = List<List<Int>>()
  for n, plain in @animals {
    card: List<Int> = if plain.partner == n { [n] } else { [n, plain.partner] }
    if n <= plain.partner and card.all(it => @animals[it].is_ready()) { cards.push(card) }
  }

  cards
}

fn Plain.is_ready(self) -> Bool { @released_name is not none and not @is_held and not @is_gone }

fn Model.behind(self, card: [Int]) -> Int {
  card.map(n => @animals[n].rounded_share - @animals[n].turns.size * 1_000_000).max() else never
}

fn Model.exactly_behind(self, card: [Int]) -> Int {
  card.map(n => @animals[n].exact_share - @animals[n].turns.size * parts).max() else never
}

fn Model.last_turn(self, card: [Int]) -> Int {
  card.map(n => @animals[n].turns.max() else Int.min_value()).min() else never
}

fn Model.ids(self, card: [Int]) -> List<Text> { card.map(n => copy @animals[n].id) }

fn Model.today(self) -> Int { @days_passed + @zone.shift }

fn date(day: Int) -> Date { Date.of(2027, 3, 1)?.plus_days(day) else never }
