fn days(count: Int) -> List<Date> {
  List.filled_by(count, i => Date.of(2027, 3, 1)?.plus_days(i) else never)
}

fn newcomer(id: Str) -> Candidate { Candidate { first: Entrant { id } } }

// `tenths` is the share in tenths of a day.
fn entrant(id: Str, tenths: Int, featured: Int, last_turn: Date? = none) -> Entrant {
  share = tenths * whole_day / 10
  Entrant { id, tally: Tally { share, days_featured: featured, last_featured: last_turn } }
}

fn featured(candidates: [Candidate], places: Places) -> List<Text> {
  ids(choose(candidates, places).featured)
}

test "the place goes to whoever is furthest behind, and not to whoever has had fewest" {
  old_hand = Candidate { first: entrant("old", 98, 9) }
  expect featured([newcomer("new"), old_hand], 1) == ["old"]
}

test "a tie goes to whoever has waited longest, and then to whoever came first" {
  recent = Candidate { first: entrant("a", 10, 1, last_turn: Date.of(2027, 2, 20)) }
  earlier = Candidate { first: entrant("b", 10, 1, last_turn: Date.of(2027, 2, 10)) }
  expect featured([recent, newcomer("d"), earlier, newcomer("c")], 4) == ["c", "d", "b", "a"]
}

test "a pair takes one place, when either of them is furthest behind" {
  (ahead, behind) = (entrant("ahead", 1, 1), entrant("behind", 6, 0))
  single = Candidate { first: entrant("single", 5, 0) }
  (first, partner) = each((ahead, behind), (behind, ahead))
  expect featured([single, Candidate { first, partner }], 1) == [first.id, partner.id]
}

test "only the places that are filled are shared out" {
  expect choose([], 3).share() == 0
  expect choose([newcomer("a"), newcomer("b")], 3).share() == whole_day
  expect choose(["a", "b", "c", "d"].map(id => newcomer(id)), 3).share() == 750_000
}

test "both of a pair get the day's share, and both are counted as featured" {
  pair = Candidate { first: Entrant { id: "a" }, partner: Entrant { id: "b" } }
  day = days(1)[0]
  tallies =
    choose([pair, newcomer("c")], 1).settle(day).flat_map(it => it.entrants()).map(it => it.tally)
  with_turn = Tally { days_available: 1, days_featured: 1, share: 500_000, last_featured: day }
  expect tallies == [with_turn, with_turn, Tally { days_available: 1, share: 500_000 }]
}

type Crowd = Int where 1 <= it <= 30

test "while nobody comes or goes, they take turns and stay within a day of their share" (
  count: Crowd,
  places: Places,
) {
  candidates = List.filled_by(count, i => newcomer(i.zero_pad(2)))
  var turns = 0
  for round in forecast(candidates, places, days(40)) {
    expect (round.featured + round.waiting).all(it => it.behind().abs() < whole_day)
    for id in ids(round.featured) {
      if places < count { expect id == (turns % count).zero_pad(2) }
      turns += 1
    }
  }

  expect turns == 40 * min(places, count)
}
