import ../../share/status { Hold }

// There's one place, and Cub is further behind than the pair.
fn morning() -> State {
  var sample = sample_state()
  sample.shelter.places = 1
  sample.tallies.put("cub", Tally { share: 1 })
  sample
}

// Saves a list and counts it, with none of the mutation's checks.
fn force_list(
  edit current: State,
  featured: List<Text>,
  waiting: List<Text>,
  share: Int = 500_000,
  day: time.Date = today,
) {
  list = DayList { featured, waiting, share, confirmed_by: "sam", confirmed_at: Moment.epoch() }
  current.lists.put(day, list)
  for id in featured + waiting {
    current.tallies.put(id, current.tally(id).after(day, share, featured.has(id)))
  }
}

fn force_fair_list(edit current: State) { force_list(edit current, ["cub"], ["ace", "bea"]) }

test "a day's list is never changed or replaced" {
  rule = "a day's list is never changed or replaced"
  var noon = morning()
  force_fair_list(edit noon)
  expect broken_rule(noon, it => force_list(edit it, ["ace", "bea"], ["cub"])) == rule
  expect broken_rule(noon, it => it.lists.remove(today)) == rule
}

test "only staff confirm a list, and only on its day" {
  rule = "only staff confirm a list, and only on its day"
  day = today.plus_days(each(-1, 1)) else never
  expect broken_rule(morning(), it => force_fair_list(edit it)) == ""
  expect broken_rule(morning(), role: 0, it => force_fair_list(edit it)) == rule
  expect broken_rule(morning(), it => force_list(edit it, ["cub"], ["ace", "bea"], day: day))
    == rule
}

test "a list features those who are furthest behind" {
  rule = "a list features those who are furthest behind"
  expect broken_rule(morning(), it => force_list(edit it, ["ace", "bea"], ["cub"])) == rule
  expect broken_rule(morning(), it => force_list(edit it, ["cub", "bea"], ["ace"])) == rule
  expect broken_rule(morning(), it => force_list(edit it, ["cub"], [], whole_day)) == rule
  expect broken_rule(morning(), it => force_list(edit it, ["cub"], ["ace", "bea"], 1)) == rule
  expect broken_rule(morning(), it => force_list(edit it, ["cub", "ace", "bea"], [], whole_day))
    == rule

  var with_hold = morning()
  hold = Hold { reason: :medical, since: Moment.epoch() }
  change(edit with_hold, each("ace", "cub"), it => it.status = :on_hold(hold))
  expect broken_rule(with_hold, it => force_fair_list(edit it)) == rule
}

test "a tie goes to whoever has waited longest, and then to whoever was added first" {
  rule = "a list features those who are furthest behind"
  var level = morning()
  level.tallies.remove("cub")
  expect broken_rule(level, it => force_list(edit it, ["ace", "bea"], ["cub"])) == ""
  expect broken_rule(level, it => force_fair_list(edit it)) == rule

  for id in ["ace", "bea"] {
    level.tallies.put(id, Tally { last_featured: today.plus_days(-1) })
  }

  level.tallies.put("cub", Tally { last_featured: today.plus_days(-2) })
  expect broken_rule(level, it => force_list(edit it, ["ace", "bea"], ["cub"])) == rule
  expect broken_rule(level, it => force_fair_list(edit it)) == ""

  level.tallies.remove(each("ace", "bea"))  // A pair has waited as long as either of them has.
  expect broken_rule(level, it => force_list(edit it, ["ace", "bea"], ["cub"])) == ""
  expect broken_rule(level, it => force_fair_list(edit it)) == rule
}

test "tallies count each list once, and nothing else" {
  rule = "tallies count each list once, and nothing else"
  expect broken_rule(morning(), it => it.tallies.remove("cub")) == rule
  expect rule == broken_rule(morning(), it => {
    force_fair_list(edit it)
    it.tallies.put(each("ace", "cub", "absent"), Tally { share: 7 })
  })
}

test "each figure in a tally is judged, for the featured and for those who wait" {
  (id, figure) = (each("cub", "ace"), each(0..4))
  broken = broken_rule(morning(), it => {
    force_fair_list(edit it)
    var tally = it.tally(id)
    match figure {
      0 => tally.days_available += 1
      1 => tally.days_featured += 1
      2 => tally.share += 1
      else => tally.last_featured = if tally.last_featured is none { today } else { none }
    }

    it.tallies.put(id, tally)
  })

  expect broken == "tallies count each list once, and nothing else"
}

test "a last turn never moves back" {
  var before = morning()
  before.tallies.put("cub", Tally { share: 1, last_featured: today.plus_days(1) })
  expect broken_rule(before, it => force_fair_list(edit it)) == ""
  expect "tallies count each list once, and nothing else" == broken_rule(before, it => {
    force_fair_list(edit it)
    it.tallies.put("cub", Tally { ..it.tally("cub"), last_featured: today })
  })
}
