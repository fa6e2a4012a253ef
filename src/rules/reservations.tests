import ../../share/status { Hold }

// All three are on hold. The pair are reserved for enquiry "a", and "b" is New.
fn with_reservation() -> State {
  var sample = sample_state()
  for id in ["ace", "bea", "cub"] {
    change(edit sample, id, it => it.status =
      :on_hold(Hold { reason: :other, since: Moment.epoch() }))
  }

  receive(edit sample, "a", Enquiry { ..enquiry_about("ace"), stage: :reserved("ace") })
  receive(edit sample, "b", enquiry_about("ace"))
  for id in ["ace", "bea"] { set_reservation(edit sample, id, "a") }
  sample
}

fn unreserve_pair(edit current: State, stage: Stage) {
  for id in ["ace", "bea"] { set_reservation(edit current, id, none) }
  set_stage(edit current, "a", stage)
}

test "a reserved animal is on hold, with any partner, for just one enquiry" {
  rule = "a reserved animal is on hold, with any partner, for just one enquiry"
  (before, id) = (with_reservation(), each("ace", "bea"))
  expect "" == broken_rule(before, it => unreserve_pair(edit it, :contacted))
  expect rule == broken_rule(before, it => {
    change(edit it, id, animal => animal.status = :in_care)
    record(edit it, id, :hold_ended)
  })

  expect rule == broken_rule(before, it => change_bond(edit it, none, none))
  expect rule == broken_rule(before, it => set_reservation(edit it, id, none))
  expect rule == broken_rule(before, it => set_reservation(edit it, "cub", "a"))
  expect rule == broken_rule(before, it => set_stage(edit it, "b", :reserved(id)))
  expect rule == broken_rule(before, it => set_stage(edit it, "a", :closed(:spam)))
  expect rule == broken_rule(before, it => unreserve_pair(edit it, :reserved("ace")))
  expect rule == broken_rule(before, it => {
    for each_id in ["ace", "bea"] { set_reservation(edit it, each_id, "b") }
    set_stage(edit it, "b", :reserved(id))
  })
}

test "a reservation only starts or ends as the history records" {
  rule = "a reservation only starts or ends as the history records"
  before = with_reservation()
  expect rule == broken_rule(before, it => {
    unreserve_pair(edit it, :contacted)
    it.history.remove((each("ace", "bea"), "none"))
  })

  expect rule == broken_rule(before, it => {
    change(edit it, "cub", animal => animal.reserved_for = "b")
    set_stage(edit it, "b", :reserved("cub"))
  })
}

test "an enquiry is only closed as Adopted by the adoption that it's reserved for" {
  rule = "an enquiry is only closed as Adopted by the adoption that it's reserved for"
  before = with_reservation()
  expect rule == broken_rule(before, it => unreserve_pair(edit it, :adopted))
  is_other_closed = each(false, true)
  broken = broken_rule(before, it => {
    unreserve_pair(edit it, :adopted)
    for id in ["ace", "bea"] { adopt(edit it, id) }
    if is_other_closed { set_stage(edit it, "b", :adopted) }
  })

  expect broken == if is_other_closed { rule } else { "" }
}
