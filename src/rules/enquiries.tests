// Enquiry "a" is about Cub.
fn with_enquiry(stage: Stage) -> State {
  var sample = sample_state()
  receive(edit sample, "a", Enquiry { ..enquiry_about("cub"), stage })
  sample
}

test "only staff can add an enquiry outside the day's limit" {
  var before = sample_state()
  (earlier, day) = (each(199, 200), each(some(today), today.plus_days(1), none))
  for n in 0..earlier { before.enquiries.put("{n}", enquiry_about("cub")) }
  added = Enquiry { ..enquiry_about("cub"), counted_on: day }
  expect broken_rule(before, it => receive(edit it, "new", added)) == ""
  expect broken_rule(before, "", 0, it => receive(edit it, "new", added))
    == if earlier == 199 and day == today {
      ""
    } else {
      "only staff can add an enquiry outside the day's limit"
    }
}

test "only staff can act on an enquiry, or change what was written" {
  rule = "only staff can act on an enquiry, or change what was written"
  (role, broken) = each((staff, ""), (0, rule))
  expect broken
    == broken_rule(with_enquiry(:new), role: role, it => set_stage(edit it, "a", :closed(:spam)))
  expect broken
    == broken_rule(with_enquiry(:closed(:spam)), role: role, it => it.letters.remove("a"))
}

test "an enquiry starts as New, keeps its animals and is never deleted" {
  rule = "an enquiry starts as New, keeps its animals and is never deleted"
  before = with_enquiry(:new)
  expect rule == broken_rule(before, it => it.enquiries.remove("a"))
  expect rule == broken_rule(before, it => it.enquiries.put("a", enquiry_about("ace")))
  expect rule == broken_rule(before, it => it.enquiries.put("a", Enquiry {
    ..enquiry_about("cub"),
    counted_on: none,
  }))

  expect rule == broken_rule(before, it => it.enquiries.put("b", enquiry_about("cub")))
  expect rule == broken_rule(before, it => {
    receive(edit it, "b", Enquiry { ..enquiry_about("cub"), stage: :closed(:spam) })
  })
}

test "closing an enquiry is final" {
  stage = each(Stage.new, :contacted, :closed(:withdrew))
  expect broken_rule(with_enquiry(:closed(:spam)), it => set_stage(edit it, "a", stage))
    == "closing an enquiry is final"
}

test "what was written is only ever erased, and only once the enquiry is closed" {
  rule = "what was written is only ever erased, and only once the enquiry is closed"
  expect rule == broken_rule(with_enquiry(:contacted), it => it.letters.remove("a"))
  expect rule == broken_rule(with_enquiry(:closed(:spam)), it => {
    it.letters.put(each("a", "b"), Private("staff", Letter { name: "Someone else" }))
  })
}
