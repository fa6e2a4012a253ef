import ../../share/status { Departure, Hold }

test "an animal's record is never deleted" {
  expect broken_rule(sample_state(), role: Role.admin.rank(), it => it.animals.remove("cub"))
    == "an animal's record is never deleted"
}

test "history is only added to, in one's own name" {
  expect is_allowed("sam", staff, current => current.history.put(("ace", "2"), event_by("sam")))
  expect not is_allowed("sam", staff, current => current.history.put(("ace", "2"), event_by("al")))
  expect not is_allowed("sam", staff, current => current.history.put(("ace", "1"), event_by("sam")))
  expect not is_allowed("sam", staff, current => current.history.remove(("ace", "1")))
}

test "only staff can record a hold, an adoption, a bond or a reservation" {
  expect is_allowed("sam", staff, current => adopt(edit current, "cub"))
  expect not is_allowed("vera", current => adopt(edit current, "cub", user_id: "vera"))
  expect is_allowed("sam", staff, current => change_bond(edit current, none, none))
  expect not is_allowed("vera", current => change_bond(edit current, none, none, user_id: "vera"))
  expect broken_rule(sample_state(), role: 0, it => set_reservation(edit it, "cub", "a"))
    == "only staff can record a hold, an adoption, a bond or a reservation"
}

test "a status only changes as the history records" {
  on_hold: Status = :on_hold(Hold { reason: :medical, since: Moment.epoch() })
  steps: List<(Status, Status, Happening, Happening)> = [
    (:in_care, on_hold, :held(:medical), :held(:other)),
    (on_hold, :in_care, :hold_ended, :discarded),
    (on_hold, :in_care, :hold_ended, :returned),
    (on_hold, :gone(:other), :departed(:other), :departed(:adopted)),
  ]

  for (was, status, right, wrong) in steps {
    var before = sample_state()
    change(edit before, "cub", it => it.status = was)
    (id, what) = each(("cub", right), ("cub", wrong), ("ace", right))
    broken = broken_rule(before, current => {
      change(edit current, "cub", it => it.status = status)
      record(edit current, id, what)
    })

    is_recorded = id == "cub" and what == right
    expect broken == if is_recorded { "" } else { care_is_recorded }
  }
}

const care_is_recorded = "a status or a bond only changes as the history records"

test "an animal who has left only comes back on hold, by a recorded return" {
  rule = "an animal who has left only comes back on hold, by a recorded return"
  on_hold: Status = :on_hold(Hold { reason: :medical, since: Moment.epoch() })
  returns: List<(Status, List<Happening>, Text)> = [
    (on_hold, [:returned, :held(:medical)], ""),
    (on_hold, [:held(:medical)], rule),
    (on_hold, [:returned], care_is_recorded),
    (:in_care, [:returned], care_is_recorded),
    (:in_care, [:returned, :hold_ended], rule),
  ]

  var before = sample_state()
  how = each(Departure.all)
  change(edit before, "cub", it => it.status = :gone(how))
  for (status, events, broken) in returns {
    expect broken == broken_rule(before, current => {
      change(edit current, "cub", it => it.status = status)
      for i, what in events {
        current.history.put(("cub", "{i}"), Event { ..event_by("sam"), what })
      }
    })
  }
}

test "a bond only changes as both animals' histories record" {
  expect broken_rule(sample_state(), it => set_partners(edit it, none, none)) == care_is_recorded
  expect care_is_recorded == broken_rule(sample_state(), it => {
    change_bond(edit it, none, none)
    record(edit it, each("ace", "bea"), :bonded("Cub"))
  })

  var parted = sample_state()
  set_partners(edit parted, none, none)
  expect broken_rule(parted, it => change_bond(edit it, "bea", "ace")) == ""
  expect broken_rule(parted, it => set_partners(edit it, "bea", "ace")) == care_is_recorded
}

test "partners name each other, and leave the shelter together" {
  rule = "partners name each other, and leave the shelter together"
  expect broken_rule(sample_state(), it => change_bond(edit it, none, "ace")) == rule
  expect broken_rule(sample_state(), it => change_bond(edit it, "cub", none)) == rule
  expect broken_rule(sample_state(), it => change_bond(edit it, "ace", none)) == rule
  expect broken_rule(sample_state(), it => adopt(edit it, "ace")) == rule
}

test "only staff can write or erase a private note" {
  note = Private("staff", Note { text: "For the Okafors" })
  expect is_allowed("sam", staff, current => current.notes.put(("ace", "1"), note))
  expect not is_allowed("vera", current => current.notes.put(("ace", "1"), note))
}
