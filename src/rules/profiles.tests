import ../../share/profile { Name }

test "only staff can change what visitors read" {
  expect is_allowed("vera", current => change(edit current, "ace", it => it.review = :submitted))
  expect is_allowed("sam", staff, current => add_released(edit current, "sam"))
  expect not is_allowed("vera", current => add_released(edit current, "vera"))
  expect not is_allowed("vera", current => change(edit current, "ace", it => it.released = none))
}

fn add_released(edit current: State, user_id: Str) {
  current.animals.put("new", released_animal())
  record_release(edit current, "new", user_id)
}

fn record_release(edit current: State, id: Str, user_id: Str = "sam") {
  record(edit current, id, :released, user_id: user_id)
}

fn rename(edit current: State, id: Str, name: Name) {
  change(edit current, id, it => it.revise(Profile { details: Details { name } }))
}

fn copy_to_visitors(edit current: State, id: Str) {
  change(edit current, id, it => it.released = copy it.profile)
}

test "what visitors read only changes by a recorded release of the saved profile" {
  rule = "what visitors read only changes by a recorded release of the saved profile"
  var edited = sample_state()
  rename(edit edited, "ace", "Zed")
  expect "" == broken_rule(edited, it => {
    copy_to_visitors(edit it, "ace")
    record_release(edit it, "ace")
  })

  expect rule == broken_rule(edited, it => it.animals.put("new", released_animal()))
  expect rule == broken_rule(edited, it => {
    copy_to_visitors(edit it, "ace")
    it.history.put(("ace", "2"), event_by("sam"))
    record_release(edit it, "bea")
  })

  expect rule == broken_rule(edited, it => {
    rename(edit it, "ace", "Unread")
    copy_to_visitors(edit it, "ace")
    record_release(edit it, "ace")
  })
}

test "a profile is only marked as released while visitors have that version" {
  expect is_allowed("vera", current => rename(edit current, "ace", "Zed"))
  broken = broken_rule(sample_state(), current => {
    change(edit current, "ace", it => it.profile.details.name = "Zed")
  })

  expect broken == "a profile is only marked as released while visitors have that version"
}
