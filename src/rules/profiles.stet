// The rules about what visitors read of an animal, and the checks behind them.
part of state

fn guard_profiles(before: State, after: State, edit tx: Tx) {
  kept_releases = tx.keeps_rule(
    "only staff can change what visitors read",
    is_by_staff(tx) or leaves_releases_alone(before, after),
  )
  proved require kept_releases

  kept_reviews = tx.keeps_rule(
    "what visitors read only changes by a recorded release of the saved profile",
    changes_only_by_release(before, after),
  )
  proved require kept_reviews

  kept_marks = tx.keeps_rule(
    "a profile is only marked as released while visitors have that version",
    keeps_edits_marked(before, after),
  )
  proved require kept_marks
}

// ## The checks

fn leaves_releases_alone(before: State, after: State) -> Bool {
  after.animals.all_changes(before.animals, (_, old_animal, new_animal) => {
    old_animal?.released == new_animal?.released
  })
}

// One change can't both edit a saved profile and release the edit, since nobody would have read it.
fn changes_only_by_release(before: State, after: State) -> Bool {
  after.animals.all_changes(before.animals, (id, old_animal, new_animal) => {
    animal = new_animal else return true
    animal.released == old_animal?.released
      or (animal.released == (old_animal else animal).profile
        and records_release(before, after, id))
  })
}

fn records_release(before: State, after: State, id: Text) -> Bool {
  claim if after.history.has_same_origin(before.history) and gains_release(before, after, id) {
    result
  }

  not after.history.all_changes(before.history, (key, _, new_event) => {
    key.0 != id or new_event?.what is not some(:released)
  })
}

pub spec fn gains_release(before: State, after: State, id: Text) -> Bool {
  any event_id: Text {
    before.history.row((id, event_id)) is none
      and after.history.row((id, event_id))?.what is some(:released)
  }
}

// Staff aren't asked to read a profile that's marked as released, so an edit to it would be lost.
fn keeps_edits_marked(before: State, after: State) -> Bool {
  after.animals.all_changes(before.animals, (_, old_animal, new_animal) => {
    new_animal?.hides_an_edit() != true or old_animal?.hides_an_edit() == true
  })
}

fn Animal.hides_an_edit(self) -> Bool { @review is :released and @released != @profile }
