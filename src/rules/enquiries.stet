// The rules about enquiries and what was written in them, and the checks behind them.
part of state

fn guard_enquiries(before: State, after: State, edit tx: Tx) {
  kept_limit = tx.keeps_rule(
    "only staff can add an enquiry outside the day's limit",
    is_by_staff(tx) or stays_within_limit(before, after, before.today(tx.now)),
  )
  proved require kept_limit

  kept_answers = tx.keeps_rule(
    "only staff can act on an enquiry, or change what was written",
    is_by_staff(tx) or leaves_enquiries_alone(before, after),
  )
  proved require kept_answers

  kept_enquiries = tx.keeps_rule(
    "an enquiry starts as New, keeps its animals and is never deleted",
    keeps_enquiries(before, after),
  )
  proved require kept_enquiries

  kept_letters = tx.keeps_rule(
    "what was written is only ever erased, and only once the enquiry is closed",
    keeps_letters(before, after),
  )
  proved require kept_letters

  // This is proved too. Its proof rests on sound reservations, so it can't use `keeps_rule`.
  is_final = keeps_closings(before, after)
  tx.guard_rule("closing an enquiry is final", is_final)
  if not tx.skips_proof {
    proved require if before.has_sound_reservations() { is_final }
  }
}

// ## The checks

fn stays_within_limit(before: State, after: State, today: time.Date) -> Bool {
  after.enquiries.all_changes(before.enquiries, (_, old_enquiry, new_enquiry) => {
    old_enquiry is not none
      or (new_enquiry?.counted_on == today and after.enquiries_sent_on(today) <= daily_enquiries)
  })
}

fn leaves_enquiries_alone(before: State, after: State) -> Bool {
  after.enquiries.all_old_rows(before.enquiries, _ => false)
    and after.letters.all_old_rows(before.letters, _ => false)
}

fn keeps_enquiries(before: State, after: State) -> Bool {
  after.enquiries.all_changes(before.enquiries, (id, old_enquiry, new_enquiry) => {
    now = new_enquiry else return false
    was = old_enquiry else return now.stage is :new and after.letters.has(id)
    now == (Enquiry { ..was, stage: now.stage, last_act: now.last_act })
  })
}

fn keeps_closings(before: State, after: State) -> Bool {
  after.enquiries.all_changes(before.enquiries, (_, old_enquiry, new_enquiry) => {
    was = old_enquiry else return true
    was.stage.is_open() or new_enquiry?.stage == was.stage
  })
}

fn keeps_letters(before: State, after: State) -> Bool {
  after.letters.all_changes(before.letters, (id, _, new_letter) => {
    if new_letter is none {
      before.enquiries.get(id)?.stage.is_open() == false
    } else {
      after.enquiries.has(id) and not before.enquiries.has(id)
    }
  })
}
