// The forms on which staff record a hold or a departure.
import calls { Seen }
import ../../share/status { Departure, HoldReason }
import ../../src/care
import ../../src/care { Situation }

pub view HoldForm(seen: Seen<Situation>, on.close) {
  live current = if seen.value.status is :on_hold(hold) { some(hold) } else { none }

  <form
    on.submit={
      await Server.care.hold(seen, form)
      on.close()
    }
  >
    <p class="muted">
      "They'll be hidden from visitors at once. Days on hold don't count toward a share."
    </p>
    if seen.value.partner is not none { <p class="alert">"Their partner will be hidden too."</p> }
    <label>
      "Reason"
      <select name="reason" value={@current?.reason else HoldReason.adoption} autofocus>
        for reason in HoldReason.all { <option value={reason}>{reason.label}</option> }
      </select>
    </label>
    <div>
      <label>
        "Check back on"
        <input name="check_on" type="date" value={@current?.check_on} aria-label="Check back on"/>
        <small>"An optional reminder. The hold lasts until someone ends it."</small>
      </label>
    </div>
    <NoteField/>
    <footer>
      <button class="primary">"Save hold"</button>
      <button type="button" on.click={on.close()}>"Cancel"</button>
    </footer>
  </form>
}

pub view DepartureForm(seen: Seen<Situation>, how: Departure, reserved_for: Text?, on.close) {
  <form
    on.submit={
      await Server.care.depart(seen, how, form)
      on.close()
    }
  >
    <p class="muted">
      if how is :other {
        "This is for a transfer, a return to an owner, a death or a duplicate. "
      }
      "They'll be taken off the adoption page, and their record will be kept."
    </p>
    if reserved_for is some(person) {
      <p class="alert reservation">
        "Reserved for {person}. "
        if how is :adopted {
          "Saving closes their enquiry as “Adopted”. If someone else is adopting, cancel the reservation first."
        } else {
          "Saving cancels that reservation."
        }
      </p>
    }
    if seen.value.partner is some((_, status)) {
      <p class="alert warning">
        // Reserving a pair puts both on hold as "Adoption pending", so that's no cause for a
        // warning.
        if status is :on_hold(hold) and not (seen.value.is_reserved and hold.reason is :adoption) {
          "Their partner is on hold. "
        }
        "A bonded pair leave together. If only one is leaving, end their bond first."
      </p>
    }
    <NoteField/>
    <footer>
      <button class="primary">
        if how is :adopted { "Save adoption" } else { "Save" }
      </button>
      <button type="button" on.click={on.close()}>"Cancel"</button>
    </footer>
  </form>
}

// A note may name an adopter, so it's kept off the device, which volunteers may share.
view NoteField() {
  <div>
    <label>
      "Private note"
      <textarea name="note" aria-label="Private note" data-never-store=""></textarea>
      <small>"Only staff can read this."</small>
    </label>
  </div>
}
