// Whether visitors can see an animal, and the staff's buttons for holds and adoptions.
import calls
import locale
import widgets/dialog
import ../../share/status { Departure, Status }
import ../../src/care
import ../../src/records { Record }
import ./care_forms { DepartureForm, HoldForm }
import ./layout { FormDialog }
import ./pet_names

type Step = hold | depart(Departure)

pub view CarePanel(record: Record, is_staff: Bool) {
  live decision = calls.deciding_on(record.situation)
  live name = record.version.pet.details.name
  var step: Step? = none

  <section class="card stack" aria-label="Status">
    <h2>"Status"</h2>
    <p id="status">{explanation(record)}</p>
    if record.reserved_for is some(person) {
      <p id="reservation">
        "Reserved for {person}. While that stands, the hold can't be ended, nor a bond made or ended."
      </p>
    }
    if is_staff and record.situation.status is :gone(_) {
      <button
        on.click={
          question = "Record the return of {pet_names.on_record(record)}?"
          detail = "They'll be on hold as “Just returned”, so that staff can check them over."
          if await dialog.confirm(question, detail: detail, accept: "Yes, they're back") {
            await Server.care.take_back(@decision.seen)
          }
        }
      >
        "Record a return"
      </button>
    } else if is_staff {
      <div class="buttons">
        if record.situation.status is :on_hold(_) {
          if not record.situation.is_reserved {
            <button on.click={await Server.care.end_hold(@decision.seen)}>"End hold"</button>
          }
          <button on.click={@step = :hold}>"Change hold"</button>
        } else {
          <button on.click={@step = :hold}>"Put on hold"</button>
        }
        <button on.click={@step = :depart(:adopted)}>"Record adoption"</button>
        <button class="ghost" on.click={@step = :depart(:other)}>"Left another way"</button>
      </div>
    }
  </section>

  match @step {
    some(:hold) => {
      <FormDialog title="Put {@name} on hold" on.close={@step = none}>
        <HoldForm seen={@decision.seen} on.close={@step = none}/>
      </FormDialog>
    }
    some(:depart(how)) => {
      verb = if how is :adopted { "Adoption" } else { "Departure" }
      <FormDialog title="{verb} of {pet_names.on_record(record)}" on.close={@step = none}>
        <DepartureForm
          seen={@decision.seen}
          how={how}
          reserved_for={record.reserved_for}
          on.close={@step = none}
        />
      </FormDialog>
    }
    none => {}
  }
}

fn explanation(record: Record) -> Text {
  match record.standing {
    :available => "Shown to visitors, and taking turns at being featured."
    :unreleased => "Hidden from visitors until the profile is released."
    :waiting => "Hidden from visitors while their partner is on hold or not released."
    :on_hold => "Hidden from visitors. {hold_terms(record.situation.status)}"
    :adopted => "Gone to a new home."
    :left => "No longer at the shelter."
  }
}

fn hold_terms(status: Status) -> Text {
  :on_hold(hold) = status else return ""
  reminder = hold.check_on.map(day => " Check back on {locale.date(day)}.") else ""
  "{hold.reason.label}.{reminder}"
}
