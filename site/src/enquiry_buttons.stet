// What staff can do next with an enquiry. `name` is its sender's.
import calls { Seen }
import widgets/dialog
import ../../share/enquiry { Reason }
import ../../src/care { Situation }
import ../../src/enquiries
import ../../src/enquiries { Progress }
import ../../src/reservations
import ./layout { FormDialog }

pub view EnquiryButtons(progress: Progress, name: Str, offer: Seen<Situation>?) {
  live decision = calls.deciding_on(progress)

  <div class="row">
    if progress.stage is :new {
      <button
        class="small"
        aria-label="Mark contacted: {name}"
        on.click={await Server.enquiries.mark_contacted(@decision.seen)}
      >
        "Mark contacted"
      </button>
    }
    if progress.stage is :reserved(_) {
      <button
        class="small"
        aria-label="Cancel reservation: {name}"
        on.click={await Server.reservations.cancel(@decision.seen)}
      >
        "Cancel reservation"
      </button>
    } else if progress.stage.is_open() and offer is some(animal) {
      <button
        class="small"
        aria-label="Reserve for {name}"
        on.click={await Server.reservations.reserve(animal, @decision.seen)}
      >
        "Reserve"
      </button>
    }
    if progress.stage.is_open() {
      <CloseButton seen={@decision.seen} name={name}/>
    } else {
      <button
        class="small ghost"
        aria-label="Erase details: {name}"
        on.click={
          question = "Erase what {name} sent?"
          detail = "Their name, address, number and message will be gone for good."
          if await dialog.confirm(question, detail: detail, accept: "Erase", is_destructive: true) {
            await Server.enquiries.erase(@decision.seen)
          }
        }
      >
        "Erase details"
      </button>
    }
  </div>
}

// Its dialog goes with it, as soon as the enquiry is closed.
view CloseButton(seen: Seen<Progress>, name: Str) {
  var is_closing = false

  <button class="small ghost" aria-label="Close: {name}" on.click={@is_closing = true}>
    "Close"
  </button>
  if @is_closing {
    <FormDialog title="Close the enquiry from {name}" on.close={@is_closing = false}>
      <form
        on.submit={
          await Server.enquiries.close(seen, form)
          @is_closing = false
        }
      >
        <p class="muted">"A closed enquiry can't be opened again."</p>
        if seen.value.stage is :reserved(_) {
          <p class="alert warning">
            "This cancels their reservation. The holds stay until staff end them."
          </p>
        }
        <label>
          "Reason"
          <select name="reason" autofocus>
            for reason in Reason.all { <option value={reason}>{reason.label}</option> }
          </select>
        </label>
        <footer>
          <button class="primary">"Close enquiry"</button>
          <button type="button" on.click={@is_closing = false}>"Keep it open"</button>
        </footer>
      </form>
    </FormDialog>
  }
}
