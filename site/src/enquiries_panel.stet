// The enquiries on an animal's record, which only staff see.
import calls
import widgets/toasts
import ../../src/asking
import ../../src/inbox
import ../../src/records { Record }
import ./enquiry_list { EnquiryList }
import ./layout { FormDialog }
import ./letter_fields { LetterFields, repeat_notice }
import ./pet_names

pub view EnquiriesPanel(record: Record) {
  var page = 1
  live latest = Server.inbox.on_record(record.situation.id, @page)
  live shown = calls.keep_previous(@latest)
  live decision = calls.deciding_on(record.situation)
  live is_here = record.situation.status is not :gone(_)
  live offer = if @is_here and not record.situation.is_reserved {
    some(@decision.seen)
  } else {
    none
  }

  <section class="card stack" aria-label="Enquiries">
    <div class="row">
      <h2>"Enquiries"</h2>
      if @is_here { <AddButton record={record}/> }
    </div>
    if @shown.value is some(found) {
      if found.entries.is_empty() {
        <p class="muted">"Nobody has asked yet."</p>
      } else {
        <EnquiryList page={found} offer={@offer} on.turn={@page = value}/>
      }
    }
  </section>
}

// Its dialog goes with it, as soon as the animal has left.
view AddButton(record: Record) {
  var is_adding = false

  <button class="end" on.click={@is_adding = true}>"Add an enquiry"</button>
  if @is_adding {
    <FormDialog title="Enquiry about {pet_names.on_record(record)}" on.close={@is_adding = false}>
      // Volunteers may share the device, so neither the page nor the browser should remember this.
      <form
        data-never-store=""
        autocomplete="off"
        on.submit={
          first_day = await Server.asking.enter(record.situation.id, form)

          // It stays for long enough to be passed on to a caller.
          if first_day is some(day) { toasts.show("Saved. {repeat_notice(day)}", duration: 30s) }
          @is_adding = false
        }
      >
        <p class="muted">"Take their name, and an email address or a phone number."</p>
        <LetterFields/>
        <footer>
          <button class="primary">"Save enquiry"</button>
          <button type="button" on.click={@is_adding = false}>"Cancel"</button>
        </footer>
      </form>
    </FormDialog>
  }
}
