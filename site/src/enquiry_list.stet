// A page of enquiries, on the Enquiries screen or on an animal's record.
import calls { Seen }
import locale
import extra/data_table/pagination { Pagination }
import ../../share/enquiry { Stage }
import ../../src/care { Situation }
import ../../src/inbox { Entry, Page, When }
import ./enquiry_buttons { EnquiryButtons }
import ./pet_chip { PetChip }

// `offer` is the animal who can be reserved from here, if there is one.
pub view EnquiryList(page: Page, offer: Seen<Situation>? = none, on.turn: Int) {
  if page.page_count > 1 {
    <Pagination page={page.number} page_count={page.page_count} on.change={on.turn(value)}/>
  }
  <ul class="enquiries">
    for entry in page.entries { <EnquiryRow entry={entry} offer={offer}/> }
  </ul>
}

view EnquiryRow(entry: Entry, offer: Seen<Situation>?) {
  live stage = entry.progress.stage

  <li class="stack">
    <div class="row">
      <h3>{entry.letter?.name else "Details erased"}</h3>
      <span class="badge {tone(@stage)}">{@stage.label()}</span>
      if entry.asked_before is some(day) {
        <strong class="warning asked-before">"Asked before, on {locale.date(day)}"</strong>
      }
    </div>
    <div class="row animals">
      for face in entry.animals { <PetChip face={face}/> }
    </div>
    if not entry.reserved.is_empty() {
      <p class="success reserved">"Reserved for them: {entry.reserved.join(" and ")}"</p>
    }
    if entry.have_left and @stage.is_open() {
      <p class="alert warning">
        "No longer at the shelter. Tell this person, and then close the enquiry."
      </p>
    }
    if entry.letter is some(letter) {
      if not letter.email.is_blank() { <p class="email">{letter.email}</p> }
      if not letter.phone.is_blank() { <p class="phone">{letter.phone}</p> }
      if not letter.message.is_blank() { <p class="message">{letter.message.trim()}</p> }
    }
    <p class="muted times">
      "Came on {written(entry.came)}. "
      if entry.last_act is some((name, at)) {
        "Last acted on by {name}, on {written(at)}."
      } else {
        "Nobody has acted on it yet."
      }
    </p>
    if entry.letter is some(letter) {
      <EnquiryButtons progress={entry.progress} name={letter.name} offer={offer}/>
    }
  </li>
}

table tone(stage: Stage) -> Literal {
  :new                   => "primary"
  :contacted             => "hue-1"
  :reserved(_)           => "success"
  :closed(_) or :adopted => "muted"
}

fn written(when: When) -> Text { "{locale.date(when.day)} at {locale.time(when.time)}" }
