// An animal's partner, and the staff's buttons to make or end a bond.
import calls { Seen }
import editing { Draft }
import icons { Icon }
import text_search
import widgets/combobox
import widgets/dialog
import ../../src/bonds
import ../../src/bonds { Single }
import ../../src/care { Situation }
import ../../src/records { Record }
import ./layout { FormDialog }
import ./pet_chip { PetChip }
import ./portrait { Portrait }

pub view BondPanel(record: Record, is_staff: Bool) {
  live decision = calls.deciding_on(record.situation)
  live name = record.version.pet.details.name
  live may_change = is_staff and not record.situation.is_reserved
  var is_choosing = false

  if record.partner is some(partner) {
    <section class="card stack" aria-label="Bond">
      <h2>"Bonded with"</h2>
      <PetChip face={partner}/>
      <p class="muted">"They're shown, featured and adopted together."</p>
      if @may_change {
        <button
          on.click={
            question = "End the bond between {@name} and {partner.name}?"
            detail = "Each could then be shown and adopted without the other."
            if await dialog.confirm(
              question,
              detail: detail,
              accept: "End it",
              is_destructive: true,
            ) {
              await Server.bonds.end(@decision.seen)
            }
          }
        >
          "End bond"
        </button>
      }
    </section>
  } else if @may_change and record.situation.status is not :gone(_) {
    <button on.click={@is_choosing = true}>
      <Icon name={icons.heart_handshake}/>"Bond with another animal"
    </button>
  }

  if @is_choosing {
    <FormDialog title="Who must {@name} stay with?" on.close={@is_choosing = false}>
      <BondForm seen={@decision.seen} on.close={@is_choosing = false}/>
    </FormDialog>
  }
}

view BondForm(seen: Seen<Situation>, on.close) {
  var search = ""
  var partner_id = Draft<Text?>.blank()
  live singles = Server.bonds.singles()
  live options = @singles.map(
    all => all
      .filter(it => it.face.id != seen.value.id and text_search.contains(it.face.name, @search))
      .map(it => combobox.Option { value: it.face.id, label: label(it) })
  )

  live chosen = @singles?.first_where(it => it.face.id == @partner_id.value())

  // The draft gives both the animal that's shown and the one that's sent, even if two labels match.
  fn save(id: Text?) {
    await Server.bonds.join(seen, id else fail calls.invalid("Choose one of the options."))
  }

  <form
    edits={edit @partner_id}
    key={seen.value.id}
    on.submit={
      await save(form)
      on.close()
    }
  >
    <p class="muted">"Visitors will see the two together, and neither while one is hidden."</p>
    <combobox.SelectField
      value={edit @partner_id}
      aria-label="Partner"
      placeholder="Type a name"
      options={@options}
      on.search={@search = value}
      required
    />
    if @search.is_empty() and @chosen is some(single) { <Chosen single={single}/> }
    <footer>
      <button class="primary">"Save bond"</button>
      <button type="button" on.click={on.close()}>"Cancel"</button>
    </footer>
  </form>
}

view Chosen(single: Single) {
  <div class="chosen" role="status">
    <Portrait face={single.face} class="picture"/>
    <div>
      <p><strong>{label(single)}</strong></p>
      <p>
        if single.headline.is_blank() { "No headline yet." } else { {single.headline} }
      </p>
    </div>
  </div>
}

// A busy shelter may have two dogs called Max.
fn label(single: Single) -> Text {
  var facts: List<Text> = [single.face.species.label.lower_ascii()]
  if not single.breed.is_blank() { facts.push(single.breed.trim()) }
  if single.sex is not :unknown { facts.push(single.sex.label.lower_ascii()) }
  if single.is_on_hold { facts.push("on hold") }
  if not single.is_released { facts.push("not released") }
  "{single.face.name} ({facts.join(", ")})"
}
